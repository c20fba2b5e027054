// The fees, and the officer's form for setting one.
import time { Date }
import extra/data_table { column }
import widgets/dialog
import widgets/toasts
import ../../src/fees { ListedFee }
import ../../src/state { Fee }
import ./dates
import ./layout { Field }
import ./money { rupees }
import ./tables { on_one_page }

pub view FeesSection(listed: List<ListedFee>, may_set: Bool) {
  live columns = [
    column("start", "From", sortable: false),
    column("until", "Until", sortable: false),
    column("amount", "Fee", sortable: false),
  ]
  live table = data_table.table(listed, fee => "{fee.start}", @columns, on_one_page(listed.size))
  var is_setting = false

  <section class="fees stack screen-only">
    <header class="row">
      <h2>"The fee for a drive"</h2>
      if may_set {
        <button class="end" on.click={@is_setting = true}>"Set a fee"</button>
      }
    </header>
    <data_table.Table table={@table} label="Fees" empty="No fee has been set." cards={false}>
      view cell(fee, field) {
        match field {
          "start" => "{dates.with_year(fee.start)}"
          "until" => "{fee.until.map(dates.with_year) else "No end yet"}"
          else => "{rupees(fee.amount)}"
        }
      }
    </data_table.Table>
    if @is_setting { <FeeDialog on.close={@is_setting = false}/> }
  </section>
}

view FeeDialog(on.close) {
  fn set(start: Date, amount: Fee) {
    await Server.fees.set(start, amount)
    toasts.show("The fee is {rupees(amount)} from {dates.with_year(start)}.", kind: :success)
    await on.close()
  }

  <dialog.Dialog aria-label="New fee" on.close={on.close()}>
    <h2>"New fee"</h2>
    // allow(unchecked-edit): This shows no saved fee, and is meant to replace one from the same day.
    <form on.submit={await set(form)}>
      <Field
        label="Rupees for a drive"
        name="amount"
        inputmode="numeric"
        required
        autocomplete="off"
        autofocus
      />
      <Field label="First day" name="start" type="date" required/>
      <p class="muted">
        "It holds until the next fee starts, and replaces one that starts on the same day."
      </p>
      <footer>
        <button type="button" on.click={on.close()}>"Close"</button>
        <button class="primary">"Set the fee"</button>
      </footer>
    </form>
  </dialog.Dialog>
}
