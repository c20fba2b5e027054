// The language allowance, and the officer's form for changing it.
import editing { Draft }
import widgets/dialog
import widgets/toasts
import ../../share/languages { Language }
import ../../src/allowance
import ../../src/state { Allowance }
import ./layout { Field }
import ./money { rupees }

pub view AllowanceSection(amount: Allowance, may_set: Bool) {
  var is_setting = false

  <section class="allowance stack screen-only">
    <header class="row">
      <h2>"The language allowance"</h2>
      if may_set {
        <button class="end" on.click={@is_setting = true}>"Set the allowance"</button>
      }
    </header>
    <p>
      <strong>{rupees(amount)}</strong>
      " on top of the fee, for a drive that needed one of these languages: "
      "{languages.labels(Language.all.filter(it => it.is_foreign()))}."
    </p>
    <p class="muted">
      "A change applies at once, even to drives that are already marked. "
      "A closed month keeps the allowance that it was closed with."
    </p>
    if @is_setting {
      <AllowanceDialog amount={amount} on.close={@is_setting = false}/>
    }
  </section>
}

view AllowanceDialog(amount: Allowance, on.close) {
  var draft = Draft.of(amount)

  <dialog.Dialog aria-label="Language allowance" on.close={on.close()}>
    <h2>"Language allowance"</h2>
    <form
      edits={edit @draft}
      key={"allowance"}
      on.submit={
        await Server.allowance.set(form)
        toasts.show("The allowance is saved.", kind: :success)
        on.close()
      }
    >
      <Field
        label="Extra rupees for a drive"
        value={edit @draft}
        inputmode="numeric"
        required
        autocomplete="off"
        autofocus
      />
      <footer>
        <button type="button" on.click={on.close()}>"Close"</button>
        <button class="primary">"Save"</button>
      </footer>
    </form>
  </dialog.Dialog>
}
