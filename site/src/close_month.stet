// Whether a month is closed, and the officer's button that closes it.
import calls
import widgets/dialog
import widgets/toasts
import ../../share/calendar { month_name }
import ../../src/closing
import ../../src/pay { Sheet }
import ./dates
import ./money { rupees }

pub view SheetStatus(sheet: Sheet) {
  <p class="sheet-status">
    if sheet.closed is some(signature) {
      <span class="badge success">"Closed"</span>
      " by {signature.name} on {dates.moment_with_year(signature.at)}"
    } else {
      <span class="badge warning">"Not closed"</span>
    }
  </p>
}

pub view CloseMonth(sheet: Sheet) {
  live decision = calls.deciding_on(sheet)
  live obstacle = Server.closing.obstacle(sheet.month)
  live name = month_name(sheet.month)

  fn close() {
    is_sure = await dialog.confirm(
      "Close {@name} at {rupees(sheet.total)}?",
      detail: "Its figures will never change, and it can't be reopened.",
      accept: "Yes, close it",
      decline: "Keep it open",
      is_destructive: true,
    )
    if not is_sure { return }
    await Server.closing.close(@decision.seen)
    toasts.show("{@name} is closed.", kind: :success)
  }

  // The view outlasts its button, so that it can still say what happened.
  if sheet.closed is none {
    <div class="row closing screen-only">
      <button class="primary" disabled={@obstacle is not some(none)} on.click={await close()}>
        "Close the month"
      </button>
      if @obstacle is some(some(why)) { <span class="muted">{why}</span> }
    </div>
  }
}
