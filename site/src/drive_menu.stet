// What a clerk can do to a drive.
import icons { Icon }
import widgets/dialog
import widgets/menus { Menu, MenuItem }
import widgets/toasts
import ../../src/canceling
import ../../src/drives { DaySheet, ListedDrive }
import ../../src/marks
import ./booking_form { announce }

pub view DriveMenu(shown: ListedDrive, sheet: DaySheet) {
  live name = shown.guide.name

  fn cancel() {
    is_sure = await dialog.confirm(
      "Cancel the drive for {shown.party}?",
      detail: "{@name} will get this turn back.",
      accept: "Yes, cancel it",
      decline: "Keep it",
      is_destructive: true,
    )
    if not is_sure { return }
    await Server.canceling.cancel(shown.number)
    toasts.show("{@name} has their turn back.")
  }

  fn hand_on() {
    is_sure = await dialog.confirm(
      "Give {shown.party} to the next guide?",
      detail: "{@name} will get this turn back, but no other drive that {shown.need.shift.name}.",
      accept: "Hand it on",
      decline: "Keep it",
    )
    if is_sure {
      announce(await Server.canceling.hand_on(shown.number), shown.party, shown.need)
    }
  }

  fn remove_mark() {
    is_sure = await dialog.confirm(
      "Remove the mark from the drive for {shown.party}?",
      detail: "{@name} will earn nothing for it unless it's marked again.",
      accept: "Yes, remove it",
      decline: "Keep it",
      is_destructive: true,
    )
    if is_sure { await Server.marks.remove(shown.number) }
  }

  // The view outlasts its menu, so that it can still say what happened.
  if shown.ending is none and (shown.mark is none or sheet.may_remove_marks) {
    <Menu class="ghost icon small" aria-label="Change {@name}'s {shown.need.shift.name} drive">
      view label() { <Icon name={icons.ellipsis}/> }
      if shown.mark is not none {
        <MenuItem on.click={await remove_mark()}>"Remove the mark"</MenuItem>
      } else {
        if sheet.may_mark {
          <MenuItem on.click={await Server.marks.mark(shown.number)}>"Mark as gone out"</MenuItem>
        }
        if sheet.may_book {
          <MenuItem on.click={await hand_on()}>"{@name} can't come"</MenuItem>
        }
        <MenuItem on.click={await cancel()}>"Cancel the drive"</MenuItem>
      }
    </Menu>
  }
}
