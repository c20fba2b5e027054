// The button that marks a whole shift as gone out.
import widgets/dialog
import widgets/toasts
import ../../src/drives { ShiftSheet }
import ../../src/marks

pub view MarkShift(part: ShiftSheet) {
  live unmarked = part.drives.filter(it => it.ending is none and it.mark is none)

  fn mark_all() {
    // The list goes on changing behind the question, so this is what it showed at the press.
    numbers = @unmarked.map(it => it.number)
    names = @unmarked.map(it => it.guide.name).join(", ")
    is_sure = await dialog.confirm(
      "Mark {numbers.size.with_noun("drive", "drives")} as gone out?",
      detail: "That's for {names}. Only an officer can remove a mark.",
      accept: "Yes, gone out",
      decline: "Not yet",
    )
    if not is_sure { return }
    count = await Server.marks.mark_all(numbers)
    toasts.show("{count.with_noun("drive was", "drives were")} marked as gone out.")
  }

  // The button stays when there's nothing left to mark, or an open question would go with it.
  if not part.drives.is_empty() {
    <button disabled={@unmarked.is_empty()} on.click={await mark_all()}>
      "Mark the {part.shift.name} as gone out"
    </button>
  }
}
