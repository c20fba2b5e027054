// One drive, with the reasons why it went to its guide.
import ../../src/drive { Need, Reason }
import ../../src/drives { ListedDrive, PassedGuide, Signature }
import ./dates
import ./guide_name { GuideLink }

// `children` is for the clerk's buttons.
pub view DriveCard(shown: ListedDrive, children: view()) {
  <li class="drive" class.ended={shown.ending is not none}>
    <div class="row">
      <GuideLink number={shown.guide.number} name={shown.guide.name}/>
      <DriveBadges shown={shown}/>
      <span class="end">children()</span>
    </div>
    <details>
      <summary>
        <span class="party">{shown.party}</span>
        if shown.passed.is_empty() {
          " · First in line"
        } else {
          " · Went ahead of {shown.passed.size}"
        }
      </summary>
      <PassedList passed={shown.passed} need={shown.need}/>
      <p class="history">
        "Entered by {shown.entered.name} on {dates.moment(shown.entered.at)}, as {shown.guide.name}'s turn in round {shown.round}."
      </p>
      for i, (marked, removed) in shown.removed_marks key i {
        <Step what="Marked as gone out" by={marked}/>
        <Step what="Mark removed" by={removed}/>
      }
      if shown.mark is some(marked) { <Step what="Marked as gone out" by={marked}/> }
      if shown.ending is some((kind, signature)) {
        verb = if kind is :canceled { "Canceled" } else { "Handed on" }
        <p class="history">
          "{verb} by {signature.name} on {dates.moment(signature.at)}, which gave that turn back."
        </p>
      }
    </details>
  </li>
}

view Step(what: Str, by: Signature) {
  <p class="history">"{what} by {by.name} on {dates.moment(by.at)}."</p>
}

pub view DriveBadges(shown: ListedDrive) {
  if shown.mark is not none { <span class="badge success">"Gone out"</span> }
  if shown.ending is some((kind, _)) {
    <span class="badge">
      if kind is :canceled { "Canceled" } else { "Couldn't come" }
    </span>
  }
  if shown.need.asked_for is not none { <span class="badge primary">"By name"</span> }
  if shown.need.language is some(language) { <span class="badge hue-1">{language.label}</span> }
}

pub view PassedList(passed: [PassedGuide], need: Need) {
  <ul class="passed">
    for reason in Reason.all {
      names = passed.filter(it => it.reason == reason).map(it => it.guide.name)
      if not names.is_empty() {
        <li><strong>"{heading(reason, need)}: "</strong>{names.join(", ")}</li>
      }
    }
  </ul>
}

fn heading(reason: Reason, need: Need) -> Text {
  match reason {
    :by_name => "Not asked for"
    :away => "Away that day"
    :driving => "Already on a drive"
    :excused => "Couldn't come"
    :language => "No {need.language?.label else "language"}"
  }
}
