// The two lists that make up a guide's record.
import ../../src/drives { ListedDrive }
import ../../src/record { Overtaking }
import ./dates
import ./drive_card { DriveBadges }
import ./guide_name { GuideLink }

pub view ComingDrives(coming: [ListedDrive]) {
  if coming.is_empty() {
    <p class="muted">"No drives are booked."</p>
  } else {
    <ul class="list coming">
      for shown in coming {
        <li class.ended={shown.ending is not none}>
          <div>
            <strong>"{dates.with_weekday(shown.need.day)}, {shown.need.shift.name}"</strong>
            <small>{shown.party}</small>
          </div>
          <DriveBadges shown={shown}/>
        </li>
      }
    </ul>
  }
}

// `name` is the guide who was passed, or none if that's the reader.
pub view WentAhead(items: [Overtaking], name: Text?) {
  if items.is_empty() {
    <p class="muted">"Nobody has."</p>
  } else {
    <ul class="went-ahead">
      for item in items key item.drive.number {
        ListedDrive { guide, need, .. } = item.drive
        <li>
          <div class="row">
            <GuideLink number={guide.number} name={guide.name}/>
            <a class="end" href="/drives?day={need.day}">
              "{dates.with_weekday(need.day)}, {need.shift.name}"
            </a>
          </div>
          <p>"{explanation(item, name)}{aftermath(item.drive)}"</p>
        </li>
      }
    </ul>
  }
}

fn explanation(item: Overtaking, name: Text?) -> Text {
  (who, were) = if name is some(them) { (Text(them), "was") } else { (Text("You"), "were") }
  need = item.drive.need
  match item.reason {
    :by_name => "The visitors asked for {item.drive.guide.name} by name."
    :language => "The visitors needed {need.language?.label else "another language"}."
    :away => "{who} {were} away that day."
    :driving => "{who} already had a drive that {need.shift.name}."
    :excused => "{who} couldn't come that {need.shift.name}."
  }
}

fn aftermath(shown: ListedDrive) -> Text {
  match shown.ending?.0 {
    none => " It used up {shown.guide.name}'s turn in round {shown.round}."
    some(:canceled) => " The drive was later canceled."
    some(:handed_on) => " The drive was later handed on."
  }
}
