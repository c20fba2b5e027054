// A drive, as it's saved.
import time { Date, YearMonth }
import server/store
import ../share/calendar { Shift }
import ../share/languages { Language }
import ./state { GuideNumber }
import ./turns { Round }

// Drives are numbered in the order that they were entered, as the lines of a paper register are.
pub type DriveNumber = Int

pub type Party = Text
  where not it.is_blank() and it.char_count() <= 80,
    "Enter a name or a permit number, of up to 80 characters."

// What decides which guide gets a drive.
pub data Need {
  day: Date,
  shift: Shift,
  language: Language? = none,
  asked_for: GuideNumber? = none,
}

// Why a drive went past a guide to someone who was behind them.
pub type Reason = by_name | away | driving | excused | language

pub data Pass { guide: GuideNumber, reason: Reason }

pub data Stamp { user_id: Text, at: Moment }

// Either way, the guide gets their turn back.
pub type EndingKind = canceled | handed_on
pub data Ending { kind: EndingKind, stamp: Stamp }

pub data RemovedMark { marked: Stamp, removed: Stamp }

// `round` is the turn that the drive used, and `passed` is everyone who was ahead of its guide.
// `mark` says that it has gone out. If that's removed once its month is closed, the drive stays on
// that month's sheet, and `taken_back_in` is the month whose sheet has the correction.
pub data Drive {
  party: Party,
  need: Need,
  guide: GuideNumber,
  round: Round,
  passed: List<Pass>,
  entered: Stamp,
  ending: Ending? = none,
  mark: Stamp? = none,
  removed_marks: List<RemovedMark> = [],
  taken_back_in: YearMonth? = none,
} where taken_back_in is not some(month) or (mark is none and month > need.day.year_month())

// The month whose sheet has it as one of its guide's drives.
pub fn Drive.earned_in(self) -> YearMonth? {
  if @mark is none and @taken_back_in is none { none } else { @need.day.year_month() }
}

pub data DriveIndexes {
  day: store.Index<Date>,
  duty: store.Index<(GuideNumber, Date, Int)>,
  excused: store.Index<(GuideNumber, Date, Int)>,
  turn: store.Index<(GuideNumber, Round)>,
  pay: store.Index<(YearMonth, GuideNumber)>,  // Each sheet that it's on.

  // These go by the day's number, since a proof can't follow a range of Dates in an index.
  marked: store.Index<Int>,
  unmarked: store.Index<Int>,  // Without those that have ended.
}

pub DriveIndexes is store.Indexes<DriveNumber, Drive> {
  fn add_keys(edit self, _number: DriveNumber, drive: Drive) {
    @day.add(drive.need.day)
    if drive.earned_in() is some(month) { @pay.add((month, drive.guide)) }
    if drive.taken_back_in is some(month) { @pay.add((month, drive.guide)) }
    if drive.mark is not none { @marked.add(drive.need.day.day_number()) }
    if drive.ending?.kind == :handed_on { @excused.add(duty(drive.guide, drive.need)) }
    if drive.ending is not none { return }
    if drive.mark is none { @unmarked.add(drive.need.day.day_number()) }
    @duty.add(duty(drive.guide, drive.need))
    @turn.add_unique((drive.guide, drive.round))
  }
}

// The key for one guide's shift on one day.
pub fn duty(guide: GuideNumber, need: Need) -> (GuideNumber, Date, Int) {
  (guide, need.day, Int(need.shift))
}
