// What the server saves, and the rules that it follows. Rows are held in memory, and each change is
// synced to a log on disk before the reply is sent.
import time { Date, YearMonth }
import server/members
import server/private_rows { Private }
import server/saved_state
import server/store
import ../share/languages { Language }
import ./drive { Drive, DriveIndexes, DriveNumber, Need, Stamp, duty }
import ./facts
import ./invariants
import ./roles { Role }
import ./rules
import ./turns { Round, Turns }

// A form shows the message that follows each `where`.
pub type UserName = Text
  where not it.is_blank() and it.char_count() <= 100, "Enter a name of up to 100 characters."

// The number on a guide's badge, which is also their order within a round.
pub type GuideNumber = Int

// A guide is in the register whether or not they have an account, since some have no phone.
pub data Guide {
  name: UserName,
  languages: List<Language>,
  turns: Turns,
  account: Text? = none,
  has_left: Bool = false,
}

pub data GuideIndexes { account: store.Index<Text> }

pub GuideIndexes is store.Indexes<GuideNumber, Guide> {
  fn add_keys(edit self, _number: GuideNumber, guide: Guide) {
    if guide.account is some(id) { @account.add_unique(id) }
  }
}

pub type Note = Text where it.char_count() <= 200, "Keep it to 200 characters."

pub data Absence { note: Note, recorded_by: Text }

// In rupees.
pub type Fee = Int where 1 <= it <= 10_000, "Enter whole rupees, from 1 to 10,000."
pub type Allowance = Int where 0 <= it <= 10_000, "Enter whole rupees, from 0 to 10,000."

// Who closed a month, and the allowance that it keeps.
pub data Closing { stamp: Stamp, allowance: Allowance }

pub Closing is store.Row {
  version = 2

  // This month was closed before there was an allowance.
  fn upgrade(take stamp: Stamp) -> Closing { Closing { stamp, allowance: 0 } }
}

pub type State {
  // By user id. Show these to others, and not email addresses.
  pub names: store.Table<Text, UserName> = store.Table(),

  // Whom each open invitation belongs to, by the invitee's id. Those from before this table have
  // no row.
  pub senders: store.Table<Text, Text> = store.Table(),

  pub guides: store.Table<GuideNumber, Guide, store.InMemory, GuideIndexes> = store.Table(),
  pub drives: store.Table<DriveNumber, Drive, store.InMemory, DriveIndexes> = store.Table(),

  // Everyone may see the key, which says who is away and when. The reason is private.
  pub away: store.Table<(GuideNumber, Date), Private<Absence>> = store.Table(),

  // The turns that went by while their guides were away, each with the day that it did.
  pub missed: store.Table<(Round, GuideNumber), Date> = store.Table(),

  pub fees: store.Table<Date, Fee> = store.Table(),             // by the day that each starts
  pub closed: store.Table<YearMonth, Closing> = store.Table(),  // The months whose pay is closed.
  pub allowance: Allowance = 0,                                 // for a drive in a foreign language
}

pub State is store.Tables

pub const database = saved_state.Database<State>.new()

// Users sign in with an email address that they've shown is theirs. Their session is in a cookie.
pub const store_options: saved_state.Options = saved_state.Options {
  members: members.Options {
    token_transport: :cookie,
    names: :confirmed_emails,
    // So that an officer who leaves can be removed by another. Any officer can then demote or
    // disable the rest, so say that in your README.
    top_role: Role.officer.rank(),
  },
}

pub State is saved_state.Stored {
  keeps_members = true
  keeps_jobs = true
  staff_role = Role.clerk.rank()  // The lowest rank for an export that takes `Staff`.

  // This runs after every change, and if a rule is broken, nothing is saved. Each subject has a
  // file in rules/, and rules.stet says how to tell which of its rules are proved.
  fn rules(before: State, after: State, edit tx: saved_state.Tx) {
    // A new table won't compile until it's listed here, as a reminder to give it a rule.
    State {
      names: _,
      senders: _,
      guides: _,
      drives: _,
      away: _,
      missed: _,
      fees: _,
      closed: _,
      allowance: _,
    } = after

    // The order matters to the prover. Each proof carries every rule above it, and those on turns
    // and misses are the hardest, so they come early. The search has given up on them when drives
    // or accounts came first. If a change breaks several rules, a test sees only the first.
    rules.on_rights(before, after, edit tx)
    rules.on_turns(before, after, edit tx)
    rules.on_misses(before, after, edit tx)
    rules.on_drives(before, after, edit tx)
    rules.on_pay(before, after, edit tx)

    // Many of the proofs start from a register whose rows agree, so every change has to keep it so.
    proved require if rules.starts_valid(before, tx) { invariants.is_valid(after) }

    rules.on_accounts(before, after, edit tx)
  }

  // This runs after every change too, and on all the rows when a new release starts.
  fn invariants(before: State, after: State, edit checks: saved_state.Checks) {
    // A start begins from an empty State. After that, `rules` keeps the rows valid.
    rows_agree = before.guides.size() > 0 or invariants.all_rows_are_valid(after)
    checks.guard_rule("the saved turns agree with the drives and the missed rounds", rows_agree)
    proved require if invariants.is_valid(before) and checks.have_passed() {
      invariants.is_valid(after)
    }

    kept_days = checks.keeps_rule(
      "nobody is away on the day of their drive",
      invariants.drivers_are_not_away(before, after),
    )
    proved require kept_days

    kept_marks = checks.keeps_rule(
      "no drive is both marked as gone out and ended",
      invariants.marked_drives_stand(before, after),
    )
    proved require kept_marks

    kept_reasons = checks.keeps_rule(
      "why a guide is away belongs to that guide",
      invariants.reasons_are_filed_rightly(before, after),
    )
    proved require kept_reasons
  }
}

// Both the rules and the mutations use these, so each has a claim that says what it finds.

pub fn State.is_driving(self, guide: GuideNumber, need: Need) -> Bool {
  claim result == facts.is_driving(self, guide, need)

  @drives.count_by(it => it.duty, duty(guide, need)) > 0
}

pub fn State.is_excused(self, guide: GuideNumber, need: Need) -> Bool {
  claim result == facts.is_excused(self, guide, need)

  @drives.count_by(it => it.excused, duty(guide, need)) > 0
}

pub fn State.has_driven(self, guide: GuideNumber, round: Round) -> Bool {
  claim result == facts.has_driven(self, guide, round)

  @drives.count_by(it => it.turn, (guide, round)) > 0
}

pub fn State.has_drives_in(self, round: Round) -> Bool {
  claim result == facts.has_drives_in(self, round)

  @guides.all().keys().any(guide => @has_driven(guide, round))
}

pub fn State.has_drive_on(self, guide: GuideNumber, day: Date) -> Bool {
  claim result == facts.has_drive_on(self, guide, day)

  @is_driving(guide, Need { day, shift: :morning })
    or @is_driving(guide, Need { day, shift: :afternoon })
}

pub fn State.has_gone_out(self, guide: GuideNumber, day: Date) -> Bool {
  claim result == facts.has_gone_out(self, guide, day)

  @drives
    .all_with_key(it => it.day, day)
    .values()
    .any(it => it.guide == guide and it.mark is not none)
}

pub fn State.drive_in_turn(self, guide: GuideNumber, round: Round) -> (DriveNumber, Drive)? {
  claim every number: DriveNumber {
    facts.takes_turn(self, number, guide, round) == (result?.0 == number)
  }

  claim if result is some((number, found)) { identical(@drives.row(number), some(found)) }

  @drives.find(it => it.turn, (guide, round))
}

pub fn State.last_closed(self) -> YearMonth? {
  claim if result is some(last) { @closed.row(last) is not none }
  claim every month: YearMonth {
    @closed.row(month) is none or (result is some(last) and month <= last)
  }

  @closed.all().keys().max()
}

// Whether it's the last closed month, or any before that.
pub fn State.is_settled(self, month: YearMonth) -> Bool {
  claim result == facts.is_settled(self, month)

  @last_closed() is some(last) and month <= last
}

// The earliest open month. There's none until a drive has been entered.
pub fn State.next_to_close(self) -> YearMonth? {
  claim every month: YearMonth { facts.is_next_to_close(self, month) == (result == month) }

  if @last_closed() is some(last) { return last.plus_months(1) }
  earliest = try @drives.all_by(it => it.day).keys().first()
  @drives.get(earliest)?.need.day.year_month()
}
