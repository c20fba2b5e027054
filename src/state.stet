// What the server saves, and the rules that it follows. Rows are held in memory, and each change is
// synced to a log on disk before the reply is sent.
import time { Date, YearMonth }
import server/members
import server/private_rows { Private }
import server/saved_state
import server/store
import ../share/languages { Language }
import ./drive { Drive, DriveIndexes, DriveNumber, Need, Stamp, duty }
import ./facts
import ./invariants
import ./roles { Role }
import ./rules
import ./turns { Round, Turns }

// A form shows the message that follows each `where`.
pub type UserName = Text
  where not it.is_blank() and it.char_count() <= 100, "Enter a name of up to 100 characters."

// The number on a guide's badge, which is also their order within a round.
pub type GuideNumber = Int

// A guide is in the register whether or not they have an account, since some have no phone.
pub data Guide {
  name: UserName,
  languages: List<Language>,
  turns: Turns,
  account: Text? = none,
  has_left: Bool = false,
}

pub data GuideIndexes { account: store.Index<Text> }

pub GuideIndexes is store.Indexes<GuideNumber, Guide> {
  fn add_keys(edit self, _number: GuideNumber, guide: Guide) {
    if guide.account is some(id) { @account.add_unique(id) }
  }
}

pub type Note = Text where it.char_count() <= 200, "Keep it to 200 characters."

pub data Absence { note: Note, recorded_by: Text }

// In rupees.
pub type Fee = Int where 1 <= it <= 10_000, "Enter whole rupees, from 1 to 10,000."
pub type Allowance = Int where 0 <= it <= 10_000, "Enter whole rupees, from 0 to 10,000."

// Who closed a month, and the allowance that it keeps.
pub data Closing { stamp: Stamp, allowance: Allowance }

pub Closing is store.Row {
  version = 2

  // This month was closed before there was an allowance.
  fn upgrade(take stamp: Stamp) -> Closing { Closing { stamp, allowance: 0 } }
}

pub type State {
  // By user id. Show these to others, and not email addresses.
  pub names: store.Table<Text, UserName> = store.Table(),

  // Whom each open invitation belongs to, by the invitee's id. Those from before this table have
  // no row.
  pub senders: store.Table<Text, Text> = store.Table(),

  pub guides: store.Table<GuideNumber, Guide, store.InMemory, GuideIndexes> = store.Table(),
  pub drives: store.Table<DriveNumber, Drive, store.InMemory, DriveIndexes> = store.Table(),

  // Everyone may see the key, which says who is away and when. The reason is private.
  pub away: store.Table<(GuideNumber, Date), Private<Absence>> = store.Table(),

  // The turns that went by while their guides were away, each with the day that it did.
  pub missed: store.Table<(Round, GuideNumber), Date> = store.Table(),

  pub fees: store.Table<Date, Fee> = store.Table(),             // by the day that each starts
  pub closed: store.Table<YearMonth, Closing> = store.Table(),  // The months whose pay is closed.
  pub allowance: Allowance = 0,                                 // for a drive in a foreign language
}

pub State is store.Tables

pub const database = saved_state.Database<State>.new()

// Users sign in with an email address that they've shown is theirs. Their session is in a cookie.
pub const store_options: saved_state.Options = saved_state.Options {
  members: members.Options {
    token_transport: :cookie,
    names: :confirmed_emails,
    // So that an officer who leaves can be removed by another. Any officer can then demote or
    // disable the rest, so say that in your README.
    top_role: Role.officer.rank(),
  },
}

pub State is saved_state.Stored {
  keeps_members = true
  keeps_jobs = true
  staff_role = Role.clerk.rank()  // The lowest rank for an export that takes `Staff`.

  // This runs after every change, and if a rule is broken, nothing is saved. A rule that's followed
  // by `proved require` is also proved for every mutation. rules.stet spells each one out.
  fn rules(before: State, after: State, edit tx: saved_state.Tx) {
    // A new table won't compile until it's listed here, as a reminder to give it a rule.
    State {
      names: _,
      senders: _,
      guides: _,
      drives: _,
      away: _,
      missed: _,
      fees: _,
      closed: _,
      allowance: _,
    } = after

    kept_rights = tx.keeps_rule(
      "people change only what their role allows",
      rules.is_within_rights(before, after, tx),
    )
    proved require kept_rights

    renames_from_above =
      rules.names_are_changed_from_above(before, after, tx.role, id => tx.members.get(id))
    tx.guard_rule("only a higher rank changes the name on an account", renames_from_above)

    ties_by_officer =
      rules.accounts_in_use_are_tied_by_officers(before, after, tx.role, id => tx.members.get(id))
    tx.guard_rule("only an officer ties an account that's in use to a guide", ties_by_officer)

    kept_one_guide_each =
      tx.keeps_rule("no account is tied to two guides", rules.has_no_shared_account(before, after))
    proved require kept_one_guide_each

    kept_one_at_a_time = tx.keeps_rule(
      "no guide has two drives at the same time",
      rules.has_no_double_booking(before, after),
    )
    proved require kept_one_at_a_time

    kept_suitable = tx.keeps_rule(
      "a drive goes to a guide who can take it",
      rules.new_drives_suit_their_guides(before, after, tx),
    )
    proved require kept_suitable

    uses_turn = rules.drives_use_turns(before, after)
    tx.guard_rule("a drive uses up its guide's next turn", uses_turn)

    explains_passes = rules.passes_are_explained(before, after)
    tx.guard_rule("nobody is passed over without a true reason on record", explains_passes)

    lists_those_ahead = rules.passes_were_ahead(before, after)
    tx.guard_rule("a drive lists only those who were ahead, and each once", lists_those_ahead)

    keeps_places = rules.places_are_kept(before, after)
    tx.guard_rule("a guide moves back only by getting a drive", keeps_places)

    misses_when_away = rules.lost_turns_are_explained(before, after)
    tx.guard_rule(
      "nobody misses a round while they're there for half of its drives",
      misses_when_away,
    )

    kept_record =
      tx.keeps_rule("a drive is never erased or rewritten", rules.record_is_kept(before, after, tx))
    proved require kept_record

    kept_marks_in_time = tx.keeps_rule(
      "no drive is marked before its day",
      rules.marks_wait_for_their_day(before, after, tx),
    )
    proved require kept_marks_in_time

    gives_back = rules.endings_give_turns_back(before, after)
    tx.guard_rule("a canceled drive gives its turn back", gives_back)

    records_losses = rules.lost_turns_are_on_record(before, after)
    tx.guard_rule(
      "a turn is lost only to a drive, or to a round on record as missed",
      records_losses,
    )

    explains_gains = rules.gained_turns_are_explained(before, after)
    tx.guard_rule(
      "a turn comes back only when its drive ends or its miss is struck out",
      explains_gains,
    )

    misses_by_rule = rules.new_misses_are_due(before, after)
    tx.guard_rule("a round is missed only by the rule", misses_by_rule)

    misses_in_line = rules.only_those_in_line_miss(before, after)
    tx.guard_rule("nobody misses a round while they're off the line", misses_in_line)

    returns_by_rule = rules.removed_misses_are_due(before, after)
    tx.guard_rule(
      "a missed round comes back only when a cancellation tips it back",
      returns_by_rule,
    )

    starts_fairly = rules.joiners_have_rounds_to_come(before, after)
    tx.guard_rule("a guide joins with just the rounds that haven't gone by", starts_fairly)

    kept_past = tx.keeps_rule(
      "only an officer changes a past drive",
      rules.past_is_left_to_officers(before, after, tx),
    )
    proved require kept_past

    kept_days_away = tx.keeps_rule(
      "days away that have passed don't change",
      rules.past_days_away_are_kept(before, after, tx),
    )
    proved require kept_days_away

    kept_closing = tx.keeps_rule(
      "a month is closed in its turn, once it has ended and nothing needs attention",
      rules.months_close_when_due(before, after, tx),
    )
    proved require kept_closing

    kept_allowance = tx.keeps_rule(
      "a month is closed with the allowance that's in force",
      rules.months_close_with_the_allowance(before, after),
    )
    proved require kept_allowance

    kept_closed = tx.keeps_rule(
      "a closed month's figures never change",
      rules.closed_months_are_kept(before, after),
    )
    proved require kept_closed

    kept_corrections = tx.keeps_rule(
      "only the earliest open month takes pay back, and only for a closed one",
      rules.corrections_are_due(before, after),
    )
    proved require kept_corrections

    // These are proved of every change to a valid register, and `invariants` keeps it valid.
    if not tx.skips_proof {
      proved require if invariants.is_valid(before) { uses_turn }
      proved require if invariants.is_valid(before) { explains_passes }
      proved require if invariants.is_valid(before) { lists_those_ahead }
      proved require if invariants.is_valid(before) { keeps_places }
      proved require if invariants.is_valid(before) { misses_when_away }
      proved require if invariants.is_valid(before) { gives_back }
      proved require if invariants.is_valid(before) { records_losses }
      proved require if invariants.is_valid(before) { explains_gains }
      proved require if invariants.is_valid(before) { misses_by_rule }
      proved require if invariants.is_valid(before) { misses_in_line }
      proved require if invariants.is_valid(before) { returns_by_rule }
      proved require if invariants.is_valid(before) { starts_fairly }
      proved require if invariants.is_valid(before) { facts.all_who_are_due_miss(before, after) }
      proved require if invariants.is_valid(before) {
        facts.all_who_are_due_get_it_back(before, after)
      }

      proved require if invariants.is_valid(before) { invariants.is_valid(after) }
      proved require facts.closed_lines_are_kept(before, after)
    }

    // These come last, so that the proofs above needn't carry them.
    kept_senders = tx.keeps_rule(
      "nobody puts an invitation in another's name",
      rules.senders_act_for_themselves(before, after, tx),
    )
    proved require kept_senders

    has_senders = rules.senders_keep_their_rights(after, id => tx.members.get(id))
    tx.guard_rule("an invitation is open only while its sender could send it", has_senders)

    ends_untied = rules.untied_invitations_end(before, after, id => tx.members.get(id))
    tx.guard_rule("a member's invitation ends when it stops being a guide's sign-in", ends_untied)
  }

  // This runs after every change too, and on all the rows when a new release starts.
  fn invariants(before: State, after: State, edit checks: saved_state.Checks) {
    // A start begins from an empty State. After that, `rules` keeps the rows valid.
    rows_agree = before.guides.size() > 0 or invariants.all_rows_are_valid(after)
    checks.guard_rule("the saved turns agree with the drives and the missed rounds", rows_agree)
    proved require if invariants.is_valid(before) and checks.have_passed() {
      invariants.is_valid(after)
    }

    kept_days = checks.keeps_rule(
      "nobody is away on the day of their drive",
      invariants.drivers_are_not_away(before, after),
    )
    proved require kept_days

    kept_marks = checks.keeps_rule(
      "no drive is both marked as gone out and ended",
      invariants.marked_drives_stand(before, after),
    )
    proved require kept_marks

    kept_reasons = checks.keeps_rule(
      "why a guide is away belongs to that guide",
      invariants.reasons_are_filed_rightly(before, after),
    )
    proved require kept_reasons
  }
}

// Both the rules and the mutations use these, so each has a claim that says what it finds.

pub fn State.is_driving(self, guide: GuideNumber, need: Need) -> Bool {
  claim result == facts.is_driving(self, guide, need)

  @drives.count_by(it => it.duty, duty(guide, need)) > 0
}

pub fn State.is_excused(self, guide: GuideNumber, need: Need) -> Bool {
  claim result == facts.is_excused(self, guide, need)

  @drives.count_by(it => it.excused, duty(guide, need)) > 0
}

pub fn State.has_driven(self, guide: GuideNumber, round: Round) -> Bool {
  claim result == facts.has_driven(self, guide, round)

  @drives.count_by(it => it.turn, (guide, round)) > 0
}

pub fn State.has_drives_in(self, round: Round) -> Bool {
  claim result == facts.has_drives_in(self, round)

  @guides.all().keys().any(guide => @has_driven(guide, round))
}

pub fn State.has_drive_on(self, guide: GuideNumber, day: Date) -> Bool {
  claim result == facts.has_drive_on(self, guide, day)

  @is_driving(guide, Need { day, shift: :morning })
    or @is_driving(guide, Need { day, shift: :afternoon })
}

pub fn State.has_gone_out(self, guide: GuideNumber, day: Date) -> Bool {
  claim result == facts.has_gone_out(self, guide, day)

  @drives
    .all_with_key(it => it.day, day)
    .values()
    .any(it => it.guide == guide and it.mark is not none)
}

pub fn State.drive_in_turn(self, guide: GuideNumber, round: Round) -> (DriveNumber, Drive)? {
  claim every number: DriveNumber {
    facts.takes_turn(self, number, guide, round) == (result?.0 == number)
  }

  claim if result is some((number, found)) { identical(@drives.row(number), some(found)) }

  @drives.find(it => it.turn, (guide, round))
}

pub fn State.last_closed(self) -> YearMonth? {
  claim if result is some(last) { @closed.row(last) is not none }
  claim every month: YearMonth {
    @closed.row(month) is none or (result is some(last) and month <= last)
  }

  @closed.all().keys().max()
}

// Whether it's the last closed month, or any before that.
pub fn State.is_settled(self, month: YearMonth) -> Bool {
  claim result == facts.is_settled(self, month)

  @last_closed() is some(last) and month <= last
}

// The earliest open month. There's none until a drive has been entered.
pub fn State.next_to_close(self) -> YearMonth? {
  claim every month: YearMonth { facts.is_next_to_close(self, month) == (result == month) }

  if @last_closed() is some(last) { return last.plus_months(1) }
  earliest = try @drives.all_by(it => it.day).keys().first()
  @drives.get(earliest)?.need.day.year_month()
}
