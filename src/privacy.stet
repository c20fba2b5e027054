// Proves that no reply to anyone but a guide and the staff depends on why that guide is away.
// Nothing calls this code. Add a function here for each new export that doesn't take `Staff`, and
// name it for the export's file and name.
import calls { CallError }
import error
import time { Date, YearMonth }
import extra/data_table { Query }
import server/backend { Now, Tx, User }
import server/private_rows { Private }
import ../share/calendar
import ../share/languages { Language }
import ./account
import ./allowance
import ./attention
import ./days_away
import ./drive { Need }
import ./drives
import ./facts
import ./fees
import ./guides
import ./line
import ./pay
import ./record
import ./register
import ./roles { Role }
import ./state { Absence, GuideNumber, Note, State }

// One of a guide's days away, and any other reason that it could have had.
pub data Secret { guide: GuideNumber, day: Date, other: Absence }

// Returns the register with the other reason, or none if there's nothing to keep from this user.
// This doesn't ask access.stet, or a mistake there would change the rule along with the code.
fn other_world(db: State, user: User, secret: Secret) -> State? {
  if user.role >= Role.clerk.rank() or db.guides.get(secret.guide)?.account == user.id {
    return none
  }

  stored = try db.away.get((secret.guide, secret.day))

  // `State.invariants` keeps each reason under its own guide.
  if stored.owner != "{secret.guide}" { return none }
  var other = copy db
  other.away.put((secret.guide, secret.day), Private(stored.owner, secret.other))
  other
}

type Outcome<T> = replied(T) | refused(CallError) | failed(error.Error)

fn outcome<T: Owned>(call: fn() -> T fails CallError | error.Error) -> Outcome<T> {
  :replied(call() catch failure {
    return match failure {
      CallError(refusal) => :refused(refusal)
      error.Error(other) => :failed(other)
    }
  })
}

fn is_same_in_both<T: Owned>(
  db: State,
  user: User,
  secret: Secret,
  call: fn(State) -> T fails CallError | error.Error,
) -> ProofOnly<Bool> {
  other = other_world(db, user, secret) else return proof_only(true)
  (first, second) = (outcome(() => call(db)), outcome(() => call(other)))
  proof_only(identical(first, second))
}

// ## Queries

pub fn days_away_upcoming(
  db: State,
  user: User,
  secret: Secret,
  now: Now,
  number: GuideNumber,
) -> ProofOnly<Bool> fails nothing {
  claim result

  other = other_world(db, user, secret) else return proof_only(true)
  days = days_away.days_from(db, number, calendar.day_at(now))
  other_days = days_away.days_from(other, number, calendar.day_at(now))
  proof same_members_sorted(days, other_days, (a, b) => a < b)
  first = outcome(() => days_away.upcoming(user, db, now, number))
  second = outcome(() => days_away.upcoming(user, other, now, number))
  proof_only(identical(first, second))
}

pub fn account_me(db: State, user: User, secret: Secret) -> ProofOnly<Bool> fails nothing {
  claim result

  is_same_in_both(db, user, secret, it => account.me(user, it))
}

pub fn drives_sheet(db: State, user: User, secret: Secret, now: Now, day: Date?) -> ProofOnly<Bool>
    fails nothing {
  claim result

  other = other_world(db, user, secret) else return proof_only(true)
  prove every need: Need {
    facts.numbers(db).count(number => facts.is_free(db, number, need))
      == facts.numbers(other).count(number => facts.is_free(other, number, need))
  }

  first = outcome(() => drives.sheet(user, db, now, day))
  second = outcome(() => drives.sheet(user, other, now, day))
  proof_only(identical(first, second))
}

pub fn guides_list(db: State, user: User, secret: Secret, now: Now) -> ProofOnly<Bool>
    fails nothing {
  claim result

  is_same_in_both(db, user, secret, it => guides.list(user, it, now))
}

pub fn guides_profile(db: State, user: User, secret: Secret, number: GuideNumber) -> ProofOnly<Bool>
    fails nothing {
  claim result

  is_same_in_both(db, user, secret, it => guides.profile(user, it, number))
}

pub fn line_current(db: State, user: User, secret: Secret, now: Now) -> ProofOnly<Bool>
    fails nothing {
  claim result

  is_same_in_both(db, user, secret, it => line.current(user, it, now))
}

pub fn record_coming(
  db: State,
  user: User,
  secret: Secret,
  now: Now,
  number: GuideNumber,
) -> ProofOnly<Bool> fails nothing {
  claim result

  is_same_in_both(db, user, secret, it => record.coming(user, it, now, number))
}

pub fn record_went_ahead(
  db: State,
  user: User,
  secret: Secret,
  number: GuideNumber,
  before: Text?,
) -> ProofOnly<Bool> fails nothing {
  claim result

  is_same_in_both(db, user, secret, it => record.went_ahead(user, it, number, before))
}

pub fn register_page(db: State, user: User, secret: Secret, from: Int?) -> ProofOnly<Bool>
    fails nothing {
  claim result

  is_same_in_both(db, user, secret, it => register.page(user, it, from))
}

pub fn fees_list(db: State, user: User, secret: Secret) -> ProofOnly<Bool> fails nothing {
  claim result

  is_same_in_both(db, user, secret, it => fees.list(user, it))
}

pub fn allowance_current(db: State, user: User, secret: Secret) -> ProofOnly<Bool> fails nothing {
  claim result

  is_same_in_both(db, user, secret, it => allowance.current(user, it))
}

pub fn pay_sheet(
  db: State,
  user: User,
  secret: Secret,
  now: Now,
  month: YearMonth?,
) -> ProofOnly<Bool> fails nothing {
  claim result

  is_same_in_both(db, user, secret, it => pay.sheet(user, it, now, month))
}

pub fn pay_statement(
  db: State,
  user: User,
  secret: Secret,
  month: YearMonth,
  guide: GuideNumber,
) -> ProofOnly<Bool> fails nothing {
  claim result

  is_same_in_both(db, user, secret, it => pay.statement(user, it, month, guide))
}

pub fn attention_list(
  db: State,
  user: User,
  secret: Secret,
  now: Now,
  month: YearMonth?,
  query: Query,
) -> ProofOnly<Bool> fails nothing {
  claim result

  is_same_in_both(db, user, secret, it => attention.list(user, it, now, month, query))
}

// ## Mutations, which could give a reason away by how they refuse

fn is_refused_alike(
  edit db: State,
  user: User,
  secret: Secret,
  change: fn(edit State) fails CallError | error.Error,
) -> ProofOnly<Bool> {
  other = other_world(db, user, secret) else return proof_only(true)
  first = outcome(() => change(edit db))
  db = other
  second = outcome(() => change(edit db))
  proof_only(identical(first, second))
}

pub fn guides_set_speaks(
  edit db: State,
  user: User,
  secret: Secret,
  number: GuideNumber,
  language: Language,
  speaks: Bool,
) -> ProofOnly<Bool> fails nothing {
  claim result

  is_refused_alike(
    edit db,
    user,
    secret,
    it => guides.set_speaks(user, edit it, number, language, speaks),
  )
}

pub fn days_away_add(
  edit db: State,
  user: User,
  secret: Secret,
  edit tx: Tx,
  number: GuideNumber,
  first: Date,
  last: Date?,
  note: Note,
) -> ProofOnly<Bool> fails nothing {
  claim result

  is_refused_alike(
    edit db,
    user,
    secret,
    it => days_away.add(user, edit it, edit tx, number, first, last, note),
  )
}

pub fn days_away_take_back(
  edit db: State,
  user: User,
  secret: Secret,
  edit tx: Tx,
  number: GuideNumber,
  first: Date,
  last: Date,
) -> ProofOnly<Bool> fails nothing {
  claim result

  is_refused_alike(
    edit db,
    user,
    secret,
    it => days_away.take_back(user, edit it, edit tx, number, first, last),
  )
}
