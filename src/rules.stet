// The rules that `State.rules` holds every change to, in a part for each subject. They're written
// apart from the code that makes the changes, so that one slip can't alter both, and share only
// helpers whose answers are proved.
//
// Each part begins with a list of its rules. `keeps_rule` and `guard_rule` both check one on every
// change. If the next line is a `proved require`, it's also proved of every mutation, and otherwise
// it isn't.
part rules/rights, rules/turns, rules/misses, rules/drives, rules/pay, rules/accounts

import time { Date, YearMonth }
import server/members { Member }
import server/saved_state { Tx }
import ../share/calendar
import ./attention
import ./drive { Drive, DriveNumber, Need, Pass, RemovedMark, Stamp, duty }
import ./facts
import ./invariants
import ./roles
import ./rounds
import ./state { Guide, GuideNumber, State }
import ./turns { Round, Turns }

// A proof that's under this condition starts from a register whose rows agree. Only a test that
// breaks a rule on purpose can skip its proof, as package.stet says.
pub spec fn starts_valid(before: State, tx: Tx) -> Bool {
  not tx.skips_proof and invariants.is_valid(before)
}
