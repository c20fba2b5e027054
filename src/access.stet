// Who may see and do what. An export that's only for clerks and officers takes `Staff`, and the
// others ask these functions, and don't test the user themselves.
import calls
import server/backend { User }
import ./roles
import ./state { Guide, GuideNumber, State }

// Every member may see every guide.
pub fn guide(db: State, number: GuideNumber) -> Guide {
  db.guides.get(number) else fail calls.not_found("There's no guide with that number.")
}

pub fn own_number(db: State, user_id: Str) -> GuideNumber? {
  db.guides.find(it => it.account, user_id)?.0
}

// Staff act for any guide, since some have no phone.
pub fn may_act_for(db: State, user: User, number: GuideNumber) -> Bool {
  roles.is_staff(user.role) or db.guides.get(number)?.account == user.id
}

pub fn guide_to_act_for(db: State, user: User, number: GuideNumber) -> Guide {
  if not may_act_for(db, user, number) {
    fail calls.forbidden("You can only change your own languages and days away.")
  }

  guide(db, number)
}
