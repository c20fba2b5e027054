// The guides who are in the register.
import calls { Edit }
import fields
import unicode
import server/backend { Now, Staff, Tx, User }
import ../share/calendar
import ../share/languages { Language }
import ./access
import ./rounds
import ./state { Guide, GuideNumber, State, UserName }

// A guide, as a screen names them.
pub data Badge { key number: GuideNumber, name: Text }

pub fn badge(db: State, number: GuideNumber) -> Badge {
  Badge { number, name: db.guides.get(number)?.name else panic("a guide is never removed") }
}

// `driven` is how many drives they've been on in the last 30 days, of which `named` were by name.
pub data ListedGuide {
  key number: GuideNumber,
  name: Text,
  languages: Text,
  has_left: Bool,
  driven: Int,
  named: Int,
}

pub ListedGuide is fields.Fields

export query list(_: User, db: State, now: Now) -> List<ListedGuide> {
  today = calendar.day_at(now)
  recent =
    db.drives.all_by(it => it.day).from(calendar.days_after(today, -29)).through(today).values()
  db.guides.all().to_list().map(((number, guide)) => {
    own = recent.filter(drive => drive.guide == number and drive.ending is none)
    ListedGuide {
      number,
      name: guide.name,
      languages: languages.labels(guide.languages),
      has_left: guide.has_left,
      driven: own.size,
      named: own.count(drive => drive.need.asked_for is not none),
    }
  })
}

pub data Profile {
  number: GuideNumber,
  name: UserName,
  languages: List<Language>,
  has_sign_in: Bool,
  has_left: Bool,
  may_change: Bool,
}

export query profile(user: User, db: State, number: GuideNumber) -> Profile {
  guide = access.guide(db, number)
  Profile {
    number,
    name: guide.name,
    languages: guide.languages,
    has_sign_in: guide.account is not none,
    has_left: guide.has_left,
    may_change: access.may_act_for(db, user, number),
  }
}

export mutation add(
  _: Staff,
  edit db: State,
  name: UserName,
  spoken: List<Language>,
) -> GuideNumber {
  number = db.guides.size() + 1
  check_name_is_free(db, number, name)
  db.guides.insert(number, Guide {
    name,
    languages: Language.all.filter(language => spoken.has(language)),
    turns: rounds.open_to_joiners(db),
  })

  number
}

export mutation rename(
  staff: Staff,
  edit db: State,
  edit tx: Tx,
  number: GuideNumber,
  change: Edit<UserName>,
) -> UserName {
  guide = access.guide(db, number)
  name = change.over(guide.name)
  check_name_is_free(db, number, name)
  db.guides.put(number, Guide { ..guide, name })

  if guide.account is some(id)
      and tx.members.get(id) is some(member)
      and access.may_rename_account(staff.role, member) {
    db.names.put(id, name)
  }

  name
}

export mutation set_speaks(
  user: User,
  edit db: State,
  number: GuideNumber,
  language: Language,
  speaks: Bool,
) {
  guide = access.guide_to_act_for(db, user, number)
  spoken = Language.all.filter(it => if it == language { speaks } else { guide.languages.has(it) })
  db.guides.put(number, Guide { ..guide, languages: spoken })
}

// A guide who was entered twice would get two turns in each round.
fn check_name_is_free(db: State, number: GuideNumber, name: Str) {
  for row in db.guides.all() {
    if row.key() != number and name_key(row.value().name) == name_key(name) {
      fail calls.invalid(
        "No. {row.key()} already has that name. If this is someone else, add their village to it.",
        field: "name",
      )
    }
  }
}

// Keyboards differ in the spaces and invisible joiners that they put in a name.
fn name_key(name: Str) -> Text {
  var visible = ""
  for c in name.chars {
    if not c.is_space() and not unicode.is_default_ignorable(c) { visible.push_char(c) }
  }

  unicode.name_key(visible)
}
