import server/members
import ../helpers/breaking { broken_rule, edit_guide, sample_state }
import ../roles { Role }

test "no account is tied to two guides" {
  for (id, expected) in [("asha", some("no account is tied to two guides")), ("new", none)] {
    expect expected == broken_rule(sample_state(), "officer", :officer, db => {
      edit_guide(edit db, 2, it => { it.account = Text(id) })
    })
  }
}

test "the rules refuse an invitation from a member, in another's name, or for nobody" {
  (user_id, role, expected) = each(
    ("ann", Role.member, "people change only what their role allows"),
    ("meena", Role.clerk, "nobody puts an invitation in another's name"),
    ("ann", Role.clerk, "an invitation is open only while its sender could send it"),
  )
  expect broken_rule(sample_state(), user_id, role, db => db.senders.put("bo", "ann")) == expected
}

test "only a higher rank changes the name on an account that's in use" {
  (holder, changer, invited) = (each(Role.all), each(Role.all), each(false, true))
  member = members.Member { id: "meena", name: "meena@example.com", role: holder.rank(), invited }
  var before = State {}, after = State {}
  before.names.put("meena", "Meena")
  after.names.put("meena", "Suresh")
  expect names_are_changed_from_above(before, after, changer.rank(), _ => copy member)
    == (invited or holder.rank() < changer.rank())
}

test "only an officer ties an account that's in use to a guide" {
  (changer, invited, number) = (each(Role.all), each(false, true), each(1, 3))
  member = members.Member { id: "meena", name: "meena@example.com", role: 0, invited }
  var after = sample_state()
  guide = Guide { name: "Meena", languages: [], turns: Turns.starting_in(1), account: "meena" }
  after.guides.put(number, guide)
  expect accounts_in_use_are_tied_by_officers(
    sample_state(),
    after,
    changer.rank(),
    _ => copy member,
  ) == (invited or changer is :officer)
}

test "an invitation is open only while its sender is on the staff, and ranks no lower" {
  (senders_role, invitees_role) = (each(Role.all), each(Role.all))
  (disabled, invited) = (each(false, true), each(false, true))
  sender = members.Member { id: "ann", name: "", role: senders_role.rank(), disabled }
  invitee = members.Member { id: "bo", name: "", role: invitees_role.rank(), invited }
  var db = State {}
  db.senders.put("bo", "ann")
  may_send = senders_role is :officer or (senders_role is :clerk and invitees_role is not :officer)
  expect senders_keep_their_rights(db, id => if id == "ann" { copy sender } else { copy invitee })
    == (may_send and invited and not disabled)
}

test "a member's open invitation doesn't outlast being a guide's sign-in" {
  (role, invited) = (each(Role.all), each(false, true))
  account: Text? = each(some("asha"), some("new"), none)
  member = members.Member { id: "asha", name: "asha@example.com", role: role.rank(), invited }
  var after = sample_state()
  edit_guide(edit after, 1, it => { (it.account, it.name) = (copy account, "Rani") })
  expect untied_invitations_end(sample_state(), after, _ => none)
  expect untied_invitations_end(sample_state(), after, _ => copy member)
    == (account == "asha" or not invited or role is not :member)
}
