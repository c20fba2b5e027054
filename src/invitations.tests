// When an invitation that hasn't been accepted comes to an end.
import server/scenarios { TestClient, anonymous, checkpoint, kill, start }
import ./account { email_of, mailed_code, signed_in }
import ./gate { asha, bhola, open_gate }
import ./main { play }
import ./people { id_of, invited }
import ./roles { Role }
import ./guides
import ./reset

with scenarios

// These two return the code in the link that's mailed.
fn invite(sender: TestClient, name: Str, role: Role) -> Text {
  since = checkpoint()
  sender.send(Server.people.invite(name, email_of(name), role))
  mailed_code(name, since)
}

fn give_sign_in(sender: TestClient, guide: Int, name: Str) -> Text {
  since = checkpoint()
  expect sender.send(Server.people.invite_guide(guide, email_of(name))) is :invited
  mailed_code(name, since)
}

// Follows a link, and returns whether it worked.
pub fn accept(code: Str) -> Bool {
  anonymous().send(Server.reset.set_password(code, "a-password")) catch e {
    expect e.kind is :invalid
    return false
  }

  true
}

// Everyone under People, by the start of their address.
fn listed() -> List<Text> {
  signed_in("admin").send(Server.people.list()).map(it => Text(it.email.cut('@').0))
}

test "disabling an officer ends their open invitations for good, and nobody else's" {
  play(() => {
    (meena, (ann, ann_id)) = (open_gate(), invited("Ann", :officer))
    links = [invite(ann, "ann2", :officer), give_sign_in(ann, asha, "asha")]
    expect accept(invite(ann, "Kiran", :member))
    bholas_link = give_sign_in(meena, bhola, "bhola")
    kill()
    start([])

    first = signed_in("admin")
    first.send(Server.people.set_disabled(ann_id, true))
    expect not links.any(accept)
    expect listed() == ["admin", "meena", "ann", "kiran", "bhola"]
    expect not meena.send(Server.guides.profile(asha)).has_sign_in
    expect accept(bholas_link) and signed_in("kiran").send(Server.account.me()).name == "Kiran"

    first.send(Server.people.set_disabled(ann_id, false))
    expect not links.any(accept)
    expect accept(give_sign_in(meena, asha, "asha"))
    expect signed_in("asha").send(Server.account.me()).guide == asha
  })
}

test "demoting an officer ends their invitations, but not one that another has taken over" {
  play(() => {
    (first, (ann, ann_id)) = (signed_in("admin"), invited("Ann", :officer))
    own_link = invite(ann, "ann2", :officer)
    var link = invite(ann, "Suresh", :clerk)
    if each(true, false) {
      link = invite(first, "Suresh", :clerk)
    } else {
      first.send(Server.people.set_role(id_of(first, "Suresh"), :clerk))
    }

    first.send(Server.people.set_role(ann_id, :clerk))
    expect not accept(own_link) and accept(link)
    me = signed_in("Suresh").send(Server.account.me())
    expect me.is_staff and not me.is_officer
  })
}
