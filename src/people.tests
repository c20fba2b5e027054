import test_tabs { css, open_tab }
import server/scenarios { checkpoint }
import ./helpers/gate { as_guide, bhola, open_gate }
import ./helpers/users { accept, id_of, invited, mailed_code, signed_in }
import ./main { play }

test "an officer invites a clerk, demotes them, and disables them" with scenarios, test_tabs {
  play(() => {
    (office, since) = (signed_in("admin").open_tab("/account"), checkpoint())
    office.click("People")
    office.type("Their name", "ann")
    office.type("Their email", "ann@example.com")
    office.type("Their role", "clerk")
    office.click("Invite")
    expect accept(mailed_code("ann", since))

    ann = signed_in("ann")
    expect ann.send(Server.people.list()).size == 2
    office.click("Change ann@example.com")
    office.click("Make member")
    expect ann.send(Server.people.list()) fails e and e.kind is :forbidden
    office.click("Change ann@example.com")
    office.click("Disable")
    expect office.is_visible("Disabled")
    expect ann.send(Server.people.list()) fails e and e.kind is :signed_out
  })
}

test "clerks can't give a role, or change their equals or an officer" with scenarios {
  play(() => {
    ((ann, _), _) = (invited("ann", :clerk), invited("bo", :clerk))
    inviting = Server.people.invite("cy", "cy@example.com", :clerk)
    expect ann.send(inviting) fails e and e.kind is :forbidden
    for person in ann.send(Server.people.list()) {
      expect ann.send(Server.people.set_disabled(person.id, true)) fails e and e.kind is :forbidden
    }
  })
}

test "inviting someone again corrects their name, even if they're to be an officer" with scenarios {
  play(() => {
    admin = signed_in("admin")
    for name in ["Anm", "Ann"] {
      admin.send(Server.people.invite(name, "ann@example.com", :officer))
    }

    expect admin.send(Server.people.list()).map(it => it.name) == ["Range Officer", "Ann"]
  })
}

test "a role can't be given to an account that isn't there" with scenarios {
  play(() => {
    setting = Server.people.set_role(each("", "nobody"), each(Role.all))
    expect signed_in("admin").send(setting) fails e and e.kind is :not_found
  })
}

test "an officer can disable another, even the first, but not themselves" with scenarios {
  play(() => {
    ((ann, ann_id), first) = (invited("ann", :officer), signed_in("admin"))
    _ = ann.send(Server.people.set_disabled(id_of(ann, "admin"), true))
    expect first.send(Server.people.list()) fails e and e.kind is :signed_out
    expect ann.send(Server.people.set_disabled(ann_id, true)) fails e and e.kind is :forbidden
  })
}

test "a clerk sees where each account stands, and is offered only what they may do"
    with scenarios, test_tabs {
  play(() => {
    clerk = open_gate()
    _ = as_guide(clerk, bhola)
    clerk.send(Server.people.invite("Ann", "ann@example.com", :member))
    tab = clerk.open_tab("/people")
    expect tab.texts(css(".standing .badge")) == ["Invited", "Guide No. 2"]
    expect tab.texts(css("form option")) == ["member"]
    expect not tab.is_visible("Change admin@example.com")

    for item in ["Disable", "Enable"] {
      tab.click("Change bhola@example.com")
      expect not tab.is_visible("Make clerk")
      tab.click(item)
    }

    tab.click("Change ann@example.com")
    tab.click("Withdraw the invitation")
    expect tab.texts(css(".standing .badge")) == ["Guide No. 2"]
  })
}
