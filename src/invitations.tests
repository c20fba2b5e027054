// When an invitation that hasn't been accepted comes to an end.
import tasks
import test_tabs { css }
import server/scenarios { becomes_true, checkpoint, kill, start }
import ./account
import ./helpers/gate { asha, bhola, open_gate }
import ./helpers/users {
  accept, email_of, give_sign_in, id_of, invite, invited, mailed_code, signed_in,
}
import ./main { play }
import ./people
import ./guides

with scenarios

// Everyone under People, by the start of their address.
fn listed() -> List<Text> {
  signed_in("admin").send(Server.people.list()).map(it => Text(it.email.cut('@').0))
}

test "disabling an officer ends their open invitations for good, and nobody else's" {
  play(() => {
    (meena, (ann, ann_id)) = (open_gate(), invited("Ann", :officer))
    links = [invite(ann, "ann2", :officer), give_sign_in(ann, asha, "asha")]
    expect accept(invite(ann, "Kiran", :member))
    bholas_link = give_sign_in(meena, bhola, "bhola")
    kill()
    start([])

    first = signed_in("admin")
    expect first.send(Server.people.set_disabled(ann_id, true)) == 2
    expect not links.any(accept)
    expect listed() == ["admin", "meena", "ann", "kiran", "bhola"]
    expect not meena.send(Server.guides.profile(asha)).has_sign_in
    expect accept(bholas_link) and signed_in("kiran").send(Server.account.me()).name == "Kiran"

    expect first.send(Server.people.set_disabled(ann_id, false)) is none
    expect not links.any(accept)
    expect accept(give_sign_in(meena, asha, "asha"))
    expect signed_in("asha").send(Server.account.me()).guide == asha
  })
}

test "demoting an officer ends their invitations, but not one that another has taken over" {
  play(() => {
    (first, (ann, ann_id)) = (signed_in("admin"), invited("Ann", :officer))
    own_link = invite(ann, "ann2", :officer)
    var link = invite(ann, "Suresh", :clerk)
    if each(true, false) {
      link = invite(first, "Suresh", :clerk)
    } else {
      expect first.send(Server.people.set_role(id_of(first, "Suresh"), :clerk)) is none
    }

    expect first.send(Server.people.set_role(ann_id, :clerk)) == 1
    expect not accept(own_link) and accept(link)
    me = signed_in("Suresh").send(Server.account.me())
    expect me.is_staff and not me.is_officer
  })
}

test "an officer is told how many invitations ended, even if the reply is lost" with test_tabs {
  play(() => {
    ann = invited("Ann", :officer).0
    for name in ["bo", "cy"] { _ = invite(ann, name, :member) }
    (item, told) = each(
      ("Disable", "Ann is disabled, and 2 invitations ended."),
      ("Make clerk", "Ann is now a clerk, and 2 invitations ended."),
    )
    tab = signed_in("admin").open_tab("/people")
    tab.set_network(each(:ok, :lost_reply(1)))
    tab.click("Change ann@example.com")
    tab.click(item)
    expect becomes_true(10s, () => tab.is_visible(told))
    expect tab.count(css("tbody tr")) == 2
  })
}

test "a promotion ends no invitation, and only a demotion or disabling says how many"
    with test_tabs {
  play(() => {
    link = give_sign_in(open_gate(), asha, "asha")
    tab = signed_in("admin").open_tab("/people")
    steps: List<(Text, Text?)> = [
      ("Make officer", none),
      ("Make clerk", "Meena is now a clerk, and 1 invitation ended."),
      ("Disable", "Meena is disabled, and 0 invitations ended."),
      ("Enable", none),
    ]
    for (item, told) in steps {
      tab.reload()
      tab.click("Change meena@example.com")
      tab.click(item)
      expect tab.is_visible("Dismiss") == (told is not none)
      if told is some(message) { expect tab.is_visible(message) }
      expect listed().has("asha") == (item == "Make officer")
    }

    expect not accept(link)
  })
}

test "an invitation that has been disabled is still open, so it ends with its sender's others" {
  play(() => {
    (first, (ann, ann_id)) = (signed_in("admin"), invited("Ann", :officer))
    for name in ["Ravi", "Kiran"] { _ = invite(ann, name, :officer) }
    _ = first.send(Server.people.set_disabled(id_of(first, "Ravi"), true))
    expect first.send(Server.people.set_disabled(ann_id, true)) == 2
    expect listed() == ["admin", "ann"]
  })
}

test "an officer who invites as she's being removed leaves no invitation" (_order: u64) {
  set_time_limit(120s)
  play(() => {
    (first, (ann, ann_id)) = (signed_in("admin"), invited("Ann", :officer))
    link = invite(ann, "ann2", :officer)
    removal =
      each(Server.people.set_disabled(ann_id, true), Server.people.set_role(ann_id, :member))
    simulate(only: [], () => {
      has_worked = tasks.map_index(3, i => match i {
        0 => ann.post_call(Server.people.invite("Ann", "ann3@example.com", :officer)).status()
          == 200
        1 => first.post_call(removal).status() == 200
        else => accept(link)
      })

      expect has_worked[1] and not first.send(Server.people.list()).any(it => it.is_invited)
      expect listed() == if has_worked[2] { ["admin", "ann", "ann2"] } else { ["admin", "ann"] }
    })
  })
}

test "correcting a guide's address ends the first link, and an account in use is only untied" {
  play(() => {
    meena = open_gate()
    (mistyped, corrected) = (give_sign_in(meena, asha, "ahsa"), give_sign_in(meena, asha, "asha"))
    expect not accept(mistyped) and listed() == ["admin", "meena", "asha"]
    expect accept(corrected)

    _ = give_sign_in(meena, asha, "other")
    expect signed_in("asha").send(Server.account.me()).guide is none
  })
}

test "a replacement that's refused ends nothing" {
  play(() => {
    meena = open_gate()
    links = [give_sign_in(meena, asha, "ahsa"), give_sign_in(meena, bhola, "bhola")]
    expect meena.send(Server.people.invite_guide(asha, email_of("bhola"))) fails e
      and e.message == "No. 2 already has that address."
    expect links.all(accept) and signed_in("ahsa").send(Server.account.me()).guide == asha
  })
}

test "an invitation for a clerk or an officer is only untied" {
  play(() => {
    (meena, first) = (open_gate(), signed_in("admin"))
    _ = invite(first, "Ravi", each(:clerk, :officer))
    link = give_sign_in(first, asha, "ravi")
    _ = give_sign_in(each(meena, first), asha, "asha")
    expect accept(link) and signed_in("ravi").send(Server.account.me()).guide is none
  })
}

test "giving a guide the same address again only sends a new link" {
  play(() => {
    meena = open_gate()
    (earlier, since) = (give_sign_in(meena, asha, "asha"), checkpoint())
    expect meena.send(Server.people.invite_guide(asha, "Asha@Example.com")) is :invited
    later = mailed_code("asha", since)
    expect not accept(earlier) and accept(later)
    expect signed_in("asha").send(Server.account.me()).guide == asha
  })
}
