// Giving a guide a sign-in by the address of an account that already exists.
import tasks
import test_tabs { css }
import server/scenarios { anonymous, checkpoint, wait }
import ./account
import ./helpers/gate { as_guide, asha, bhola, march, open_gate }
import ./helpers/users { email_of, id_of, invited, person, signed_in }
import ./main { play }
import ./people { Person }
import ./roles { Role }
import ./days_away
import ./guides

with scenarios

test "an officer gives back a sign-in that was replaced by mistake, but not to another guide" {
  play(() => {
    (clerk, officer) = (open_gate(), signed_in("admin"))
    _ = as_guide(clerk, asha)
    expect clerk.send(Server.people.invite_guide(asha, "mistake@example.com")) is :invited
    expect clerk.send(Server.people.invite_guide(asha, "asha@example.com")) fails e
      and e.message == "That name or email address already has an account."

    wait(1m)
    since = checkpoint()
    expect officer.send(Server.people.invite_guide(asha, "asha@example.com")) is :tied
    signed_in("asha").send(Server.days_away.add(asha, march(2), none, ""))
    expect not officer.send(Server.people.list()).any(it => it.email == "mistake@example.com")

    everyone = officer.send(Server.people.list())
    expect officer.send(Server.people.invite_guide(bhola, "asha@example.com")) fails e
      and e.message == "No. 1 already has that address."
    expect officer.send(Server.people.list()) == everyone
    wait(1m)
    expect since.outgoing_calls("MAIL").is_empty()
  })
}

test "an officer ties an account in use as it stands, whatever its role, and a clerk never does" {
  set_time_limit(120s)
  play(() => {
    (clerk, officer) = (open_gate(), signed_in("admin"))
    (id, is_disabled) = (invited("Ann", each(Role.all)).1, each(false, true))
    _ = as_guide(clerk, asha)
    if is_disabled { _ = officer.send(Server.people.set_disabled(id, true)) }
    (ann, since) = (person(officer, "ann"), checkpoint())

    expect clerk.send(Server.people.invite_guide(asha, "ann@example.com")) fails e
      and e.message == "That name or email address already has an account."
    expect person(officer, "ann") == ann

    // The second time, it's already hers.
    for email in ["Ann@Example.com", "ann@example.com"] {
      expect officer.send(Server.people.invite_guide(asha, email)) is :tied
      expect person(officer, "ann") == Person { ..ann, guide: asha }
    }

    expect person(officer, "asha").guide is none
    if is_disabled {
      expect anonymous().send(Server.account.sign_in("ann@example.com", "a-password")) fails _
    } else {
      expect signed_in("ann").send(Server.account.me()).guide == asha
    }

    wait(1m)
    expect since.outgoing_calls("MAIL").is_empty()
  })
}

test "an invitation that's still open is sent again, but a disabled one is only tied" {
  play(() => {
    (clerk, officer) = (open_gate(), signed_in("admin"))
    clerk.send(Server.people.invite("Ann", "ann@example.com", :member))
    is_disabled = each(false, true)
    if is_disabled {
      _ = clerk.send(Server.people.set_disabled(id_of(clerk, "ann"), true))
    }

    wait(1m)
    since = checkpoint()
    given = officer.send(Server.people.invite_guide(asha, "ann@example.com"))
    wait(1m)
    ann = person(officer, "ann")
    expect ann.guide == asha and ann.is_invited and ann.is_disabled == is_disabled
    expect (given, ann.name, since.outgoing_calls("MAIL").size)
      == if is_disabled { (:tied, "Ann", 0) } else { (:invited, "Asha", 1) }
  })
}

test "of two officers who tie one account to two guides at once, one is refused" (_order: u64) {
  set_time_limit(120s)
  play(() => {
    _ = open_gate()
    officers = [signed_in("admin"), invited("Ravi", :officer).0]
    simulate(only: [], () => {
      refusals = tasks.map_index(2, i => {
        _ = officers[i].send(Server.people.invite_guide(i + 1, "meena@example.com")) catch e {
          return e.message
        }

        ""
      })

      number = person(officers[0], "meena").guide else 0
      expect refusals[number - 1] == ""
      expect refusals[2 - number] == "No. {number} already has that address."
    })
  })
}

test "an officer is told whether an account was tied, or an invitation sent" with test_tabs {
  play(() => {
    (clerk, tab) = (open_gate(), signed_in("admin").open_tab("/guides/1"))
    for (item, name, told) in [
      ("Give a sign-in", "meena", "That account is now tied to Asha."),
      ("Replace the sign-in", "new", "An invitation is on its way to Asha."),
    ] {
      tab.click("Manage")
      tab.click(item)
      expect tab.has_text(css("dialog"), "no mail is sent")
      tab.type("Their email", email_of(name))
      tab.click("Give the sign-in")
      expect tab.is_visible(told) and person(clerk, name).guide == asha
    }

    other = clerk.open_tab("/guides/1")
    other.click("Manage")
    other.click("Replace the sign-in")
    expect not other.has_text(css("dialog"), "no mail is sent")
  })
}

test "a site that can't send mail still ties an account, and invites nobody" {
  // SMTP is missing. With no mail settings at all, the server would print each mail.
  settings: [Str] = [
    "ADMIN_EMAIL=admin@example.com", "ADMIN_PASSWORD=a-password", "MAIL_FROM=app@example.com",
  ]
  scenarios.run(main.main, settings: settings, () => {
    officer = signed_in("admin")
    _ = officer.send(Server.guides.add("Asha", []))
    expect officer.send(Server.people.invite_guide(asha, "asha@example.com")) fails e
      and e.message == "This site can't send email yet."
    expect officer.send(Server.people.invite_guide(asha, "admin@example.com")) is :tied
  })
}
