// Giving a guide a sign-in by the address of an account that already exists.
import server/scenarios { TestClient, checkpoint, wait }
import ./account { signed_in }
import ./gate { as_guide, asha, bhola, march, open_gate }
import ./main { play }
import ./people { Person }
import ./days_away

with scenarios

fn person(staff: TestClient, email: Str) -> Person {
  copy (staff.send(Server.people.list()).first_where(it => it.email == email)
    else panic("unlisted"))
}

test "an officer gives back a sign-in that was replaced by mistake, but not to another guide" {
  play(() => {
    (clerk, officer) = (open_gate(), signed_in("admin"))
    _ = as_guide(clerk, asha)
    clerk.send(Server.people.invite_guide(asha, "mistake@example.com"))
    expect clerk.send(Server.people.invite_guide(asha, "asha@example.com")) fails e
      and e.message == "That name or email address already has an account."

    wait(1m)
    since = checkpoint()
    officer.send(Server.people.invite_guide(asha, "asha@example.com"))
    signed_in("asha").send(Server.days_away.add(asha, march(2), none, ""))
    expect person(officer, "mistake@example.com").guide is none

    everyone = officer.send(Server.people.list())
    expect officer.send(Server.people.invite_guide(bhola, "asha@example.com")) fails e
      and e.message == "No. 1 already has that address."
    expect officer.send(Server.people.list()) == everyone
    wait(1m)
    expect since.outgoing_calls("MAIL").is_empty()
  })
}
