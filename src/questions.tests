// What happens today in each case that NOTES.md asks the owner about. These aren't rules, so change
// or remove a test when its question is answered.
import server/scenarios { TestClient, wait }
import ./account { signed_in }
import ./gate {
  as_guide, asha, bhola, book, champa, dinesh, esha, march, missed_rounds, morning, next_round,
  open_gate,
}
import ./main { play }
import ./canceling
import ./days_away
import ./leaving
import ./people

with scenarios

test "a guide who is off the line still misses rounds, and can get one back" {
  play(() => {
    (clerk, officer) = (open_gate(), signed_in("admin"))
    clerk.send(Server.days_away.add(asha, march(2), march(20), ""))
    officer.send(Server.leaving.take_off(asha))
    for day in 2..=5 { _ = book(clerk, morning(day), times: 3) }
    officer.send(Server.leaving.put_back(asha))
    expect missed_rounds(clerk, asha) == [2, 3, 4] and next_round(clerk, asha) == 5
    for number in 4..=6 { clerk.send(Server.canceling.cancel(number)) }
    expect next_round(clerk, asha) == 2
  })
}

test "a sign-in that was replaced can't be given back to its guide" {
  play(() => {
    clerk = open_gate()
    _ = as_guide(clerk, asha)
    clerk.send(Server.people.invite_guide(asha, "mistake@example.com"))
    expect clerk.send(Server.people.invite_guide(asha, "asha@example.com")) fails e
      and e.message == "That name or email address already has an account."
  })
}
