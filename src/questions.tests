// What happens today in each case that NOTES.md asks the owner about. These aren't rules, so change
// or remove a test when its question is answered.
import server/scenarios { TestClient, wait }
import ./gate {
  as_guide, asha, bhola, book, champa, dinesh, esha, march, missed_rounds, morning, next_round,
  open_gate,
}
import ./main { play }
import ./people

with scenarios

test "a sign-in that was replaced can't be given back to its guide" {
  play(() => {
    clerk = open_gate()
    _ = as_guide(clerk, asha)
    clerk.send(Server.people.invite_guide(asha, "mistake@example.com"))
    expect clerk.send(Server.people.invite_guide(asha, "asha@example.com")) fails e
      and e.message == "That name or email address already has an account."
  })
}
