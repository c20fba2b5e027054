// What happens today in each case that NOTES.md asks the owner about. These aren't rules, so change
// or remove a test when its question is answered.
import server/scenarios
import ./drive { Need }
import ./gate { asha, bhola, book, champa, dinesh, march, missed_rounds, morning, open_gate }
import ./main { play }
import ./days_away

with scenarios

test "a drive by name stops counting as one that a guide was away for if its day is taken back" {
  play(() => {
    clerk = open_gate()
    clerk.send(Server.days_away.add(asha, march(1), march(15), ""))
    takes_back = each(false, true)
    for day in 1..=15 {
      _ = book(clerk, Need { ..morning(day), asked_for: [dinesh, bhola, champa][day % 3] })
      if takes_back {
        clerk.send(Server.days_away.take_back(asha, march(day), march(day)))
      }
    }

    expect missed_rounds(clerk, asha) == if takes_back { [] } else { [2, 3, 4, 5] }
  })
}
