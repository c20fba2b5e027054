import server/scenarios
import ./drive { Need }
import ./gate { afternoon, asha, book, champa, march, morning, open_gate }
import ./main { play }
import ./days_away
import ./guides
import ./canceling

with scenarios

test "a guide who is back from days away goes first, but hasn't saved up turns" {
  play(() => {
    clerk = open_gate()
    clerk.send(Server.days_away.add(asha, march(2), march(4), ""))
    for day in 2..=4 {
      expect book(clerk, morning(day), times: 3) == "Bhola Champa Dinesh"
    }

    expect [5, 6, 7].map(day => book(clerk, morning(day))) == ["Asha", "Asha", "Bhola"]
  })
}

test "a guide who is skipped for a language loses no turn, even if they're then away" {
  play(() => {
    clerk = open_gate()
    clerk.send(Server.guides.set_speaks(4, :english, true))
    for day in 2..=4 {
      _ = book(clerk, Need { ..morning(day), language: :english }, times: 3)
    }

    clerk.send(Server.days_away.add(asha, march(5), none, ""))
    expect book(clerk, morning(5)) == "Bhola"
    expect [6, 7, 8, 9, 10].map(day => book(clerk, morning(day))).join(" ")
      == "Asha Asha Asha Asha Champa"
  })
}

test "one guide who runs ahead by name costs an absent guide nothing" {
  play(() => {
    clerk = open_gate()
    clerk.send(Server.days_away.add(asha, march(2), none, ""))
    for need in [morning(2), afternoon(2)] { _ = book(clerk, Need { ..need, asked_for: champa }) }
    for day in 3..=4 {
      expect book(clerk, morning(day), times: 3) == "Asha Bhola Dinesh"
    }
  })
}

test "a day that's rained off costs an absent guide nothing" {
  play(() => {
    clerk = open_gate()
    clerk.send(Server.days_away.add(asha, march(2), none, ""))
    for need in [morning(2), afternoon(2)] { _ = book(clerk, need, times: 3) }
    for number in 1..=6 { clerk.send(Server.canceling.cancel(number)) }
    for day in 3..=4 {
      expect book(clerk, morning(day), times: 4) == "Asha Bhola Champa Dinesh"
    }
  })
}

test "a new guide joins the end of the round that hasn't gone by" {
  play(() => {
    clerk = open_gate()
    _ = book(clerk, morning(2), times: 4)
    _ = book(clerk, afternoon(2), times: 2)
    _ = clerk.send(Server.guides.add("Esha", []))
    expect book(clerk, morning(3), times: 5) == "Champa Dinesh Esha Asha Bhola"
  })
}
