import test_tabs { css }
import server/scenarios { TestClient, wait }
import ./drive { Need }
import ./helpers/gate {
  afternoon, as_guide, asha, bhola, book, book_daily, champa, dinesh, esha, march, missed_rounds,
  morning, open_gate,
}
import ./helpers/users { signed_in }
import ./main { play }
import ./days_away
import ./guides
import ./canceling
import ./leaving
import ./register

with scenarios

test "a guide who is back from days away goes first, but hasn't saved up turns" {
  play(() => {
    clerk = open_gate()
    clerk.send(Server.days_away.add(asha, march(2), march(4), ""))
    for day in 2..=4 {
      expect book(clerk, morning(day), times: 3) == "Bhola Champa Dinesh"
    }

    expect [5, 6, 7].map(day => book(clerk, morning(day))) == ["Asha", "Asha", "Bhola"]
  })
}

test "a guide who is skipped for a language loses no turn, even if they're then away" {
  play(() => {
    clerk = open_gate()
    clerk.send(Server.guides.set_speaks(4, :english, true))
    for day in 2..=4 {
      _ = book(clerk, Need { ..morning(day), language: :english }, times: 3)
    }

    clerk.send(Server.days_away.add(asha, march(5), none, ""))
    expect book(clerk, morning(5)) == "Bhola"
    expect [6, 7, 8, 9, 10].map(day => book(clerk, morning(day))).join(" ")
      == "Asha Asha Asha Asha Champa"
  })
}

test "one guide who runs ahead by name costs an absent guide nothing" {
  play(() => {
    clerk = open_gate()
    clerk.send(Server.days_away.add(asha, march(2), none, ""))
    for need in [morning(2), afternoon(2)] { _ = book(clerk, Need { ..need, asked_for: champa }) }
    for day in 3..=4 {
      expect book(clerk, morning(day), times: 3) == "Asha Bhola Dinesh"
    }
  })
}

test "a day that's rained off costs an absent guide nothing" {
  play(() => {
    clerk = open_gate()
    clerk.send(Server.days_away.add(asha, march(2), none, ""))
    for need in [morning(2), afternoon(2)] { _ = book(clerk, need, times: 3) }
    for number in 1..=6 { clerk.send(Server.canceling.cancel(number)) }
    for day in 3..=4 {
      expect book(clerk, morning(day), times: 4) == "Asha Bhola Champa Dinesh"
    }
  })
}

test "a new guide joins the end of the round that hasn't gone by" {
  play(() => {
    clerk = open_gate()
    _ = book(clerk, morning(2), times: 4)
    _ = book(clerk, afternoon(2), times: 2)
    _ = clerk.send(Server.guides.add("Esha", []))
    expect book(clerk, morning(3), times: 5) == "Champa Dinesh Esha Asha Bhola"
  })
}

// Adds Esha, and has everyone but Asha speak English.
fn open_gate_of_five() -> TestClient {
  clerk = open_gate()
  clerk.send(Server.guides.set_speaks(dinesh, :english, true))
  _ = clerk.send(Server.guides.add("Esha", [:hindi, :english]))
  clerk
}

fn in_english(day: Int) -> Need { Need { ..morning(day), language: :english } }

// What the register shows for Asha in round 2.
fn ashas_second_turn(clerk: TestClient) -> Text {
  clerk.open_tab("/register").texts(css("tbody tr:nth-child({asha}) .turn"))[1]
}

test "an early booking for a guide's one day off doesn't cost them the round" with test_tabs {
  play(() => {
    clerk = open_gate_of_five()
    clerk.send(Server.days_away.add(asha, march(20), none, ""))
    expect book(clerk, in_english(2), times: 4) == "Bhola Champa Dinesh Esha"
    expect book(clerk, in_english(3), times: 2) == "Bhola Champa"
    expect book(clerk, morning(20)) == "Dinesh"
    expect ashas_second_turn(clerk) == "To come"
    expect book_daily(clerk, [4, 5, 6, 7]) == "Asha Asha Esha Asha"
  })
}

test "a day off at the end of a round that has gone by doesn't cost the round" {
  play(() => {
    clerk = open_gate_of_five()
    clerk.send(Server.days_away.add(asha, march(4), none, ""))
    _ = book(clerk, in_english(2), times: 4)
    _ = book(clerk, in_english(3), times: 3)
    expect book(clerk, morning(4)) == "Esha"
    expect book_daily(clerk, [11, 12, 13, 14]) == "Asha Asha Asha Bhola"
  })
}

test "a guide who is away for exactly half of a round's drives keeps their turn in it" {
  play(() => {
    clerk = open_gate_of_five()
    _ = clerk.send(Server.guides.add("Farid", [:english]))
    _ = clerk.send(Server.guides.add("Gita", [:english]))
    clerk.send(Server.days_away.add(asha, march(4), none, ""))
    _ = book(clerk, in_english(2), times: 6)
    expect book(clerk, in_english(3), times: 2) == "Bhola Champa"
    expect book(clerk, morning(4), times: 2) == "Dinesh Esha"
    expect book_daily(clerk, [5, 6, 7]) == "Asha Asha Farid"
  })
}

// Asha is away from the 2nd to the 10th. The others drive round 1, and two of them round 2.
fn start_without_asha() -> TestClient {
  clerk = open_gate_of_five()
  clerk.send(Server.days_away.add(asha, march(2), march(10), ""))
  expect book(clerk, morning(2), times: 4) == "Bhola Champa Dinesh Esha"
  expect book(clerk, morning(3), times: 2) == "Bhola Champa"
  clerk
}

test "an absent guide misses a round whether or not someone else takes a day off" with test_tabs {
  play(() => {
    clerk = start_without_asha()
    if each(true, false) { clerk.send(Server.days_away.add(esha, march(4), none, "")) }
    expect book(clerk, morning(4)) == "Dinesh"
    expect ashas_second_turn(clerk) == "Away"
    expect book(clerk, morning(5)) == "Esha"
    expect book_daily(clerk, [11, 12, 13, 14]) == "Asha Asha Bhola Champa"
  })
}

test "a round that goes by because someone leaves is missed at its next drive" with test_tabs {
  play(() => {
    clerk = open_gate_of_five()
    clerk.send(Server.days_away.add(asha, march(2), march(10), ""))
    expect book(clerk, morning(2), times: 3) == "Bhola Champa Dinesh"
    for guide in [bhola, champa] { _ = book(clerk, Need { ..morning(3), asked_for: guide }) }
    signed_in("admin").send(Server.leaving.take_off(esha))
    expect ashas_second_turn(clerk) == "To come"
    expect book(clerk, morning(4)) == "Dinesh"
    expect book_daily(clerk, [11, 12, 13, 14]) == "Asha Asha Bhola Champa"
  })
}

test "a missed turn comes back once cancellations tip its round back" with test_tabs {
  play(() => {
    clerk = start_without_asha()
    clerk.send(Server.days_away.add(esha, march(4), none, ""))
    expect book(clerk, morning(4)) == "Dinesh"
    clerk.send(Server.canceling.cancel(5))
    expect ashas_second_turn(clerk) == "Away"
    clerk.send(Server.canceling.cancel(6))
    expect ashas_second_turn(clerk) == "To come"
  })
}

test "one turn that comes back can tip the round back for another guide" {
  play(() => {
    clerk = open_gate_of_five()
    for (guide, first, last) in [(asha, 2, 4), (bhola, 2, 2), (bhola, 4, 5), (esha, 4, 4)] {
      clerk.send(Server.days_away.add(guide, march(first), march(last), ""))
    }

    expect book(clerk, morning(2), times: 3) == "Champa Dinesh Esha"
    for (guide, day) in [(champa, 3), (dinesh, 4), (esha, 5)] {
      _ = book(clerk, Need { ..morning(day), asked_for: guide })
    }

    // Asha missed round 2 on the 4th, and Bhola on the 5th. Without Champa's drive, Asha has her
    // turn again, and then only two of the four who are there on the 5th have had theirs.
    expect who_missed_round_two(clerk) == ["Asha", "Bhola"]
    clerk.send(Server.canceling.cancel(4))
    expect who_missed_round_two(clerk) == []
  })
}

fn who_missed_round_two(clerk: TestClient) -> List<Text> {
  clerk.send(Server.register.page(2)).entries
    .filter(it => it.turns[0] is :missed)
    .map(it => it.name)
}

test "a drive that's handed on can make an absent guide miss its round" with test_tabs {
  play(() => {
    clerk = start_without_asha()
    clerk.send(Server.days_away.add(esha, march(3), none, ""))
    expect ashas_second_turn(clerk) == "To come"
    expect clerk.send(Server.canceling.hand_on(6)).name == "Dinesh"
    expect ashas_second_turn(clerk) == "Away"
  })
}

test "taking back days away doesn't return a missed turn" with test_tabs {
  play(() => {
    clerk = start_without_asha()
    expect book(clerk, morning(4)) == "Dinesh"
    clerk.send(Server.days_away.take_back(asha, march(2), march(10)))
    expect ashas_second_turn(clerk) == "Away"
    expect book_daily(clerk, [5, 6, 7]) == "Asha Esha Asha"
  })
}

test "taking back days away doesn't stop a cancellation from returning the turn" with test_tabs {
  play(() => {
    clerk = start_without_asha()
    expect book(clerk, morning(4)) == "Dinesh"
    if each(false, true) {
      clerk.send(Server.days_away.take_back(asha, march(2), march(10)))
    }

    clerk.send(Server.canceling.cancel(5))
    expect ashas_second_turn(clerk) == "To come"
  })
}

test "taking back days away doesn't help a cancellation to return the turn" with test_tabs {
  play(() => {
    clerk = start_without_asha()
    clerk.send(Server.days_away.add(esha, march(4), none, ""))
    expect book(clerk, morning(4)) == "Dinesh"
    clerk.send(Server.days_away.take_back(asha, march(2), march(10)))
    clerk.send(Server.canceling.cancel(5))
    expect ashas_second_turn(clerk) == "Away"
  })
}

test "nobody has missed a round whose drives were all canceled" {
  play(() => {
    clerk = open_gate()
    absent = [asha, bhola, champa]
    for guide in absent { clerk.send(Server.days_away.add(guide, march(20), none, "")) }
    for need in [morning(20), afternoon(20)] { expect book(clerk, need) == "Dinesh" }
    expect who_missed_round_two(clerk) == ["Asha", "Bhola", "Champa"]

    // Either way, most of those who are there on the 20th no longer have a turn in round 2.
    if each(true, false) {
      for guide in absent {
        clerk.send(Server.days_away.take_back(guide, march(20), march(20)))
      }
    } else {
      for name in ["Esha", "Farid"] { _ = clerk.send(Server.guides.add(name, [])) }
    }

    clerk.send(Server.canceling.cancel(2))
    expect who_missed_round_two(clerk) == []
  })
}

test "handing on keeps a turn missed that canceling and entering again would return" {
  play(() => {
    clerk = open_gate()
    _ = clerk.send(Server.guides.add("Esha", [:english]))
    clerk.send(Server.days_away.add(asha, march(2), march(10), ""))
    _ = book(clerk, morning(2), times: 4)
    expect book(clerk, Need { ..morning(3), language: :english }, times: 2) == "Bhola Champa"
    _ = book(clerk, Need { ..morning(4), asked_for: esha })
    if each(true, false) {
      expect clerk.send(Server.canceling.hand_on(6)).name == "Esha"
      expect missed_rounds(clerk, asha) == [2]
    } else {
      clerk.send(Server.canceling.cancel(6))
      _ = book(clerk, Need { ..morning(3), asked_for: esha })
      expect missed_rounds(clerk, asha) == []
    }
  })
}

test "a guide who takes back each day away in its evening saves up no turns" {
  play(() => {
    clerk = open_gate()
    guide = as_guide(clerk, asha)
    guide.send(Server.days_away.add(asha, march(1), march(15), ""))
    takes_back = each(false, true)
    for day in 1..=15 {
      _ = book(clerk, morning(day))
      if takes_back {
        guide.send(Server.days_away.take_back(asha, march(day), march(day)))
      }

      wait(24h)
    }

    expect missed_rounds(clerk, asha) == [2, 3, 4, 5]
    expect book_daily(clerk, [16, 17, 18, 19, 20, 21]) == "Asha Asha Bhola Champa Dinesh Asha"
  })
}

test "a guide who comes back early is given drives on those days, and misses nothing" {
  play(() => {
    clerk = open_gate()
    clerk.send(Server.days_away.add(asha, march(2), march(10), ""))
    expect book(clerk, morning(2), times: 3) == "Bhola Champa Dinesh"
    clerk.send(Server.days_away.take_back(asha, march(2), march(10)))
    expect book_daily(clerk, [3, 4, 5, 6, 7]) == "Asha Asha Bhola Champa Dinesh"
    expect missed_rounds(clerk, asha) == []
  })
}

test "a drive by name stops counting as one that a guide was away for if its day is taken back" {
  play(() => {
    clerk = open_gate()
    clerk.send(Server.days_away.add(asha, march(1), march(15), ""))
    takes_back = each(false, true)
    for day in 1..=15 {
      _ = book(clerk, Need { ..morning(day), asked_for: [dinesh, bhola, champa][day % 3] })
      if takes_back {
        clerk.send(Server.days_away.take_back(asha, march(day), march(day)))
      }
    }

    expect missed_rounds(clerk, asha) == if takes_back { [] } else { [2, 3, 4, 5] }
  })
}
