import test_tabs { css }
import server/scenarios { wait }
import ./drive { Need }
import ./helpers/gate {
  as_guide, asha, bhola, book, book_daily, dinesh, march, missed_rounds, morning, next_round,
  open_gate,
}
import ./helpers/users { signed_in }
import ./main { play }
import ./turns { Turns }
import ./canceling
import ./days_away

with scenarios

test "a guide who has left gets no drives, and comes back with no turns saved up" with test_tabs {
  play(() => {
    (clerk, tab) = (open_gate(), signed_in("admin").open_tab("/guides/1"))
    tab.click("Manage")
    tab.click("Take off the line")
    tab.click("Take them off")
    expect tab.is_visible("Not in the line")
    for day in 2..=4 {
      expect book(clerk, morning(day), times: 3) == "Bhola Champa Dinesh"
    }

    expect book(clerk, Need { ..morning(5), asked_for: asha }) fails e
      and e.message == "Asha isn't in the line."

    tab.click("Manage")
    tab.click("Put back in the line")
    expect [5, 6].map(day => book(clerk, morning(day))) == ["Asha", "Bhola"]
  })
}

test "only an officer takes a guide off, and not while they have a drive" with test_tabs {
  play(() => {
    (clerk, officer) = (open_gate(), signed_in("admin"))
    tab = clerk.open_tab("/guides/1")
    tab.click("Manage")
    expect not tab.is_visible("Take off the line")
    for call in [Server.leaving.take_off(asha), Server.leaving.put_back(asha)] {
      expect clerk.send(call) fails e and e.message == "Only an officer can do that."
    }

    _ = book(clerk, morning(1))
    expect officer.send(Server.leaving.take_off(asha)) fails e
      and e.message.starts_with("Asha has a drive today or later.")
    expect officer.send(Server.leaving.put_back(asha)) fails e
      and e.message == "Asha is already in the line."
  })
}

test "an officer is asked first, and the screens then show who has left" with test_tabs {
  play(() => {
    (clerk, tab) = (open_gate(), signed_in("admin").open_tab("/guides/2"))
    for answer in ["Cancel", "Take them off"] {
      expect not tab.is_visible("Not in the line")
      tab.click("Manage")
      tab.click("Take off the line")
      tab.click(answer)
    }

    other = clerk.open_tab("/guides")
    expect other.texts(css("tbody .guide-name, tbody .badge"))
      == ["1 Asha", "2 Bhola", "Left", "3 Champa", "4 Dinesh"]
    other.click("2 Bhola")
    other.click("Manage")
    expect other.is_visible("Not in the line") and not other.is_visible("Put back in the line")
    expect as_guide(clerk, bhola).open_tab("/").texts(css(".banner h2"))
      == ["You aren't in the line"]

    tab.click("Manage")
    tab.click("Put back in the line")
    expect book(clerk, morning(2), times: 2) == "Asha Bhola"
  })
}

test "if everyone has left, a newcomer still starts where the rounds had got to" {
  var db = State {}
  db.guides.put(1, Guide {
    name: "Asha",
    languages: [],
    turns: Turns.starting_in(40),
    has_left: true,
  })

  expect rounds.current(db) == 40 and rounds.open_to_joiners(db) == Turns.starting_in(40)
}

test "turns taken early are forgotten if everyone is taken off the line and put back" {
  play(() => {
    (clerk, officer) = (open_gate(), signed_in("admin"))
    for day in 1..=4 { _ = book(clerk, Need { ..morning(day), asked_for: dinesh }) }
    wait(24h * 5)
    for guide in 1..=4 { officer.send(Server.leaving.take_off(guide)) }
    for guide in 1..=4 { officer.send(Server.leaving.put_back(guide)) }
    expect [asha, dinesh].map(it => next_round(clerk, it) else 0) == [5, 5]
  })
}

test "a guide who is off the line misses no round, so a cancellation gives her none" {
  play(() => {
    (clerk, officer) = (open_gate(), signed_in("admin"))
    clerk.send(Server.days_away.add(asha, march(2), march(20), ""))
    officer.send(Server.leaving.take_off(asha))
    for day in 2..=5 { _ = book(clerk, morning(day), times: 3) }
    officer.send(Server.leaving.put_back(asha))
    expect missed_rounds(clerk, asha) == []
    for number in 4..=6 { clerk.send(Server.canceling.cancel(number)) }
    expect book_daily(clerk, [21, 22, 23, 24]) == "Bhola Champa Dinesh Asha"
  })
}
