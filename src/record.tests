import test_tabs { css }
import server/scenarios { wait }
import ./drive { Need }
import ./helpers/gate { afternoon, as_guide, asha, bhola, book, dinesh, march, morning, open_gate }
import ./main { play }
import ./days_away
import ./canceling

with scenarios

test "a guide reads why each drive went ahead of them, and so can the others" with test_tabs {
  play(() => {
    clerk = open_gate()
    clerk.send(Server.days_away.add(asha, march(3), none, ""))
    _ = book(clerk, Need { ..morning(2), asked_for: dinesh })
    _ = book(clerk, Need { ..morning(2), language: :french })
    _ = book(clerk, morning(3))
    expect book(clerk, morning(4)) == "Asha"
    _ = clerk.send(Server.canceling.hand_on(4))
    clerk.send(Server.canceling.cancel(2))

    expect as_guide(clerk, asha).open_tab("/guides/1").texts(css(".went-ahead p")) == [
      "You couldn't come that morning. It used up Bhola's turn in round 2.",
      "You were away that day. It used up Bhola's turn in round 1.",
      "The visitors needed French. The drive was later canceled.",
      "The visitors asked for Dinesh by name. It used up Dinesh's turn in round 1.",
    ]
    other = as_guide(clerk, dinesh).open_tab("/guides/1")
    expect other.is_visible("Asha was away that day. It used up Bhola's turn in round 1.")
    expect other.is_visible("Who went ahead of Asha")
    other.click("My page")
    expect other.is_visible("Nobody has.")
  })
}

test "the older reasons start where the newer ones end" with test_tabs {
  play(() => {
    clerk = open_gate()
    for day in 2..=11 { _ = book(clerk, Need { ..morning(day), asked_for: bhola }) }
    tab = clerk.open_tab("/guides/1")
    expect tab.count(css(".went-ahead li")) == 8
    tab.click("Older")
    expect tab.texts(css(".went-ahead .end")) == ["Wed 3 Mar, morning", "Tue 2 Mar, morning"]
    tab.click("Newest")
    expect tab.count(css(".went-ahead li")) == 8 and not tab.is_visible("Newest")
  })
}

test "a reason names who went ahead and what became of the drive, and leads to its day"
    with test_tabs {
  play(() => {
    clerk = open_gate()
    _ = book(clerk, Need { ..morning(2), asked_for: asha })
    expect book(clerk, afternoon(2), times: 3) == "Bhola Champa Dinesh"
    expect book(clerk, morning(2)) == "Bhola"
    expect clerk.send(Server.canceling.hand_on(5)).name == "Champa"

    tab = clerk.open_tab("/guides/1")
    expect tab.texts(css(".went-ahead .guide-name")) == ["3 Champa", "2 Bhola"]
    expect tab.texts(css(".went-ahead p")) == [
      "Asha already had a drive that morning. It used up Champa's turn in round 2.",
      "Asha already had a drive that morning. The drive was later handed on.",
    ]
    tab.click(css(".went-ahead li:first-child .end"))
    expect tab.is_visible("Tomorrow, Tue 2 Mar")
  })
}

test "a guide's coming drives are in the order that they leave, with any that are off"
    with test_tabs {
  play(() => {
    clerk = open_gate()
    for need in [morning(4), afternoon(2), morning(2), afternoon(1)] {
      _ = book(clerk, Need { ..need, asked_for: bhola })
    }

    _ = book(clerk, morning(3))
    clerk.send(Server.canceling.cancel(2))
    wait(10h)
    tab = clerk.open_tab("/guides/2")
    expect tab.texts(css(".coming strong"))
      == ["Tue 2 Mar, morning", "Tue 2 Mar, afternoon", "Thu 4 Mar, morning"]
    expect tab.texts(css(".coming .ended strong")) == ["Tue 2 Mar, afternoon"]
    expect tab.texts(css(".coming .ended small, .coming .ended .badge"))
      == ["Mehta", "Canceled", "By name"]
  })
}
