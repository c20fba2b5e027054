import tasks
import test_tabs { css }
import server/scenarios { wait }
import ./helpers/gate { afternoon, as_guide, asha, bhola, book, champa, march, morning, open_gate }
import ./helpers/users { invited, signed_in }
import ./main { play }
import ./days_away

with scenarios

test "a guide whose drive is canceled is next again" with test_tabs {
  play(() => {
    clerk = open_gate()
    _ = book(clerk, afternoon(1), times: 3)
    tab = clerk.open_tab("/drives")
    tab.click("Change Bhola's afternoon drive")
    tab.click("Cancel the drive")
    tab.click("Yes, cancel it")
    expect tab.texts(css(".drive.ended .guide-name")) == ["2 Bhola"] and tab.is_visible("Canceled")
    expect tab.texts(css(".shift-afternoon .tally")) == ["2 drives · 2 guides free"]
    expect not tab.is_visible("Change Bhola's afternoon drive")
    expect book(clerk, afternoon(1), times: 2) == "Bhola Dinesh"
  })
}

test "canceling a drive that was taken by name doesn't put its guide any further ahead" {
  play(() => {
    clerk = open_gate()
    _ = book(clerk, Need { ..morning(2), asked_for: champa })
    clerk.send(Server.canceling.cancel(1))
    expect book(clerk, morning(2), times: 4) == "Asha Bhola Champa Dinesh"
  })
}

test "two canceled drives give back two turns, even after the line has moved on" {
  play(() => {
    clerk = open_gate()
    for day in 2..=4 { _ = book(clerk, morning(day), times: 4) }
    for number in [2, 6] { clerk.send(Server.canceling.cancel(number)) }
    expect [5, 6, 7, 8].map(day => book(clerk, morning(day))) == ["Bhola", "Bhola", "Asha", "Bhola"]
  })
}

test "a guide who can't come hands on the drive, sits out that shift and keeps their place"
    with test_tabs {
  play(() => {
    clerk = open_gate()
    _ = book(clerk, Need { ..afternoon(1), asked_for: asha })
    tab = clerk.open_tab("/drives")
    tab.click("Change Asha's afternoon drive")
    tab.click("Asha can't come")
    tab.click("Hand it on")
    expect tab.is_visible("Bhola, No. 2, takes Mehta on the afternoon of 1 March.")
    expect tab.is_visible("Couldn't come")
    expect book(clerk, afternoon(1)) == "Champa" and book(clerk, morning(2)) == "Asha"
  })
}

test "a guide who has handed on a drive can't be asked for in that shift, but can in the other" {
  play(() => {
    clerk = open_gate()
    expect book(clerk, morning(1)) == "Asha"
    expect clerk.send(Server.canceling.hand_on(1)).name == "Bhola"
    expect book(clerk, Need { ..morning(1), asked_for: asha }) fails e
      and e.message == "Asha can't come that morning."
    expect book(clerk, Need { ..afternoon(1), asked_for: asha }) == "Asha"
  })
}

test "the clerk is asked first, and only the drive that they chose is changed" with test_tabs {
  play(() => {
    clerk = open_gate()
    for (guide, party) in [(bhola, "Rao"), (asha, "Weber")] {
      _ = clerk.send(Server.booking.enter(Need { ..afternoon(1), asked_for: guide }, party))
    }

    (item, question, accept, told) = each(
      (
        "Cancel the drive",
        "Cancel the drive for Rao?",
        "Yes, cancel it",
        "Bhola has their turn back.",
      ),
      (
        "Bhola can't come",
        "Give Rao to the next guide?",
        "Hand it on",
        "Champa, No. 3, takes Rao on the afternoon of 1 March.",
      ),
    )
    tab = clerk.open_tab("/drives")
    for answer in ["Keep it", accept] {
      expect tab.count(css(".drive.ended")) == 0
      tab.click("Change Bhola's afternoon drive")
      tab.click(item)
      expect tab.is_visible(question)
      tab.click(answer)
    }

    expect tab.texts(css(".drive.ended .guide-name")) == ["2 Bhola"] and tab.is_visible(told)
  })
}

test "a drive stays with its guide if nobody else can take it" {
  play(() => {
    clerk = open_gate()
    _ = book(clerk, Need { ..morning(2), language: :french })
    expect clerk.send(Server.canceling.hand_on(1)) fails e
      and e.message == "No guide who speaks French is free that morning."
    expect book(clerk, morning(3), times: 4) == "Asha Bhola Dinesh Champa"
  })
}

// Each value of `_order` gets another order of the calls, on top of those that `simulate` tries.
test "of two clerks who change one drive at once, the second is told" (_order: u64) {
  set_time_limit(120s)
  play(() => {
    clerks = [open_gate(), invited("Suresh", :clerk).0]
    _ = book(clerks[0], morning(2))
    simulate(only: [], () => {
      told = tasks.map_index(2, i => (clerks[i].send(Server.canceling.hand_on(1)).name) catch e {
        e.message
      })

      expect told.sorted() == ["Bhola", "That drive has already been handed on."]
    })

    clerks[0].send(Server.canceling.cancel(2))
    expect clerks[1].send(Server.canceling.cancel(2)) fails e
      and e.message == "That drive has already been canceled."
  })
}

test "a guide can't change a drive, and once its day has passed only an officer can"
    with test_tabs {
  play(() => {
    clerk = open_gate()
    _ = book(clerk, afternoon(1))
    (guide, menu) = (as_guide(clerk, asha), "Change Asha's afternoon drive")
    expect not guide.open_tab("/drives").is_visible(menu)
    expect guide.send(Server.canceling.cancel(1)) fails e and e.kind is :forbidden
    expect guide.send(Server.canceling.hand_on(1)) fails e and e.kind is :forbidden

    wait(10h)
    expect not clerk.open_tab("/drives?day=2027-03-01").is_visible(menu)
    expect clerk.send(Server.canceling.cancel(1)) fails e and e.message.contains("only an officer")
    officer = signed_in("admin")
    tab = officer.open_tab("/drives?day=2027-03-01")
    tab.click(menu)
    expect tab.is_visible("Cancel the drive") and not tab.is_visible("Asha can't come")
    expect officer.send(Server.canceling.hand_on(1)) fails e and e.message == "That day has passed."
    officer.send(Server.canceling.cancel(1))
  })
}

test "a guide can't be marked away on a day when they have a drive" {
  play(() => {
    clerk = open_gate()
    _ = book(clerk, each(morning(3), afternoon(3)))
    going_away = Server.days_away.add(asha, march(2), march(4), "")
    expect clerk.send(going_away) fails e
      and e.message == "Asha has a drive on 3 March. A clerk has to hand it on first."
    clerk.send(Server.canceling.cancel(1))
    clerk.send(going_away)
  })
}

test "a clerk can cancel the morning's drive that night, and its guide is next again" {
  play(() => {
    clerk = open_gate()
    expect book(clerk, morning(1)) == "Asha"
    wait(9h)
    clerk.send(Server.canceling.cancel(1))
    expect book(clerk, morning(2)) == "Asha"
  })
}
