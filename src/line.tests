import test_tabs { BrowserTab, css }
import server/scenarios { becomes_true, wait }
import ./helpers/gate {
  afternoon, as_guide, asha, bhola, book, book_daily, dinesh, march, morning, open_gate,
}
import ./helpers/users { signed_in }
import ./main { play }
import ./days_away
import ./canceling
import ./guides
import ./leaving

with scenarios

// Each guide in the line, followed by their badges.
fn rows(tab: BrowserTab) -> List<Text> {
  List.filled_by(tab.count(css(".line li")), i => {
    row = ".line li:nth-child({i + 1})"
    tab.texts(css("{row} .guide-name, {row} .badge")).join(", ")
  })
}

test "the line says who is where, and why" with test_tabs {
  play(() => {
    clerk = open_gate()
    clerk.send(Server.days_away.add(asha, march(1), none, ""))
    for need in [afternoon(1), morning(2)] { _ = book(clerk, Need { ..need, asked_for: dinesh }) }
    expect book(clerk, afternoon(1)) == "Bhola"

    tab = clerk.open_tab("/")
    expect rows(tab) == [
      "1 Asha, Away today, Place kept: away",
      "3 Champa",
      "2 Bhola, Afternoon drive",
      "4 Dinesh, Afternoon drive, Took 2 turns early",
    ]
    expect tab.texts(css(".position")) == ["1st", "2nd", "3rd", "4th"]
    expect tab.texts(css(".line h2"))
      == [1, 2, 3].map(round => "Waiting for their turn in round {round}")
    expect tab.texts(css(".banner h2")) == ["Champa"]
      and tab.texts(css(".stats dd")) == ["4", "1", "2"]
    expect tab.texts(css(".how p")).last()
      == "Away? You keep your place, but can miss a later round if you're away for more than half of its drives."

    own = as_guide(clerk, bhola).open_tab("/")
    expect own.texts(css(".banner > *"))
      == ["You're 3rd in line", "2 guides are ahead of you, with 1 away today."]
    expect own.texts(css(".own .guide-name")) == ["2 Bhola"]
    expect own.texts(css(".coming strong")) == ["Mon 1 Mar, afternoon"]
    expect own.texts(css(".went-ahead p"))
      == ["The visitors asked for Dinesh by name. It used up Dinesh's turn in round 2."]
  })
}

test "a turn stops counting as early once the line has reached it" with test_tabs {
  play(() => {
    clerk = open_gate()
    _ = book(clerk, Need { ..morning(2), asked_for: bhola })
    expect rows(clerk.open_tab("/"))
      == ["1 Asha", "3 Champa", "4 Dinesh", "2 Bhola, Took 1 turn early"]
    _ = book(clerk, morning(2))
    expect rows(clerk.open_tab("/")) == ["3 Champa", "4 Dinesh", "1 Asha", "2 Bhola"]
  })
}

test "a guide's open screen follows the clerk's changes, and the date" with test_tabs {
  play(() => {
    clerk = open_gate()
    guide = as_guide(clerk, asha)
    wait(9h + 29m)
    tab = guide.open_tab("/")
    _ = book(clerk, morning(2))
    _ = book(clerk, Need { ..morning(2), language: :french })
    expect becomes_true(5s, () => tab.is_visible("You're 3rd in line"))
    clerk.send(Server.canceling.cancel(1))
    wait(2m)
    expect tab.is_visible("You're next") and tab.is_visible("Today, Tue 2 Mar")
    expect rows(tab) == [
      "1 Asha, Turn given back",
      "2 Bhola, Place kept: language",
      "4 Dinesh",
      "3 Champa, Morning drive",
    ]
  })
}

test "a guide is told how many are ahead, and how many of those are away" with test_tabs {
  play(() => {
    clerk = open_gate()
    banner = css(".banner > *")
    expect as_guide(clerk, bhola).open_tab("/").texts(banner)
      == ["You're 2nd in line", "1 guide is ahead of you."]

    clerk.send(Server.days_away.add(asha, march(1), none, ""))
    tab = as_guide(clerk, dinesh).open_tab("/")
    expect tab.texts(banner)
      == ["You're 4th in line", "3 guides are ahead of you, with 1 away today."]
    expect not tab.is_visible("Enter a drive")
    _ = book(clerk, Need { ..morning(2), asked_for: dinesh })
    other = as_guide(clerk, asha).open_tab("/")
    other.click("See all")
    expect other.texts(css("h1")) == ["1 Asha"]
  })
}

test "the gate sees who is first, everyone's languages and each of today's drives" with test_tabs {
  play(() => {
    clerk = open_gate()
    _ = book(clerk, morning(1))
    _ = book(clerk, Need { ..afternoon(1), asked_for: asha })
    tab = clerk.open_tab("/")
    expect tab.texts(css(".banner p")) == ["No. 2 is first among those who are here today."]
    expect tab.texts(css(".stats dd")) == ["4", "0", "2"] and tab.is_visible("Enter a drive")
    expect tab.texts(css(".place small"))
      == ["Hindi, English", "Hindi, English, French", "Hindi", "Hindi"]
  })
}

test "a guide who is passed over for having a drive keeps their place" with test_tabs {
  play(() => {
    clerk = open_gate()
    expect book_daily(clerk, [2, 3, 3, 3, 2]) == "Asha Bhola Champa Dinesh Bhola"
    expect rows(clerk.open_tab("/")) == ["1 Asha, Place kept", "3 Champa", "4 Dinesh", "2 Bhola"]
  })
}

test "a kept place is explained for 14 days" with test_tabs {
  play(() => {
    clerk = open_gate()
    _ = book(clerk, morning(1))
    _ = book(clerk, afternoon(1), times: 3)
    expect book(clerk, morning(1)) == "Bhola"
    wait(24h * 14)
    expect rows(signed_in("admin").open_tab("/"))[0] == "1 Asha, Place kept"
    wait(24h)
    expect rows(signed_in("admin").open_tab("/"))[0] == "1 Asha"
  })
}

test "a place that has since been driven isn't shown as kept" with test_tabs {
  play(() => {
    clerk = open_gate()
    expect book(clerk, Need { ..morning(30), language: :english }) == "Bhola"
    expect book(clerk, morning(1)) == "Asha"
    wait(24h * 15)
    expect rows(signed_in("admin").open_tab("/")) == ["3 Champa", "4 Dinesh", "1 Asha", "2 Bhola"]
  })
}

test "a pass isn't shown again once the drive that followed it is old" with test_tabs {
  play(() => {
    clerk = open_gate()
    for need in [morning(30), afternoon(30)] {
      expect book(clerk, Need { ..need, language: :french }) == "Champa"
    }

    expect book(clerk, morning(1), times: 3) == "Asha Bhola Dinesh"
    wait(24h * each(14, 15))
    expect rows(signed_in("admin").open_tab("/"))
      == ["1 Asha", "2 Bhola", "4 Dinesh", "3 Champa, Took 1 turn early"]
  })
}

test "a pass is shown for as long as no drive that followed it stands" with test_tabs {
  play(() => {
    clerk = open_gate()
    expect book(clerk, Need { ..morning(30), language: :french }) == "Champa"
    if each(false, true) {
      expect book(clerk, morning(1)) == "Asha"
      clerk.send(Server.canceling.cancel(2))
    }

    wait(24h * 15)
    expect rows(signed_in("admin").open_tab("/"))
      == ["1 Asha, Place kept: language", "2 Bhola, Place kept: language", "4 Dinesh", "3 Champa"]
  })
}

test "a place that was lost by leaving the line isn't shown as kept" with test_tabs {
  play(() => {
    (clerk, officer) = (open_gate(), signed_in("admin"))
    clerk.send(Server.days_away.add(asha, march(2), none, ""))
    expect book(clerk, morning(2), times: 3) == "Bhola Champa Dinesh"
    for call in [Server.leaving.take_off(asha), Server.leaving.put_back(asha)] {
      officer.send(call)
    }

    expect rows(clerk.open_tab("/")) == ["1 Asha", "2 Bhola", "3 Champa", "4 Dinesh"]
  })
}

test "a guide who was first in line didn't take that turn early" with test_tabs {
  play(() => {
    (clerk, officer) = (open_gate(), signed_in("admin"))
    officer.send(Server.leaving.take_off(asha))
    expect book(clerk, morning(2)) == "Bhola"
    officer.send(Server.leaving.put_back(asha))
    expect rows(clerk.open_tab("/")) == ["1 Asha", "3 Champa", "4 Dinesh", "2 Bhola"]
  })
}

test "a new register says that the line is empty" with test_tabs {
  play(() => {
    expect signed_in("admin").open_tab("/").has_text(css(".line"), "Nobody is in the line yet.")
  })
}

test "everyone is shown as early while a guide uses the second of two kept turns" {
  play(() => {
    clerk = open_gate()
    clerk.send(Server.guides.set_speaks(dinesh, :english, true))
    for day in 2..=3 {
      _ = book(clerk, Need { ..morning(day), language: :english }, times: 3)
    }

    expect book(clerk, morning(4)) == "Asha"
    expect clerk.send(Server.line.current()).waiting.map(it => it.turns_taken_early) == [0, 1, 1, 1]
  })
}
