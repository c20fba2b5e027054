import test_tabs { BrowserTab, css }
import server/scenarios { becomes_true, wait }
import ./helpers/gate { afternoon, as_guide, asha, bhola, book, dinesh, march, morning, open_gate }
import ./helpers/users { invited, signed_in }
import ./main { play }
import ./canceling
import ./days_away
import ./guides
import ./leaving

with scenarios

fn enter(tab: BrowserTab, party: Str) {
  tab.type("Visitors or permit", party)
  tab.click("Enter drive")
}

test "a clerk sees whom a drive will go to, and enters it" with test_tabs {
  play(() => {
    tab = open_gate().open_tab("/drives")
    expect tab.is_visible("Today, Mon 1 Mar")
    tab.click("The next day")
    expect tab.is_visible("Tomorrow, Tue 2 Mar")
    expect tab.texts(css(".preview p")) == ["Goes to 1 Asha"]
    tab.type("Language", "French")
    expect tab.texts(css(".preview p")) == ["Goes to 3 Champa"]
    tab.click("2 guides ahead keep their place")
    expect tab.texts(css(".preview li")) == ["No French: Asha, Bhola"]
    enter(tab, "Dubois")
    expect tab.is_visible("Champa, No. 3, takes Dubois on the morning of 2 March.")

    // The shift stays for the next drive, but the wishes don't.
    tab.click(css("button", text: "Afternoon"))
    tab.type("Guide asked for", "Dinesh (4)")
    enter(tab, "Rao")
    enter(tab, "Mehta")
    expect tab.texts(css(".shift-morning .guide-name")) == ["3 Champa"]
    expect tab.texts(css(".shift-afternoon .guide-name")) == ["4 Dinesh", "1 Asha"]
    expect tab.texts(css(".drive .badge")) == ["French", "By name"]
    expect tab.texts(css(".drive summary"))
      == ["Dubois · Went ahead of 2", "Rao · Went ahead of 2", "Mehta · First in line"]
    expect tab.texts(css(".tally")) == ["1 drive · 3 guides free", "2 drives · 2 guides free"]
  })
}

test "a guide reads why a drive went past each person, and has no form" with test_tabs {
  play(() => {
    clerk = open_gate()
    clerk.send(Server.days_away.add(asha, march(2), none, ""))
    _ = book(clerk, Need { ..afternoon(3), language: :french })
    _ = book(clerk, morning(2))
    _ = book(clerk, Need { ..morning(2), language: :french })
    tab = as_guide(clerk, dinesh).open_tab("/drives?day=2027-03-02")
    tab.click("Mehta · Went ahead of 3")
    expect tab.texts(css("details[open] li"))
      == ["Away that day: Asha", "Already on a drive: Bhola", "No French: Dinesh"]
    expect tab.is_visible("Entered by Meena on 1 Mar at 14:30, as Champa's turn in round 2.")
    expect tab.texts(css(".tally")) == ["2 drives · 1 guide free", "0 drives · 3 guides free"]
    expect not tab.is_visible("Enter drive")
  })
}

test "a clerk is warned when nobody can go, and what they typed stays" with test_tabs {
  play(() => {
    tab = open_gate().open_tab("/drives")
    tab.type("Language", "German")
    expect tab.texts(css(".preview p")) == ["No guide who speaks German is free that morning."]
    enter(tab, "Weber")
    expect tab.count(css(".drive")) == 0 and tab.value("Visitors or permit") == "Weber"
  })
}

test "a clerk whom another overtakes is told who really got the drive" with test_tabs {
  play(() => {
    slow = open_gate().open_tab("/drives")
    quick = invited("Suresh", :clerk).0.open_tab("/drives")
    slow.set_network(:late_request(2s))
    enter(slow, "Rao")
    enter(quick, "Mehta")
    expect quick.is_visible("Asha, No. 1, takes Mehta on the morning of 1 March.")
    expect becomes_true(
      10s,
      () => slow.is_visible("Bhola, No. 2, takes Rao on the morning of 1 March."),
    )
    expect becomes_true(5s, () => quick.texts(css(".drive .guide-name")) == ["1 Asha", "2 Bhola"])
  })
}

test "a drive is entered once, whatever the network does" with test_tabs {
  play(() => {
    tab = open_gate().open_tab("/drives")
    tab.set_network(each(:lost_request(1), :lost_reply(1), :repeat(5s)))
    enter(tab, "Rao")
    wait(45s)
    expect tab.texts(css(".drive .guide-name")) == ["1 Asha"]
  })
}

test "the preview follows the shift and the guide asked for, and the form is then cleared"
    with test_tabs {
  play(() => {
    clerk = open_gate()
    _ = book(clerk, Need { ..afternoon(2), asked_for: bhola })
    tab = clerk.open_tab("/drives?day=2027-03-02")
    expect tab.texts(css(".booking h2")) == ["New drive on Tue 2 Mar"]
    tab.type("Guide asked for", "Champa (3)")
    expect tab.texts(css(".preview p")) == ["Goes to 3 Champa"]
    tab.click("1 guide ahead keeps their place")
    expect tab.texts(css(".preview li")) == ["Not asked for: Asha"]

    tab.type("Guide asked for", "Bhola (2)")
    tab.click(css("button", text: "Afternoon"))
    expect tab.texts(css(`.segmented [aria-pressed="true"]`)) == ["Afternoon"]
    expect tab.texts(css(".preview p")) == ["Bhola already has a drive that afternoon."]
    tab.click(css("button", text: "Morning"))
    enter(tab, "Rao")
    expect tab.is_visible("Bhola, No. 2, takes Rao on the morning of 2 March.")
    expect tab.value("Visitors or permit") == ""
  })
}

test "visitors can ask for anyone who is in the line, listed by name" with test_tabs {
  play(() => {
    clerk = open_gate()
    _ = clerk.send(Server.guides.add("Anil", []))
    signed_in("admin").send(Server.leaving.take_off(bhola))
    options = clerk.open_tab("/drives").texts(css(".booking label:nth-of-type(2) option"))
    expect options == ["Whoever is next", "Anil (5)", "Asha (1)", "Champa (3)", "Dinesh (4)"]
  })
}

test "each way of choosing a day goes to that day, and a past one has no form" with test_tabs {
  play(() => {
    _ = open_gate()
    tab = signed_in("admin").open_tab("/drives")
    heading = css("main > header p")
    tab.click("The day before")
    expect tab.texts(heading) == ["Yesterday, Sun 28 Feb"] and not tab.is_visible("Enter drive")
    tab.type("Day", "2027-03-09")
    expect tab.texts(heading) == ["Tue 9 Mar"] and tab.is_visible("Enter drive")
    tab.type("Day", "2028-03-09")
    expect tab.texts(heading) == ["Thu 9 Mar 2028"]
    tab.click("Today")
    expect tab.texts(heading) == ["Today, Mon 1 Mar"]
  })
}

test "a drive that has ended says how, who ended it and when, by India's clock" with test_tabs {
  play(() => {
    (clerk, other) = (open_gate(), invited("Suresh", :clerk).0)
    expect book(clerk, morning(3)) == "Asha" and book(clerk, afternoon(3)) == "Bhola"
    wait(9h + 35m)
    _ = other.send(Server.canceling.hand_on(1))
    other.send(Server.canceling.cancel(2))

    tab = clerk.open_tab("/drives?day=2027-03-03")
    expect tab.texts(css(".drive.ended .guide-name")) == ["1 Asha", "2 Bhola"]
    expect tab.texts(css(".tally")) == ["1 drive · 2 guides free", "0 drives · 4 guides free"]
    expect not tab.is_visible("No drives have been entered.")
    expect not tab.is_visible("Change Asha's morning drive")
    for row in [".shift-morning .ended", ".shift-morning .drive:not(.ended)", ".shift-afternoon"] {
      tab.click(css("{row} summary"))
    }

    expect tab.texts(css(".passed li")) == ["Couldn't come: Asha"]
    expect tab.texts(css(".history")) == [
      "Entered by Meena on 1 Mar at 14:30, as Asha's turn in round 1.",
      "Handed on by Suresh on 2 Mar at 00:05, which gave that turn back.",
      "Entered by Suresh on 2 Mar at 00:05, as Champa's turn in round 1.",
      "Entered by Meena on 1 Mar at 14:30, as Bhola's turn in round 1.",
      "Canceled by Suresh on 2 Mar at 00:05, which gave that turn back.",
    ]
  })
}

test "the visitors take up to 80 characters, in any script" with test_tabs {
  play(() => {
    (tab, letter) = (open_gate().open_tab("/drives"), each("a", "क"))
    enter(tab, letter.repeat(81))
    expect tab.is_visible("Enter a name or a permit number, of up to 80 characters.")
    enter(tab, letter.repeat(80))
    expect tab.is_visible("Asha, No. 1, takes {letter.repeat(80)} on the morning of 1 March.")
  })
}
