// A drive is saved as its clerk chose it, however they move between days and whatever the
// connection does.
import random { Rng }
import test_tabs { BrowserTab, css, role }
import time { Date }
import server/scenarios { TestClient, becomes_true, wait }
import ../share/calendar { Shift, booking_days, days_after }
import ../share/languages { Language }
import ./drive { Need }
import ./helpers/gate { afternoon, champa, dinesh, march, morning, open_gate }
import ./main { play }
import ./booking { Preview }
import ./drives

with scenarios

fn choose_day(tab: BrowserTab, day: Date) {
  tab.type("Day", "{day}")
  tab.press("enter")
}

// Each of a day's drives, as its visitors, what they need and their guide.
fn saved_on(clerk: TestClient, day: Date) -> List<(Text, Need, Text)> {
  shown = clerk.send(Server.drives.sheet(day)).shifts.flat_map(it => copy it.drives)
  shown.map(it => (copy it.party, it.need, copy it.guide.name))
}

test "a drive is for the day that was chosen while the connection was down" with test_tabs {
  play(() => {
    clerk = open_gate()
    tab = clerk.open_tab("/drives")
    tab.set_network(:offline)
    choose_day(tab, march(20))
    tab.type("Visitors or permit", "Mehta")
    tab.click("Enter drive")
    tab.set_network(:ok)
    wait(1m)
    expect saved_on(clerk, march(1)).is_empty()
    expect saved_on(clerk, march(20)) == [("Mehta", morning(20), "Asha")]
  })
}

test "a drive is for the next day, even before that day's drives have come" with test_tabs {
  play(() => {
    clerk = open_gate()
    tab = clerk.open_tab("/drives")
    tab.set_network(:late_reply(3s), only: "/drives/sheet")
    tab.click("The next day")
    tab.type("Visitors or permit", "Mehta")
    tab.click("Enter drive")
    wait(1m)
    expect saved_on(clerk, march(1)).is_empty()
    expect saved_on(clerk, march(2)) == [("Mehta", morning(2), "Asha")]
  })
}

test "if the connection stays down, the clerk is told, and can enter the drive later"
    with test_tabs {
  play(() => {
    clerk = open_gate()
    tab = clerk.open_tab("/drives")
    tab.set_network(:offline)
    choose_day(tab, march(20))
    tab.type("Visitors or permit", "Mehta")
    tab.click("Enter drive")
    wait(1m)
    tab.set_network(:ok)
    wait(1m)
    expect tab.is_visible("The server can't be reached. Please try again.")
    expect saved_on(clerk, march(1)).is_empty() and saved_on(clerk, march(20)).is_empty()
    expect tab.value("Visitors or permit") == "Mehta"
    tab.click("Enter drive")
    expect saved_on(clerk, march(20)) == [("Mehta", morning(20), "Asha")]
  })
}

test "the message names the drive's own day, even if the clerk has moved on" with test_tabs {
  play(() => {
    tab = open_gate().open_tab("/drives")
    tab.type("Visitors or permit", "Mehta")
    tab.set_network(:late_request(1s))
    tab.click("Enter drive")
    choose_day(tab, march(20))
    told = "Asha, No. 1, takes Mehta on the morning of 1 March."
    expect becomes_true(5s, () => tab.is_visible(told))
  })
}

test "the day stays as it was chosen while another screen is on its way" with test_tabs {
  play(() => {
    clerk = open_gate()
    tab = clerk.open_tab("/drives")
    tab.set_network(:offline)
    choose_day(tab, march(20))
    tab.click(css("nav a", text: "Line"))
    tab.type("Visitors or permit", "Mehta")
    tab.click("Enter drive")
    tab.set_network(:ok)
    wait(1m)
    expect saved_on(clerk, march(1)).is_empty()
    expect saved_on(clerk, march(20)) == [("Mehta", morning(20), "Asha")]
  })
}

test "at midnight the form stays with Today, or with the date that was chosen" with test_tabs {
  play(() => {
    clerk = open_gate()
    wait(9h + 29m)
    tabs = [clerk.open_tab("/drives"), clerk.open_tab("/drives?day=2027-03-05")]
    wait(2m)
    expect tabs.flat_map(tab => tab.texts(css(".booking h2")))
      == ["New drive on Tue 2 Mar", "New drive on Fri 5 Mar"]
  })
}

// Returns the clerk, and their Drives screen on 9 March.
fn open_on_the_ninth() -> (TestClient, BrowserTab) {
  clerk = open_gate()
  wait(24h * 8)
  (copy clerk, clerk.open_tab("/drives"))
}

test "typing a day keeps the new drive, even on the way through one that has passed"
    with test_tabs {
  play(() => {
    (clerk, tab) = open_on_the_ninth()
    tab.click(css("button", text: "Afternoon"))
    tab.type("Language", "French")
    tab.type("Visitors or permit", "Dupont")
    for day in [2, 20] { choose_day(tab, march(day)) }
    expect tab.texts(css(`.segmented [aria-pressed="true"]`)) == ["Afternoon"]
    expect tab.value("Language") == "french" and tab.value("Visitors or permit") == "Dupont"
    expect tab.count(role(:alert)) == 0

    tab.click("Enter drive")
    expect saved_on(clerk, march(20))
      == [("Dupont", Need { ..afternoon(20), language: :french }, "Champa")]
    expect tab.is_visible("Champa, No. 3, takes Dupont on the afternoon of 20 March.")
  })
}

test "a look at the day before keeps the new drive" with test_tabs {
  play(() => {
    (clerk, tab) = open_on_the_ninth()
    tab.click(css("button", text: "Afternoon"))
    tab.type("Guide asked for", "Dinesh (4)")
    tab.type("Visitors or permit", "Rao")
    tab.click("The day before")
    expect not tab.is_visible("Enter drive")
    tab.click("Today")
    tab.click("Enter drive")
    expect saved_on(clerk, march(9))
      == [("Rao", Need { ..afternoon(9), asked_for: dinesh }, "Dinesh")]
  })
}

test "a clerk is told of a refusal that comes once the form has gone, and it's kept"
    with test_tabs {
  play(() => {
    (_, tab) = open_on_the_ninth()
    tab.type("Visitors or permit", "Rao")
    tab.set_network(:offline)
    tab.click("The day before")
    tab.click("Enter drive")
    tab.set_network(:ok)
    wait(20s)
    expect tab.has_text(css("body"), "That day has passed.") and not tab.is_visible("Enter drive")
    tab.click("Today")
    expect tab.value("Visitors or permit") == "Rao"
  })
}

// Opens 5 April in Chromium, fills in a drive, and presses keys in the day's part of Day.
fn type_in_april(clerk: TestClient, keys: [Str]) -> BrowserTab {
  wait(24h * 24)
  tab = clerk.open_tab("/drives?day=2027-04-05")
  _ = tab.bounding_box("Day")  // Only a real browser has a date's parts.
  tab.type("Visitors or permit", "Mehta")
  tab.press_in("Day", "tab")
  for key in keys { tab.press(key) }
  tab
}

fn april(day: Int) -> Date { days_after(march(31), day) }

test "a day that's typed a key at a time is the drive's, even on a slow connection" with test_tabs {
  set_time_limit(120s)
  play(() => {
    clerk = open_gate()
    tab = type_in_april(clerk, ["2"])
    tab.set_network(:late_reply(1s), only: "/drives/sheet")
    for key in ["0", "2", "0", "2", "7"] {
      tab.press(key)
      wait(300ms)
    }

    tab.click("Enter drive")
    wait(5s)
    expect saved_on(clerk, april(20)).map(it => copy it.0) == ["Mehta"]
  })
}

test "no drive is saved for a day that an impossible or unfinished one went through"
    with test_tabs {
  set_time_limit(120s)
  play(() => {
    clerk = open_gate()
    tab = type_in_april(clerk, ["3", each("1", "backspace")])
    tab.click("Enter drive")
    expect saved_on(clerk, april(3)).is_empty() and saved_on(clerk, april(5)).is_empty()
    expect tab.texts(css(".form-error")) == ["Choose a day first."]

    choose_day(tab, april(3))
    tab.click("Enter drive")
    expect saved_on(clerk, april(3)).map(it => copy it.0) == ["Mehta"]
  })
}

// ## Random sessions

// What a clerk has chosen so far, and how many steps Back can undo without leaving Drives. They
// have no day while the date under Day is unfinished.
data Chosen { need: Need, has_day: Bool = true, steps_back: Int = 0 }

fn Chosen.set_day(edit self, day: Date) { (@need.day, @has_day) = (day, true) }

type Step =
  | type_day
  | leave_day_unfinished
  | next_day
  | day_before
  | today
  | drives_link
  | back
  | shift
  | language
  | guide

fn day_in_address(tab: BrowserTab) -> Date {
  Date.parse(tab.address().cut('=').1 else "2027-03-09") else never
}

// Clicks a link that leads to `day`. From an unfinished day, only Today's is known beforehand.
fn follow(tab: BrowserTab, edit chosen: Chosen, link: Str, day: Date) {
  address = tab.address()
  tab.click(link)
  has_moved = tab.address() != address
  if has_moved { chosen.steps_back += 1 }
  if chosen.has_day or link == "Today" {
    chosen.set_day(day)
  } else if has_moved {
    chosen.set_day(day_in_address(tab))
  }
}

fn take_step(tab: BrowserTab, edit chosen: Chosen, edit rng: Rng) {
  day = chosen.need.day
  match rng.choice(Step.all) else never {
    :type_day => {
      chosen.set_day(days_after(march(1), rng.between(0, 40)))
      choose_day(tab, chosen.need.day)
    }
    :leave_day_unfinished => {
      tab.type("Day", if rng.chance(0.5) { "" } else { "0202-03-20" })
      chosen.has_day = false
    }
    :next_day => follow(tab, edit chosen, "The next day", days_after(day, 1))
    :day_before => follow(tab, edit chosen, "The day before", days_after(day, -1))
    :today => follow(tab, edit chosen, "Today", march(9))
    :drives_link => follow(tab, edit chosen, css("nav a", text: "Drives"), march(9))
    :back => if chosen.steps_back > 0 {
      address = tab.address()
      tab.back()
      chosen.steps_back -= 1
      if tab.address() != address { chosen.set_day(day_in_address(tab)) }
    }
    :shift | :language | :guide if not tab.is_visible("Enter drive") => {}
    :shift => {
      chosen.need.shift = rng.choice(Shift.all) else never
      tab.click(css("button", text: chosen.need.shift.label))
    }
    :language => {
      chosen.need.language = rng.choice([none, some(Language.hindi), some(:french)]) else never
      tab.type("Language", chosen.need.language?.label else "Any language")
    }
    :guide => {
      chosen.need.asked_for = if rng.chance(0.7) { champa } else { none }
      tab.type(
        "Guide asked for",
        if chosen.need.asked_for is none { "Whoever is next" } else { "Champa (3)" },
      )
    }
  }
}

fn upset_network(tab: BrowserTab, edit rng: Rng) {
  match rng.below(4) {
    0 => tab.set_network(:offline)
    1 => tab.set_network(:late_reply(3s), only: "/drives/sheet", optional: true)
    2 => tab.set_network(:late_request(3s), optional: true)
    else => tab.set_network(:ok)
  }
}

// Every drive in the register, in the order that they were entered.
fn all_saved(clerk: TestClient) -> List<(Text, Need)> {
  sheets = march(1)
    .through(days_after(march(9), booking_days))
    .map(day => clerk.send(Server.drives.sheet(day)))
  shown = sheets.flat_map(sheet => sheet.shifts.flat_map(it => copy it.drives))
  shown.sorted_by(it => it.number).map(it => (copy it.party, it.need))
}

test "a drive is saved just as it was chosen, or else refused with its form kept" (seed: u64)
    with test_tabs {
  set_time_limit(120s)
  play(() => {
    (clerk, tab) = open_on_the_ninth()
    var rng = random.new(seed), chosen = Chosen { need: morning(9) }
    var expected = List<(Text, Need)>()
    for number in 1..=4 {
      party: Text = "Party {number}"
      tab.type("Visitors or permit", party)
      for _ in 0..rng.between(1, 8) {
        if rng.chance(0.5) { upset_network(tab, edit rng) }
        take_step(tab, edit chosen, edit rng)
      }

      // A day that has passed has no form.
      if day_in_address(tab) < march(9) { follow(tab, edit chosen, "Today", march(9)) }
      if not tab.is_visible("Enter drive") {
        tab.set_network(:ok)
        expect becomes_true(20s, () => tab.is_visible("Enter drive"))
      }

      outcome: Preview = if chosen.has_day {
        clerk.send(Server.booking.preview(chosen.need))
      } else {
        :refused("Choose a day first.")
      }

      tab.click("Enter drive")
      tab.set_network(:ok)
      expect becomes_true(20s, () => tab.count(css("form[aria-busy]")) == 0)
      if outcome is :refused(reason) {
        expect tab.texts(css(".form-error")) == [reason]
        expect tab.value("Visitors or permit") == party
      } else {
        expected.push((party, chosen.need))
        chosen.need = Need { day: chosen.need.day, shift: chosen.need.shift }
      }
    }

    wait(3s)  // A late request may still be on its way.
    expect all_saved(clerk) == expected
  })
}
