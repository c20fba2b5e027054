// A drive is saved as its clerk chose it, however they move between days and whatever the
// connection does.
import test_tabs { BrowserTab }
import time { Date }
import server/scenarios { TestClient, wait }
import ./drive { Need }
import ./gate { march, morning, open_gate }
import ./main { play }
import ./drives

with scenarios

fn choose_day(tab: BrowserTab, day: Date) {
  tab.type("Day", "{day}")
  tab.press("enter")
}

// Each of a day's drives, as its visitors, what they need and their guide.
fn saved_on(clerk: TestClient, day: Date) -> List<(Text, Need, Text)> {
  shown = clerk.send(Server.drives.sheet(day)).shifts.flat_map(it => copy it.drives)
  shown.map(it => (copy it.party, it.need, copy it.guide.name))
}

test "a drive is for the day that was chosen while the connection was down" with test_tabs {
  play(() => {
    clerk = open_gate()
    tab = clerk.open_tab("/drives")
    tab.set_network(:offline)
    choose_day(tab, march(20))
    tab.type("Visitors or permit", "Mehta")
    tab.click("Enter drive")
    tab.set_network(:ok)
    wait(1m)
    expect saved_on(clerk, march(1)).is_empty()
    expect saved_on(clerk, march(20)) == [("Mehta", morning(20), "Asha")]
  })
}

test "a drive is for the next day, even before that day's drives have come" with test_tabs {
  play(() => {
    clerk = open_gate()
    tab = clerk.open_tab("/drives")
    tab.set_network(:late_reply(3s), only: "/drives/sheet")
    tab.click("The next day")
    tab.type("Visitors or permit", "Mehta")
    tab.click("Enter drive")
    wait(1m)
    expect saved_on(clerk, march(1)).is_empty()
    expect saved_on(clerk, march(2)) == [("Mehta", morning(2), "Asha")]
  })
}

test "if the connection stays down, the clerk is told, and can enter the drive later"
    with test_tabs {
  play(() => {
    clerk = open_gate()
    tab = clerk.open_tab("/drives")
    tab.set_network(:offline)
    choose_day(tab, march(20))
    tab.type("Visitors or permit", "Mehta")
    tab.click("Enter drive")
    wait(1m)
    tab.set_network(:ok)
    wait(1m)
    expect tab.is_visible("The server can't be reached. Please try again.")
    expect saved_on(clerk, march(1)).is_empty() and saved_on(clerk, march(20)).is_empty()
    expect tab.value("Visitors or permit") == "Mehta"
    tab.click("Enter drive")
    expect saved_on(clerk, march(20)) == [("Mehta", morning(20), "Asha")]
  })
}
