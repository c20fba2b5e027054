import test_tabs { BrowserTab, css }
import server/scenarios { wait }
import ./helpers/gate { asha, bhola, book, march, morning, open_gate }
import ./helpers/users { signed_in }
import ./main { play }
import ./days_away
import ./guides
import ./leaving
import ./canceling

with scenarios

fn row(tab: BrowserTab, number: Int) -> Text {
  tab.texts(css("tbody tr:nth-child({number}) .turn"))[..4].join(" | ")
}

test "the register shows what became of every turn" with test_tabs {
  play(() => {
    clerk = open_gate()
    clerk.send(Server.days_away.add(asha, march(2), march(3), ""))
    for day in 2..=3 { _ = book(clerk, morning(day), times: 3) }
    _ = clerk.send(Server.guides.add("Esha", []))
    _ = book(clerk, Need { ..morning(4), asked_for: bhola })
    _ = book(clerk, Need { ..morning(4), language: :french })
    clerk.send(Server.canceling.cancel(3))

    tab = clerk.open_tab("/register")
    expect [1, 2, 3, 4, 5].map(number => row(tab, number)) == [
      "To come | Away | To come | To come",
      "2 Mar | 3 Mar | 4 Mar by name | To come",
      "2 Mar | 3 Mar | 4 Mar French | To come",
      "To come | 3 Mar | To come | To come",
      "Not in line | Not in line | To come | To come",
    ]
    expect tab.texts(css("tbody .guide-name"))
      == ["1 Asha", "2 Bhola", "3 Champa", "4 Dinesh", "5 Esha"]
    expect tab.texts(css("thead th"))[..3] == ["Guide", "Round 1", "Round 2"]
    tab.click(css(".turn.by-name"))
    expect tab.is_visible("Thu 4 Mar")
  })
}

test "the register opens at the current round, and pages back" with test_tabs {
  play(() => {
    clerk = open_gate()
    for day in 1..=8 { _ = book(clerk, morning(day), times: 4) }
    tab = clerk.open_tab("/register")
    expect row(tab, asha) == "5 Mar | 6 Mar | 7 Mar | 8 Mar"
    expect tab.is_visible("Round 10") and not tab.is_visible("Later rounds")
    tab.click("Earlier rounds")
    expect row(tab, asha) == "1 Mar | 2 Mar | 3 Mar | 4 Mar"
    tab.click("Later rounds")
    expect row(tab, asha) == "7 Mar | 8 Mar | To come | To come"
    expect clerk.send(Server.register.page(1 << 50)).rounds[0] == 9
  })
}

test "a page of the register leaves out those with no turn on it, and leads to the last drive"
    with test_tabs {
  play(() => {
    clerk = open_gate()
    signed_in("admin").send(Server.leaving.take_off(asha))
    for day in 1..=7 { _ = book(clerk, Need { ..morning(day), asked_for: bhola }) }
    tab = clerk.open_tab("/register")
    expect tab.texts(css("tbody .guide-name")) == ["2 Bhola", "3 Champa", "4 Dinesh"]
    tab.click("Later rounds")
    expect row(tab, 1) == "7 Mar by name | To come | To come | To come"
  })
}

test "the guides' totals count the drives that went out in the last 30 days" with test_tabs {
  play(() => {
    clerk = open_gate()
    for day in [1, 2, 3] { _ = book(clerk, morning(day), times: 2) }
    _ = book(clerk, Need { ..morning(31), asked_for: bhola })
    clerk.send(Server.canceling.cancel(3))
    wait(24h * 30)

    officer = signed_in("admin")
    _ = book(officer, Need { day: march(31).plus_days(1) else never, shift: :morning })
    tab = officer.open_tab("/guides")
    expect tab.texts(css("tbody .driven")) == ["1", "2", "0", "1"]
    expect tab.texts(css("tbody .named")) == ["0", "1", "0", "0"]
  })
}
