import test_tabs { BrowserTab, css }
import server/scenarios { TestClient, kill, start, wait }
import ./account { signed_in }
import ./gate { as_guide, asha, open_gate }
import ./main { play }

with scenarios

pub fn set_allowance(client: TestClient, amount: Allowance) {
  saved = client.send(Server.allowance.current())
  _ = client.send(Server.allowance.set(Edit.of(saved, amount)))
}

fn set_on_screen(tab: BrowserTab, amount: Str) {
  tab.click("Set the allowance")
  tab.type("Extra rupees for a drive", amount)
  tab.click("Save")
}

fn shown(tab: BrowserTab) -> Text { tab.texts(css(".allowance > p strong")).join(" ") }

test "it's ₹0 until it's set, and then every member sees it, even after a restart" with test_tabs {
  play(() => {
    (guide, tab) = (as_guide(open_gate(), asha), signed_in("admin").open_tab("/pay"))
    watching = guide.open_tab("/pay")
    expect shown(tab) == "₹0" and shown(watching) == "₹0"
    set_on_screen(tab, "10000")
    expect shown(tab) == "₹10,000" and not tab.is_visible("Save")
    wait(10s)
    expect shown(watching) == "₹10,000"
    kill()
    start([])
    expect shown(guide.open_tab("/pay")) == "₹10,000"
  })
}

// Returns the status of a call that no page would make.
fn post_allowance(client: TestClient, amount: Str) -> Int {
  client.post("/_calls/allowance/set", `{"change":{"was":150,"now":` + amount + "}}").status()
}

test "it's whole rupees from 0 to 10,000" with test_tabs {
  play(() => {
    (officer, amount) = (signed_in("admin"), each("-1", "150.50", "10001"))
    set_allowance(officer, 150)
    tab = officer.open_tab("/pay")
    set_on_screen(tab, amount)
    expect tab.attribute("Extra rupees for a drive", "aria-invalid") == "true"
    expect post_allowance(officer, amount) == 400
    expect officer.send(Server.allowance.current()) == 150 and post_allowance(officer, "0") == 200
  })
}

test "only an officer sets it" with test_tabs {
  play(() => {
    clerk = open_gate()
    set_allowance(signed_in("admin"), 150)
    for client in [as_guide(clerk, asha), clerk] {
      expect set_allowance(client, 200) fails e and e.kind is :forbidden
      tab = client.open_tab("/pay")
      expect shown(tab) == "₹150" and not tab.is_visible("Set the allowance")
    }
  })
}

test "an officer doesn't undo another's change without seeing it" with test_tabs {
  play(() => {
    (officer, tab) = (signed_in("admin"), signed_in("admin").open_tab("/pay"))
    tab.click("Set the allowance")
    tab.type("Extra rupees for a drive", "150")
    set_allowance(officer, 200)
    wait(10s)
    tab.click("Save")
    expect officer.send(Server.allowance.current()) == 200
    tab.click("Keep mine")
    tab.click("Save")
    expect officer.send(Server.allowance.current()) == 150
  })
}
