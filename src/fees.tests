import test_tabs { BrowserTab, css }
import server/scenarios { TestClient }
import ./helpers/gate { as_guide, asha, march, open_gate }
import ./helpers/users { signed_in }
import ./main { play }

with scenarios

fn set_on_screen(tab: BrowserTab, amount: Str, start: Str) {
  tab.click("Set a fee")
  tab.type("Rupees for a drive", amount)
  tab.type("First day", start)
  tab.click("Set the fee")
}

test "each fee holds until the next starts, and setting a day again replaces it" with test_tabs {
  play(() => {
    (clerk, tab) = (open_gate(), signed_in("admin").open_tab("/pay"))
    expect tab.is_visible("No fee has been set.")
    set_on_screen(tab, "650", "2027-03-16")
    set_on_screen(tab, "1", "2026-12-25")
    set_on_screen(tab, "10000", "2027-03-16")
    expect tab.is_visible("The fee is ₹10,000 from 16 Mar 2027.")
    expect as_guide(clerk, asha).open_tab("/pay").texts(css(".fees tbody td"))
      == ["16 Mar 2027", "No end yet", "₹10,000", "25 Dec 2026", "15 Mar 2027", "₹1"]
  })
}

// Returns the status of a call that no page would make.
fn post_fee(client: TestClient, amount: Str) -> Int {
  client.post("/_calls/fees/set", `{"start":"2027-03-01","amount":` + amount + "}").status()
}

test "a fee is whole rupees from 1 to 10,000" with test_tabs {
  play(() => {
    (officer, amount) = (signed_in("admin"), each("0", "650.50", "10001", "-5"))
    tab = officer.open_tab("/pay")
    set_on_screen(tab, amount, "2027-03-01")
    expect tab.attribute("Rupees for a drive", "aria-invalid") == "true"
    expect post_fee(officer, amount) == 400
    expect officer.send(Server.fees.list()).is_empty() and post_fee(officer, "650") == 200
  })
}

test "only an officer sets a fee" with test_tabs {
  play(() => {
    clerk = open_gate()
    for client in [as_guide(clerk, asha), clerk] {
      expect not client.open_tab("/pay").is_visible("Set a fee")
      expect client.send(Server.fees.set(march(1), 600)) fails e and e.kind is :forbidden
    }
  })
}
