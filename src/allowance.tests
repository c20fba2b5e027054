import test_tabs { BrowserTab, css }
import server/scenarios { TestClient, kill, start, wait }
import ../share/languages { Language }
import ./closing
import ./drive { Need }
import ./helpers/gate { as_guide, asha, book, champa, dinesh, march, morning, open_gate }
import ./helpers/payroll {
  figures, month, needing, officer_at, open_with_fee, set_allowance, try_closing,
}
import ./helpers/users { signed_in }
import ./main { play }
import ./pay
import ./canceling
import ./fees
import ./guides
import ./marks

with scenarios

fn set_on_screen(tab: BrowserTab, amount: Str) {
  tab.click("Set the allowance")
  tab.type("Extra rupees for a drive", amount)
  tab.click("Save")
}

fn shown(tab: BrowserTab) -> Text { tab.texts(css(".allowance > p strong")).join(" ") }

test "it's ₹0 until it's set, and then every member sees it, even after a restart" with test_tabs {
  play(() => {
    (guide, tab) = (as_guide(open_gate(), asha), signed_in("admin").open_tab("/pay"))
    watching = guide.open_tab("/pay")
    expect shown(tab) == "₹0" and shown(watching) == "₹0"
    set_on_screen(tab, "10000")
    expect shown(tab) == "₹10,000" and not tab.is_visible("Save")
    wait(10s)
    expect shown(watching) == "₹10,000"
    kill()
    start([])
    expect shown(guide.open_tab("/pay")) == "₹10,000"
  })
}

// Returns the status of a call that no page would make.
fn post_allowance(client: TestClient, amount: Str) -> Int {
  client.post("/_calls/allowance/set", `{"change":{"was":150,"now":` + amount + "}}").status()
}

test "it's whole rupees from 0 to 10,000" with test_tabs {
  play(() => {
    (officer, amount) = (signed_in("admin"), each("-1", "150.50", "10001"))
    set_allowance(officer, 150)
    tab = officer.open_tab("/pay")
    set_on_screen(tab, amount)
    expect tab.attribute("Extra rupees for a drive", "aria-invalid") == "true"
    expect post_allowance(officer, amount) == 400
    expect officer.send(Server.allowance.current()) == 150 and post_allowance(officer, "0") == 200
  })
}

test "only an officer sets it" with test_tabs {
  play(() => {
    clerk = open_gate()
    set_allowance(signed_in("admin"), 150)
    for client in [as_guide(clerk, asha), clerk] {
      expect set_allowance(client, 200) fails e and e.kind is :forbidden
      tab = client.open_tab("/pay")
      expect shown(tab) == "₹150" and not tab.is_visible("Set the allowance")
    }
  })
}

test "an officer doesn't undo another's change without seeing it" with test_tabs {
  play(() => {
    (officer, tab) = (signed_in("admin"), signed_in("admin").open_tab("/pay"))
    tab.click("Set the allowance")
    tab.type("Extra rupees for a drive", "150")
    set_allowance(officer, 200)
    wait(10s)
    tab.click("Save")
    expect officer.send(Server.allowance.current()) == 200
    tab.click("Keep mine")
    tab.click("Save")
    expect officer.send(Server.allowance.current()) == 150
  })
}

// ## What it adds to the pay

// Returns the clerk and the officer, once the fee is ₹600 and the allowance is ₹150.
fn open_with_allowance() -> (TestClient, TestClient) {
  (clerk, officer) = open_with_fee()
  clerk.send(Server.guides.set_speaks(dinesh, :marathi, true))
  set_allowance(officer, 150)
  (clerk, officer)
}

fn book_in(clerk: TestClient, language: Language) -> Text {
  book(clerk, Need { ..morning(1), language })
}

fn pay_listed(tab: BrowserTab, month_number: Int, guide: Int) -> List<Text> {
  tab.visit("/pay/{month(month_number)}/{guide}")
  tab.texts(css("tbody td:last-child"))
}

test "it's part of the earnings, and a guide's list says which drives earned it" with test_tabs {
  play(() => {
    (clerk, _) = open_with_allowance()
    wanted: List<Language> = [:english, :french, :hindi, :marathi]
    expect wanted.map(it => book_in(clerk, it)) == ["Bhola", "Champa", "Asha", "Dinesh"]
    expect clerk.send(Server.marks.mark_all([1, 2, 3, 4])) == 4
    tab = clerk.open_tab("/pay")
    expect tab.texts(css("h1")) == ["Pay for March 2027"]
    expect tab.texts(css(".pay-sheet tbody td")) == [
      "1 Asha", "1", "₹600", "₹0", "₹600",
      "2 Bhola", "1", "₹750", "₹0", "₹750",
      "3 Champa", "1", "₹750", "₹0", "₹750",
      "4 Dinesh", "1", "₹600", "₹0", "₹600",
    ]
    expect tab.texts(css(".grand-total")) == ["Grand total ₹2,700"]
    expect pay_listed(tab, 3, 2) == ["₹750 including ₹150 language allowance"]
    expect pay_listed(tab, 3, 4) == ["₹600"]
  })
}

test "just the eight languages earn it, and a drive that's marked again earns it once" {
  play(() => {
    (clerk, _) = open_with_allowance()
    for i, language in Language.all {
      guide = clerk.send(Server.guides.add("Guide {i}", Language.all))
      _ = book(clerk, Need { ..morning(1), language, asked_for: guide })
      for _ in 0..2 { clerk.send(Server.marks.mark(i + 1)) }
    }

    rows = clerk.send(Server.pay.sheet(none)).rows
    expect rows.all(row => row.figures.total is 600 | 750)
    earning = Language.all.filter(it => rows[Int(it)].figures.total == 750)
    expect languages.labels(earning)
      == "English, French, German, Italian, Japanese, Mandarin, Russian, Spanish"
  })
}

test "a drive that needs no language doesn't earn it, whatever its guide speaks" {
  play(() => {
    (clerk, _) = open_with_allowance()
    expect book(clerk, morning(1), times: 2) == "Asha Bhola"
    expect book(clerk, Need { ..morning(1), asked_for: champa }) == "Champa"
    expect clerk.send(Server.marks.mark_all([1, 2, 3])) == 3
    expect figures(clerk, 3) == "Asha 1 600 0 600, Bhola 1 600 0 600, Champa 1 600 0 600, 1800"
  })
}

test "a change applies at once to a drive that's already marked" {
  play(() => {
    (clerk, officer) = open_with_fee()
    expect book_in(clerk, :english) == "Bhola"
    clerk.send(Server.marks.mark(1))
    expect figures(clerk, 3) == "Bhola 1 600 0 600, 600"
    set_allowance(officer, 150)
    expect figures(clerk, 3) == "Bhola 1 750 0 750, 750"
    set_allowance(officer, 200)
    expect figures(clerk, 3) == "Bhola 1 800 0 800, 800"
    set_allowance(officer, 0)
    expect figures(clerk, 3) == "Bhola 1 600 0 600, 600"
  })
}

test "it goes with a drive that's handed on, and lasts as long as the mark" {
  play(() => {
    (clerk, officer) = open_with_allowance()
    expect book_in(clerk, :english) == "Bhola"
    expect clerk.send(Server.canceling.hand_on(1)).name == "Champa" and figures(clerk, 3) == "0"
    clerk.send(Server.marks.mark(2))
    expect figures(clerk, 3) == "Champa 1 750 0 750, 750"
    as_guide(clerk, champa).send(Server.guides.set_speaks(champa, :english, false))
    expect figures(clerk, 3) == "Champa 1 750 0 750, 750"
    officer.send(Server.marks.remove(2))
    expect figures(clerk, 3) == "0"
  })
}

test "a drive with no fee doesn't earn it until it has one" with test_tabs {
  play(() => {
    (clerk, officer) = (open_gate(), signed_in("admin"))
    set_allowance(officer, 150)
    expect book_in(clerk, :french) == "Champa"
    clerk.send(Server.marks.mark(1))
    expect figures(clerk, 3) == "Champa 1 0 0 0, 0" and needing(clerk, 3) == [1]
    expect pay_listed(clerk.open_tab("/pay"), 3, champa) == ["₹0"]
    officer.send(Server.fees.set(march(1), 500))
    expect figures(clerk, 3) == "Champa 1 650 0 650, 650" and needing(clerk, 3).is_empty()
  })
}

test "a closed month keeps its allowance, and a correction takes back just that" with test_tabs {
  play(() => {
    (clerk, _) = open_with_allowance()
    expect book_in(clerk, :english) == "Bhola"
    clerk.send(Server.marks.mark(1))
    officer = officer_at("04-01T09:00")
    expect book(officer, Need { ..morning(1), day: month(4).first_day(), language: :french })
      == "Champa"
    officer.send(Server.marks.mark(2))

    // March has ended, but is still open.
    set_allowance(officer, 200)
    expect try_closing(officer, 3) == "closed"
    set_allowance(officer, 50)
    expect figures(officer, 3) == "Bhola 1 800 0 800, 800"
    expect figures(officer, 4) == "Champa 1 650 0 650, 650"

    officer.send(Server.marks.remove(1))
    expect figures(officer, 4) == "Bhola 0 0 -800 -800, Champa 1 650 0 650, -150"
    tab = officer.open_tab("/pay")
    expect pay_listed(tab, 3, 2) == ["₹800 including ₹200 language allowance"]
    expect pay_listed(tab, 4, 2) == ["−₹800 including −₹200 language allowance"]

    officer.send(Server.marks.mark(1))
    expect figures(officer, 3) == "Bhola 1 800 0 800, 800"
    expect figures(officer, 4) == "Champa 1 650 0 650, 650"
  })
}

test "a month isn't closed if the allowance has changed its figures since they were seen" {
  play(() => {
    (clerk, _) = open_with_allowance()
    _ = book_in(clerk, :english)
    clerk.send(Server.marks.mark(1))
    officer = officer_at("04-01T09:00")
    seen = calls.Seen.of(officer.send(Server.pay.sheet(month(3))))
    set_allowance(officer, 200)
    expect officer.send(Server.closing.close(seen)) fails e and e.code == "changed_elsewhere"
  })
}
