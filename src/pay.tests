import test_tabs { css }
import time { Date, YearMonth }
import server/scenarios { TestClient, wait }
import ./attention { needing }
import ./helpers/gate { as_guide, asha, bhola, book, book_daily, march, morning, open_gate }
import ./helpers/users { signed_in }
import ./main { play }
import ./canceling
import ./fees
import ./leaving
import ./marks

with scenarios

pub fn month(number: Int) -> YearMonth { YearMonth { year: 2027, month: number } }

// Waits until that time in India, such as "03-31T23:59", and signs the officer in, since a session
// lasts only 30 days.
pub fn officer_at(when: Str) -> TestClient {
  wait((time.parse("2027-{when}:00+05:30") else panic("that's no time")) - Clock.now())
  signed_in("admin")
}

// Returns the clerk and the officer, once the fee is ₹600 from 1 March.
pub fn open_with_fee() -> (TestClient, TestClient) {
  (clerk, officer) = (open_gate(), signed_in("admin"))
  officer.send(Server.fees.set(march(1), 600))
  (clerk, officer)
}

// Each row as its name, drives, earnings, corrections and total, and then the grand total.
pub fn figures(client: TestClient, number: Int) -> Text {
  shown = client.send(Server.pay.sheet(month(number)))
  rows = shown.rows.map(row => {
    Figures { drives, earnings, corrections, total } = row.figures
    "{row.guide.name} {drives} {earnings} {corrections} {total}, "
  })

  "{rows.join("")}{shown.total}"
}

// The ticket's case 5. The drives are Asha's, Bhola's, Champa's, Dinesh's and Asha's, and only
// Dinesh's isn't marked. Returns the officer, on the 31st.
pub fn drive_through_march() -> TestClient {
  (clerk, _) = open_with_fee()
  expect book_daily(clerk, [10, 15, 16, 20, 31]) == "Asha Bhola Champa Dinesh Asha"
  for (number, day) in [(1, 10), (2, 15), (3, 16), (5, 31)] {
    _ = officer_at("03-{day}T07:00")
    signed_in("Meena").send(Server.marks.mark(number))
  }

  officer = signed_in("admin")
  officer.send(Server.fees.set(march(16), 700))
  officer
}

test "only a marked drive earns anything" {
  play(() => {
    (clerk, _) = open_with_fee()
    expect book(clerk, morning(1), times: 3) == "Asha Bhola Champa"
    clerk.send(Server.marks.mark(1))
    clerk.send(Server.canceling.cancel(2))
    expect book(clerk, morning(2)) == "Bhola"
    expect figures(clerk, 3) == "Asha 1 600 0 600, 600" and needing(clerk, 3) == [3]
    expect figures(clerk, 2) == "0" and figures(clerk, 4) == "0"
  })
}

test "a drive that's handed on pays the guide who took it, even once they've left the line" {
  play(() => {
    (clerk, _) = open_with_fee()
    _ = book(clerk, morning(1))
    expect clerk.send(Server.canceling.hand_on(1)).name == "Bhola"
    clerk.send(Server.marks.mark(2))
    officer_at("03-02T09:00").send(Server.leaving.take_off(bhola))
    guide = as_guide(clerk, asha)
    expect figures(guide, 3) == "Bhola 1 600 0 600, 600" and needing(guide, 3).is_empty()
  })
}

test "each drive earns the fee of its own day, and a row leads to its drives" with test_tabs {
  play(() => {
    tab = drive_through_march().open_tab("/pay")
    expect tab.is_visible("Pay for March 2027")
    expect tab.texts(css(".pay-sheet tbody td")) == [
      "1 Asha", "2", "₹1,300", "₹0", "₹1,300",
      "2 Bhola", "1", "₹600", "₹0", "₹600",
      "3 Champa", "1", "₹700", "₹0", "₹700",
    ]
    expect tab.texts(css(".grand-total")) == ["Grand total ₹2,600"]

    tab.click("1 Asha")
    expect tab.texts(css("tbody td"))
      == ["10 Mar 2027, morning", "Mehta", "₹600", "31 Mar 2027, morning", "Mehta", "₹700"]
    expect tab.texts(css(".grand-total")) == ["Total ₹1,300"]
    tab.click("10 Mar 2027, morning")
    expect tab.address() == "/drives?day=2027-03-10" and tab.is_visible("Gone out")
  })
}

test "the screen opens at India's month, and shows any other" with test_tabs {
  play(() => {
    _ = drive_through_march()
    tab = officer_at("04-01T00:01").open_tab("/pay")
    expect tab.is_visible("Pay for April 2027")
      and tab.is_visible("Nobody has any pay in this month.")
    tab.click("The month before")
    expect tab.texts(css(".grand-total")) == ["Grand total ₹2,600"]
    tab.click("The next month")
    expect tab.texts(css(".grand-total")) == ["Grand total ₹0"]
    tab.type("Month", "2026-03")
    tab.press("enter")
    expect tab.is_visible("Pay for March 2026")
      and tab.texts(css(".grand-total")) == ["Grand total ₹0"]
  })
}
