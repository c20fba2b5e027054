// What the scenes about pay share.
import calls { Edit, Seen }
import time { YearMonth }
import extra/data_table { Query }
import server/scenarios { TestClient, wait }
import ../allowance
import ../attention
import ../closing
import ../fees
import ../marks
import ../pay { Figures }
import ../state { Allowance }
import ./gate { book_daily, march, open_gate }
import ./users { signed_in }

pub fn month(number: Int) -> YearMonth { YearMonth { year: 2027, month: number } }

// Waits until that time in India, such as "03-31T23:59", and signs the officer in, since a session
// lasts only 30 days.
pub fn officer_at(when: Str) -> TestClient {
  wait((time.parse("2027-{when}:00+05:30") else panic("that's no time")) - Clock.now())
  signed_in("admin")
}

pub fn set_allowance(client: TestClient, amount: Allowance) {
  saved = client.send(Server.allowance.current())
  _ = client.send(Server.allowance.set(Edit.of(saved, amount)))
}

// Closes a month as it stands, and returns "closed" or the refusal.
pub fn try_closing(client: TestClient, number: Int) -> Text {
  seen = Seen.of(client.send(Server.pay.sheet(month(number))))
  client.send(Server.closing.close(seen)) catch e { return e.message }
  "closed"
}

// Each row as its name, drives, earnings, corrections and total, and then the grand total.
pub fn figures(client: TestClient, number: Int) -> Text {
  shown = client.send(Server.pay.sheet(month(number)))
  rows = shown.rows.map(row => {
    Figures { drives, earnings, corrections, total } = row.figures
    "{row.guide.name} {drives} {earnings} {corrections} {total}, "
  })

  "{rows.join("")}{shown.total}"
}

// The numbers of the drives that a month lists.
pub fn needing(client: TestClient, number: Int) -> List<Int> {
  client.send(Server.attention.list(month(number), Query { page_size: 1000 })).rows
    .map(it => it.number)
}

// ## Where a scene can start

// Returns the clerk and the officer, once the fee is ₹600 from 1 March.
pub fn open_with_fee() -> (TestClient, TestClient) {
  (clerk, officer) = (open_gate(), signed_in("admin"))
  officer.send(Server.fees.set(march(1), 600))
  (clerk, officer)
}

// Returns the officer, on 31 March. There have been five drives, and only the fourth, which is
// Dinesh's, isn't marked. The fee is ₹600 until the 15th, and ₹700 after that.
pub fn drive_through_march() -> TestClient {
  (clerk, _) = open_with_fee()
  expect book_daily(clerk, [10, 15, 16, 20, 31]) == "Asha Bhola Champa Dinesh Asha"
  for (number, day) in [(1, 10), (2, 15), (3, 16), (5, 31)] {
    _ = officer_at("03-{day}T07:00")
    signed_in("Meena").send(Server.marks.mark(number))
  }

  officer = signed_in("admin")
  officer.send(Server.fees.set(march(16), 700))
  officer
}

// Returns the officer, on 1 April, with those five drives marked, March closed and the fee at ₹800.
pub fn close_march() -> TestClient {
  _ = drive_through_march()
  officer = officer_at("04-01T00:01")
  officer.send(Server.marks.mark(4))
  officer.send(Server.closing.close(Seen.of(officer.send(Server.pay.sheet(month(3))))))
  officer.send(Server.fees.set(month(4).first_day(), 800))
  officer
}
