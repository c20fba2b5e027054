// A small reserve for the scenes to start from.
import time { Date }
import server/scenarios { TestClient }
import ../booking
import ../drive { Need }
import ../guides
import ../line
import ../register
import ./users { accept, give_sign_in, invited, signed_in }

// The guides' numbers.
pub const asha = 1
pub const bhola = 2
pub const champa = 3
pub const dinesh = 4
pub const esha = 5  // Some scenes add her.

// A scene starts on Monday 1 March 2027, at half past two in the afternoon in India.
pub fn march(day: Int) -> Date { Date.of(2027, 3, day) else panic("March has no such day") }

pub fn morning(day: Int) -> Need { Need { day: march(day), shift: :morning } }
pub fn afternoon(day: Int) -> Need { Need { day: march(day), shift: :afternoon } }

// Enters drives, and returns the names of the guides who got them.
pub fn book(clerk: TestClient, need: Need, times: Int = 1) -> Text {
  List.filled_by(times, _ => clerk.send(Server.booking.enter(need, "Mehta")).name).join(" ")
}

// Adds the four guides, and returns the clerk. Everyone speaks Hindi. Bhola and Champa also speak
// English, and only Champa speaks French.
pub fn open_gate() -> TestClient {
  clerk = invited("Meena", :clerk).0
  _ = clerk.send(Server.guides.add("Asha", [:hindi]))
  _ = clerk.send(Server.guides.add("Bhola", [:hindi, :english]))
  _ = clerk.send(Server.guides.add("Champa", [:hindi, :english, :french]))
  _ = clerk.send(Server.guides.add("Dinesh", [:hindi]))
  clerk
}

// Has the clerk give a guide a sign-in, and signs them in.
pub fn as_guide(clerk: TestClient, number: Int) -> TestClient {
  name = clerk.send(Server.guides.profile(number)).name
  expect accept(give_sign_in(clerk, number, name))
  signed_in(name)
}

// Enters one drive on each of these mornings.
pub fn book_daily(clerk: TestClient, days: [Int]) -> Text {
  days.map(day => book(clerk, morning(day))).join(" ")
}

// Those of the first six rounds that the register shows as "Away" for a guide.
pub fn missed_rounds(client: TestClient, number: Int) -> List<Int> {
  page = client.send(Server.register.page(1))
  entry = page.entries.first_where(it => it.number == number) else panic("they have no turns")
  page.rounds.filter(round => entry.turns[round - 1] is :missed)
}

pub fn next_round(client: TestClient, number: Int) -> Int? {
  client.send(Server.line.current()).waiting.first_where(it => it.guide.number == number)?.round
}
