// A pay book, kept by the words of NOTES.md, that the server has to agree with. Unlike the server,
// it copies out each sheet when that's closed, and writes down what it paid for each drive.
import calls { Seen }
import concurrency_check
import random { Rng }
import tasks
import time { Date, YearMonth }
import server/scenarios { TestClient, wait }
import ../share/calendar { Shift, days_after }
import ../share/languages { Language }
import ./drive { Need }
import ./helpers/gate { march, morning, open_gate }
import ./helpers/payroll { month, needing, set_allowance }
import ./helpers/users { signed_in }
import ./main { play }
import ./pay { Figures }
import ./booking
import ./canceling
import ./closing
import ./fees
import ./guides
import ./marks
import ./state

with scenarios

data Entry {
  day: Date,
  guide: Int,
  language: Language?,
  is_marked: Bool = false,
  has_ended: Bool = false,
  paid: Int? = none,
}

type PayBook {
  today: Date,
  drives: List<Entry> = [],
  fees: Map<Date, Int> = Map(),
  allowance: Int = 0,
  closed: Map<Int, List<(Int, Figures)>> = Map(),  // by the month's number, in 2027
}

fn PayBook.fee(self, day: Date) -> Int? {
  copy try @fees.get(try @fees.keys().filter(start => start <= day).max())
}

const foreign: List<Text> = [
  "English", "French", "German", "Italian", "Japanese", "Mandarin", "Russian", "Spanish",
]

// What a drive earns while it's marked.
fn PayBook.pay(self, entry: Entry) -> Int {
  if entry.paid is some(amount) { return amount }
  fee = @fee(entry.day) else return 0
  if foreign.any(name => entry.language?.label == name) { fee + @allowance } else { fee }
}

fn PayBook.first_open(self) -> Int? {
  if @closed.keys().max() is some(last) { return last + 1 }
  @drives.map(it => Int(it.day.month)).min()
}

fn PayBook.rows(self, number: Int) -> List<(Int, Figures)> {
  if @closed.get(number) is some(rows) { return rows }
  var rows = List<(Int, Figures)>()
  for guide in 1..=4 {
    own = @drives.filter(it => it.guide == guide)
    driven = own.filter(it => it.is_marked and it.day.month == number)
    owed = own.filter(it => it.paid is not none and not it.is_marked and @first_open() == number)
    if driven.is_empty() and owed.is_empty() { continue }
    (earnings, corrections) = (driven.sum(it => @pay(it)), -owed.sum(it => it.paid else 0))
    rows.push(
      (guide, Figures { drives: driven.size, earnings, corrections, total: earnings + corrections })
    )
  }

  rows
}

fn PayBook.needing(self, number: Int) -> List<Int> {
  var numbers = List<Int>()
  for i, it in @drives {
    if it.day.month > number or it.has_ended or @closed.has(number) { continue }
    if (if it.is_marked { @fee(it.day) is none } else { it.day <= @today }) { numbers.push(i + 1) }
  }

  numbers
}

type Action =
  | mark(drive: Int)
  | unmark(drive: Int)
  | cancel(drive: Int)
  | set_fee(start: Date, amount: Int)
  | set_allowance(amount: state.Allowance)
  | close(month: Int)

// Returns whether it's accepted.
fn PayBook.act(edit self, action: Action) -> Bool {
  match action {
    :mark(drive) => {
      if @drives[drive - 1].has_ended or @drives[drive - 1].day > @today { return false }
      @drives[drive - 1].is_marked = true
    }
    :unmark(drive) => {
      if not @drives[drive - 1].is_marked { return false }
      @drives[drive - 1].is_marked = false
    }
    :cancel(drive) => {
      if @drives[drive - 1].has_ended or @drives[drive - 1].is_marked { return false }
      @drives[drive - 1].has_ended = true
    }
    :set_fee(start, amount) => {
      if @closed.keys().any(number => start.month <= number) { return false }
      @fees[start] = amount
    }
    :set_allowance(amount) => @allowance = amount
    :close(number) => {
      if @first_open() != number or number >= @today.month or not @needing(number).is_empty() {
        return false
      }

      rows = @rows(number)
      @closed[number] = rows
      for i in 0..@drives.size {
        if not @drives[i].is_marked { @drives[i].paid = none }
        if @drives[i].is_marked and @drives[i].day.month == number {
          @drives[i].paid = @pay(@drives[i])
        }
      }
    }
  }

  true
}

// A refusal has to be the server's own, and not a rule that a change has broken.
fn act(officer: TestClient, action: Action) -> Bool {
  send(officer, action) catch e {
    if e.code == "changed_elsewhere" { return act(officer, action) }
    expect e.kind is :invalid
    return false
  }

  true
}

fn send(officer: TestClient, action: Action) {
  match action {
    :mark(drive) => officer.send(Server.marks.mark(drive))
    :unmark(drive) => officer.send(Server.marks.remove(drive))
    :cancel(drive) => officer.send(Server.canceling.cancel(drive))
    :set_fee(start, amount) => officer.send(Server.fees.set(start, amount))
    :set_allowance(amount) => set_allowance(officer, amount)
    :close(number) =>
      officer.send(Server.closing.close(Seen.of(officer.send(Server.pay.sheet(month(number))))))
  }
}

fn enter(edit book: PayBook, officer: TestClient, need: Need) {
  guide = officer.send(Server.booking.enter(need, "Mehta")) catch e {
    who = if need.language is some(wanted) { " who speaks {wanted.label}" } else { "" }
    expect e.message.starts_with("No guide{who} is free")
    return
  }

  book.drives.push(Entry { day: need.day, guide: guide.number, language: need.language })
}

fn both(edit book: PayBook, officer: TestClient, action: Action) {
  expect act(officer, action) == book.act(action)
}

fn expect_same_sheets(book: PayBook, officer: TestClient) {
  var totals = List.filled(5, 0)
  for number in 2..=book.today.month + 1 {
    sheet = officer.send(Server.pay.sheet(month(number)))
    expect sheet.rows.map(row => (row.guide.number, row.figures)) == book.rows(number)
    expect sheet.total == sheet.rows.sum(row => row.figures.total)
    expect (sheet.closed is not none) == book.closed.has(number)
    expect needing(officer, number).sorted() == book.needing(number)
    for row in sheet.rows { totals[row.guide.number] += row.figures.total }
  }

  // Whatever the book says of corrections, nobody is paid more or less than they've earned.
  for guide in 1..=4 {
    expect totals[guide]
      == book.drives.sum(it => if it.guide == guide and it.is_marked { book.pay(it) } else { 0 })
  }
}

table Step      | weight: F64 {
  enter         | 5.0
  mark          | 3.0
  unmark        | 4.0
  cancel        | 1.5
  set_fee       | 2.0
  set_allowance | 2.0
  close         | 1.0
  settle_up     | 3.0
  let_days_pass | 3.0
}

fn take_step(edit book: PayBook, edit officer: TestClient, edit rng: Rng) {
  drive = 1 + rng.below(book.drives.size)
  match Step.all[rng.weighted(Step.all.map(it => it.weight)) else never] {
    :enter => enter(edit book, officer, Need {
      day: days_after(book.today, rng.below(6)),
      shift: rng.choice(Shift.all) else never,
      language: if rng.chance(0.8) { rng.choice(Language.all) else never } else { none },
    })
    :mark => both(edit book, officer, :mark(drive))
    :unmark => both(edit book, officer, :unmark(drive))
    :cancel => both(edit book, officer, :cancel(drive))
    :set_fee => {
      start = days_after(book.drives[drive - 1].day, rng.between(-1, 1))
      both(edit book, officer, :set_fee(start, rng.between(1, 10_000)))
    }
    :set_allowance => both(edit book, officer, :set_allowance(rng.between(0, 10_000)))
    :close => both(edit book, officer, :close(rng.between(2, book.today.month + 1)))
    :settle_up => {
      number = book.first_open() else never
      for waiting in book.needing(number) {
        both(edit book, officer, if rng.chance(0.7) { :mark(waiting) } else { :cancel(waiting) })
      }

      both(edit book, officer, :close(number))
    }
    :let_days_pass => {
      count = if book.today.month < 8 { rng.between(1, 25) } else { 1 }
      wait(24h * count)
      officer = signed_in("admin")  // A session lasts only 30 days.
      book.today = days_after(book.today, count)
    }
  }
}

test "the server pays just as a pay book does" (seed: u64) {
  set_time_limit(120s)
  play(() => {
    clerk = open_gate()
    for guide in 2..=4 {
      for language in Language.all { clerk.send(Server.guides.set_speaks(guide, language, true)) }
    }

    var officer = signed_in("admin"), rng = random.new(seed), book = PayBook { today: march(1) }
    enter(edit book, officer, morning(2))
    if rng.chance(0.7) { both(edit book, officer, :set_fee(march(1), 600)) }
    for _ in 0..60 {
      take_step(edit book, edit officer, edit rng)
      expect_same_sheets(book, officer)
    }
  })
}

type Request = change(Action) | read_sheet(month: Int)
type Reply = answer(Bool) | rows(List<(Int, Figures)>)

fn ask_server(client: TestClient, request: Request) -> Reply {
  match request {
    :change(action) => :answer(act(client, action))
    :read_sheet(number) => {
      sheet = client.send(Server.pay.sheet(month(number))) catch _ {
        panic("the sheet was refused")
      }

      :rows(sheet.rows.map(row => (row.guide.number, row.figures)))
    }
  }
}

fn ask_book(edit book: PayBook, request: Request) -> Reply {
  match request {
    :change(action) => :answer(book.act(action))
    :read_sheet(number) => :rows(book.rows(number))
  }
}

test "officers who act as a month is closed get the answers that they would have got in turn" (
  seed: u64,
) {
  set_time_limit(120s)
  play(() => {
    clerk = open_gate()
    var rng = random.new(seed), book = PayBook { today: month(4).first_day() }
    for _ in 0..2 {
      enter(edit book, clerk, Need { ..morning(1), language: :english })
    }

    wait(24h * 31)
    clients = List.filled_by(3, _ => signed_in("admin"))
    opening: List<Action> = [:set_fee(march(1), 600), :mark(1), :mark(2)]
    for action in opening { both(edit book, clients[0], action) }

    actions: List<Action> = [
      :close(3), :close(3), :unmark(1), :mark(1), :cancel(1), :set_fee(march(1), 700),
      :set_allowance(150), :set_allowance(200),
    ]
    plans = clients.map(
      _ => List.filled_by(2, _ => Request.change(rng.choice(actions) else never))
        + [Request.read_sheet(3), Request.read_sheet(4)]
    )
    timing = concurrency_check.Timing { gaps: [0s, 0s, 1ms] }
    made = concurrency_check.merge(tasks.map_index(clients.size, i => {
      plans[i].map(
        request => concurrency_check.call(request, timing, it => ask_server(clients[i], it))
      )
    }))

    expect made.all(call => call.result is not none)
    expect concurrency_check.find_violation(
      book,
      made,
      (it, call) => call.result == ask_book(edit it, call.request),
    ) is none
  })
}
