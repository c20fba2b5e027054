import tasks
import server/scenarios { anonymous, kill, start, wait }
import ./helpers/gate { afternoon, as_guide, asha, bhola, book, champa, march, morning, open_gate }
import ./helpers/users { invited }
import ./main { play }
import ./days_away

with scenarios

test "drives go round the guides in order" {
  play(() => {
    clerk = open_gate()
    expect book(clerk, morning(2), times: 3) == "Asha Bhola Champa"
    expect book(clerk, afternoon(2), times: 3) == "Dinesh Asha Bhola"
  })
}

test "a guide who is skipped for a language keeps their place" {
  play(() => {
    clerk = open_gate()
    expect book(clerk, Need { ..morning(2), language: :french }) == "Champa"
    expect book(clerk, afternoon(2), times: 4) == "Asha Bhola Dinesh Champa"
  })
}

test "each drive that's taken by name uses up one of that guide's turns" {
  play(() => {
    clerk = open_gate()
    expect book(clerk, Need { ..morning(2), asked_for: bhola }) == "Bhola"
    expect book(clerk, Need { ..afternoon(2), asked_for: bhola }) == "Bhola"
    expect book(clerk, morning(3), times: 3) == "Asha Champa Dinesh"
    expect book(clerk, morning(4), times: 3) == "Asha Champa Dinesh"
    expect book(clerk, morning(5), times: 3) == "Asha Bhola Champa"
  })
}

test "a guide who is away is skipped on that day alone" {
  play(() => {
    clerk = open_gate()
    clerk.send(Server.days_away.add(asha, march(2), none, ""))
    expect book(clerk, morning(2)) == "Bhola"
    expect book(clerk, morning(3), times: 2) == "Asha Champa"
  })
}

test "a drive that can't be given out is refused with the reason, and uses no turn" {
  play(() => {
    clerk = open_gate()
    clerk.send(Server.days_away.add(bhola, march(2), none, ""))
    _ = book(clerk, Need { ..morning(2), asked_for: champa })
    refusals = [
      (Need { ..morning(2), asked_for: bhola }, "Bhola is away that day."),
      (Need { ..morning(2), asked_for: champa }, "Champa already has a drive that morning."),
      (Need { ..morning(2), asked_for: asha, language: :english }, "Asha doesn't speak English."),
      (Need { ..morning(2), asked_for: 99 }, "There's no guide with that number."),
      (
        Need { ..morning(2), language: :english },
        "No guide who speaks English is free that morning.",
      ),
    ]

    for (need, message) in refusals { expect book(clerk, need) fails e and e.message == message }
    expect book(clerk, morning(2), times: 2) == "Asha Dinesh"
    expect book(clerk, morning(2)) fails e and e.message == "No guide is free that morning."
  })
}

test "a drive is for today or the next 30 days" {
  play(() => {
    clerk = open_gate()
    expect book(clerk, morning(1)) == "Asha" and book(clerk, morning(31)) == "Bhola"
    expect book(clerk, Need { day: calendar.days_after(march(31), 1), shift: :morning }) fails e
      and e.message == "Drives can be entered up to 30 days ahead."
    wait(10h)
    expect book(clerk, afternoon(1)) fails e and e.message == "That day has passed."
  })
}

test "only the staff enter drives" {
  play(() => {
    guide = as_guide(open_gate(), asha)
    expect book(guide, morning(2)) fails e and e.kind is :forbidden
    expect book(anonymous(), morning(2)) fails e and e.kind is :signed_out
  })
}

// Each value of `_order` gets another order of the calls, on top of those that `simulate` tries.
test "two clerks who book at once never give one guide two drives" (_order: u64) {
  set_time_limit(120s)
  play(() => {
    clerks = [open_gate(), invited("Suresh", :clerk).0]
    simulate(only: [], () => {
      // The first two calls both ask for Champa, and the other four take whoever is next.
      given = tasks.map_index(6, i => {
        need = Need { ..morning(2), asked_for: if i < 2 { champa } else { none } }
        book(clerks[i % 2], need) catch _ { "refused" }
      })

      expect given.sorted() == ["Asha", "Bhola", "Champa", "Dinesh", "refused", "refused"]
    })
  })
}

test "a drive uses one turn, even if it's sent again after a crash or a failed disk" {
  play(() => {
    clerk = open_gate()
    same_call = clerk.with_header("idempotency-key", "first-drive")
    _ = simulate(() => same_call.post_call(Server.booking.enter(morning(2), "Mehta")))
    expect book(same_call, morning(2)) == "Asha"
    kill()
    start([])
    expect book(clerk, afternoon(2)) == "Bhola"
  })
}
