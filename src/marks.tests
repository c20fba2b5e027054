import tasks
import test_tabs { css }
import server/saved_state
import server/scenarios { TestClient, wait }
import ./drive { Need }
import ./drives { ListedDrive }
import ./helpers/gate { afternoon, as_guide, asha, bhola, book, march, morning, open_gate }
import ./helpers/payroll { figures, open_with_fee }
import ./helpers/users { invited, signed_in }
import ./main { play }
import ./canceling
import ./days_away
import ./leaving
import ./line
import ./register

with scenarios

fn morning_drives(client: TestClient, day: Int = 1) -> List<ListedDrive> {
  client.send(Server.drives.sheet(march(day))).shifts[0].drives
}

fn markers(client: TestClient) -> List<Text> {
  morning_drives(client).map(shown => shown.mark?.name else "nobody")
}

test "nobody can cancel a marked drive or hand it on, on its day or later" {
  play(() => {
    (clerk, officer) = (open_gate(), signed_in("admin"))
    _ = book(clerk, morning(1))
    clerk.send(Server.marks.mark(1))
    wait(each(0h, 24h))
    refusal = "That drive has gone out, so it can't be canceled or handed on."
    for client in [clerk, officer] {
      expect client.send(Server.canceling.cancel(1)) fails e and e.message == refusal
      expect client.send(Server.canceling.hand_on(1)) fails e and e.message == refusal
    }
  })
}

test "no refusal suggests handing on a drive that has gone out" {
  play(() => {
    (clerk, officer) = (open_gate(), signed_in("admin"))
    _ = book(clerk, morning(1), times: 2)
    _ = book(clerk, Need { ..afternoon(1), asked_for: asha })
    clerk.send(Server.marks.mark(each(1, 3)))
    expect clerk.send(Server.days_away.add(asha, march(1), march(3), "")) fails e
      and e.message == "Asha went out on a drive on 1 March, so wasn't away that day."
    expect officer.send(Server.leaving.take_off(asha)) fails e
      and e.message == "Asha went out on a drive today. Wait until tomorrow."

    // Bhola's drive isn't marked.
    expect clerk.send(Server.days_away.add(bhola, march(1), none, "")) fails e
      and e.message.contains("hand it on")
    expect officer.send(Server.leaving.take_off(bhola)) fails e and e.message.contains("Hand it on")
    wait(10h)
    officer.send(Server.leaving.take_off(asha))
  })
}

test "nobody marks a drive that's canceled, handed on, for a later day or not there" {
  play(() => {
    (clerk, officer) = (open_gate(), signed_in("admin"))
    _ = book(clerk, morning(1), times: 2)
    _ = book(clerk, morning(2))
    clerk.send(Server.canceling.cancel(1))
    _ = clerk.send(Server.canceling.hand_on(2))
    refusals = [
      (1, "That drive has already been canceled."),
      (2, "That drive has already been handed on."),
      (3, "That drive is for a later day, so it can't have gone out yet."),
      (9, "There's no such drive."),
    ]
    for (number, refusal) in refusals {
      for client in [clerk, officer] {
        expect client.send(Server.marks.mark(number)) fails e and e.message == refusal
      }
    }
  })
}

test "a clerk marks a drive until midnight in India, an officer afterwards, and a guide never" {
  play(() => {
    (clerk, officer) = (open_gate(), signed_in("admin"))
    _ = book(clerk, morning(1), times: 2)
    expect as_guide(clerk, asha).send(Server.marks.mark(1)) fails e and e.kind is :forbidden
    wait(569m)
    clerk.send(Server.marks.mark(1))
    wait(2m)
    expect clerk.send(Server.marks.mark(2)) fails e
      and e.message == "That day has passed, so only an officer can mark its drives."
    officer.send(Server.marks.mark(2))
    expect markers(clerk) == ["Meena", "Range Officer"]
  })
}

test "marking a drive again changes nothing" {
  play(() => {
    clerk = open_gate()
    _ = book(clerk, morning(1))
    clerk.send(Server.marks.mark(1))
    first = morning_drives(clerk)
    wait(1h)
    signed_in("admin").send(Server.marks.mark(1))
    expect morning_drives(clerk) == first
  })
}

test "only an officer removes a mark, and neither step changes a turn" {
  play(() => {
    (clerk, officer) = (open_gate(), signed_in("admin"))
    _ = book(clerk, morning(1), times: 2)
    turns = (clerk.send(Server.line.current()), clerk.send(Server.register.page(none)))
    clerk.send(Server.marks.mark(1))
    expect (clerk.send(Server.line.current()), clerk.send(Server.register.page(none))) == turns
    expect clerk.send(Server.marks.remove(1)) fails e and e.kind is :forbidden
    officer.send(Server.marks.remove(1))
    expect (clerk.send(Server.line.current()), clerk.send(Server.register.page(none))) == turns
    expect markers(clerk) == ["nobody", "nobody"]
    expect officer.send(Server.marks.remove(each(1, 2))) fails e
      and e.message == "That drive isn't marked as gone out."
  })
}

test "a drive's menu offers just what may be done, and its history has every step" with test_tabs {
  play(() => {
    (clerk, officer) = open_with_fee()
    _ = book(clerk, morning(1))
    (menu, items) = ("Change Asha's morning drive", css("[role=menuitem]"))
    wait(24h)
    late = clerk.open_tab("/drives?day=2027-03-01")
    expect not late.is_visible(menu) and not late.is_visible("Mark the morning as gone out")

    tab = officer.open_tab("/drives?day=2027-03-01")
    tab.click(menu)
    expect tab.texts(items) == ["Mark as gone out", "Cancel the drive"]
    tab.click("Mark as gone out")
    wait(1h)
    for answer in ["Keep it", "Yes, remove it"] {
      expect tab.is_visible("Gone out")
      tab.click(menu)
      expect tab.texts(items) == ["Remove the mark"]
      tab.click("Remove the mark")
      tab.click(answer)
    }

    expect not tab.is_visible("Gone out")
    wait(1h)
    officer.send(Server.canceling.cancel(1))
    tab.reload()
    tab.click(css(".drive summary"))
    expect tab.texts(css(".history")) == [
      "Entered by Meena on 1 Mar at 14:30, as Asha's turn in round 1.",
      "Marked as gone out by Range Officer on 2 Mar at 14:30.",
      "Mark removed by Range Officer on 2 Mar at 15:30.",
      "Canceled by Range Officer on 2 Mar at 16:30, which gave that turn back.",
    ]
    expect figures(clerk, 3) == "0" and book(clerk, morning(2)) == "Asha"
  })
}

test "a clerk marks today's drive from its menu, and is then offered nothing more" with test_tabs {
  play(() => {
    clerk = open_gate()
    _ = book(clerk, morning(1))
    _ = book(clerk, morning(2))
    expect not as_guide(clerk, asha).open_tab("/drives").is_visible("Mark the morning as gone out")
    tab = clerk.open_tab("/drives")
    tab.click("Change Asha's morning drive")
    tab.click("Mark as gone out")
    tab.click(css(".drive summary"))
    expect tab.is_visible("Marked as gone out by Meena on 1 Mar at 14:30.")
    expect not tab.is_visible("Change Asha's morning drive")
    expect tab.is_disabled("Mark the morning as gone out")

    tab.click("The next day")
    tab.click("Change Bhola's morning drive")
    expect tab.texts(css("[role=menuitem]")) == ["Bhola can't come", "Cancel the drive"]
    expect not tab.is_visible("Mark the morning as gone out")
  })
}

test "a shift's button marks just the drives that were shown and still stand" with test_tabs {
  play(() => {
    (clerk, other) = (open_with_fee().0, invited("Suresh", :clerk).0)
    _ = book(clerk, morning(1), times: 3)
    tab = clerk.open_tab("/drives")
    tab.click("Mark the morning as gone out")
    tab.click("Not yet")
    tab.click("Mark the morning as gone out")
    expect tab.is_visible("Mark 3 drives as gone out?")
    other.send(Server.canceling.cancel(2))
    expect book(other, morning(1)) == "Bhola" and book(other, afternoon(1)) == "Dinesh"
    wait(10s)
    expect tab.count(css(".drive")) == 5
    tab.click("Yes, gone out")
    expect tab.is_visible("2 drives were marked as gone out.")
    expect markers(clerk) == ["Meena", "nobody", "Meena", "nobody"]
    expect figures(clerk, 3) == "Asha 1 600 0 600, Champa 1 600 0 600, 1200"

    // Its clerk is still told if another has left nothing to mark.
    tab.click("Mark the morning as gone out")
    other.send(Server.marks.mark(4))
    wait(10s)
    tab.click("Yes, gone out")
    expect tab.is_visible("0 drives were marked as gone out.")
    expect markers(clerk) == ["Meena", "nobody", "Meena", "Suresh"]
  })
}

test "marking several drives counts each once, and marks none if one is refused" {
  play(() => {
    clerk = open_gate()
    _ = book(clerk, morning(1), times: 2)
    _ = book(clerk, morning(2))
    expect clerk.send(Server.marks.mark_all([1, each(3, 9)])) fails _
    expect clerk.send(Server.marks.mark_all([1, 1])) == 1
    wait(24h)
    expect clerk.send(Server.marks.mark_all([3, 2])) fails e and e.kind is :forbidden
    expect signed_in("admin").send(Server.marks.mark_all([1, 2, 3])) == 2
  })
}

test "a drive that a wrong clock let into a closed month can't be marked" {
  entered = Stamp { user_id: "clerk", at: march(1).start_of_day() }
  saved = Drive { party: "Mehta", need: morning(1), guide: asha, round: 1, passed: [], entered }
  var db = State {}
  db.closed.put(march(1).year_month(), state.Closing { stamp: entered, allowance: 0 })
  db.drives.put(1, saved)
  tx = saved_state.fake_tx("clerk", entered.at, Role.clerk.rank())
  expect put_mark(tx.role, edit db, tx, 1, saved) fails e and e.message.contains("month was closed")
}

// Each value of `_order` gets another order of the calls, on top of those that `simulate` tries.
test "of two clerks who mark and end one drive at once, just one succeeds" (_order: u64) {
  set_time_limit(120s)
  play(() => {
    clerks = [open_gate(), invited("Suresh", :clerk).0]
    _ = book(clerks[0], morning(1))
    hands_on = each(false, true)
    simulate(only: [], () => {
      done = tasks.map_index(
        2,
        i => {
          if i == 0 {
            clerks[i].send(Server.marks.mark(1))
          } else if hands_on {
            _ = clerks[i].send(Server.canceling.hand_on(1))
          } else {
            clerks[i].send(Server.canceling.cancel(1))
          }

          true
        } catch e {
          expect e.kind is :invalid
          false
        },
      )

      shown = morning_drives(clerks[0])[0]
      expect done[0] != done[1] and done == [shown.mark is not none, shown.ending is not none]
    })
  })
}
