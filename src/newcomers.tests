// The turns that a guide has on joining the line, or coming back to it.
import test_tabs { css }
import server/scenarios { TestClient }
import ./drive { Need }
import ./helpers/gate {
  asha, bhola, book, book_daily, champa, dinesh, esha, march, missed_rounds, morning, open_gate,
}
import ./helpers/users { signed_in }
import ./main { play }
import ./days_away
import ./guides
import ./leaving

with scenarios

// What the register shows for Esha in rounds 1 to 6.
fn eshas_turns(clerk: TestClient) -> Text {
  clerk.open_tab("/register?from=1").texts(css("tbody tr:nth-child({esha}) .turn")).join(" | ")
}

test "a newcomer, or a guide who is put back, has the rounds before one that went by early"
    with test_tabs {
  play(() => {
    (clerk, officer) = (open_gate(), signed_in("admin"))
    is_put_back = each(false, true)
    if is_put_back {
      officer.send(Server.leaving.take_off(clerk.send(Server.guides.add("Esha", []))))
    }

    for day in 2..=5 { _ = book(clerk, Need { ..morning(day), asked_for: dinesh }) }
    for guide in [asha, bhola, champa] {
      clerk.send(Server.days_away.add(guide, march(20), none, ""))
    }

    expect book(clerk, morning(20)) == "Dinesh"
    if is_put_back {
      officer.send(Server.leaving.put_back(esha))
    } else {
      _ = clerk.send(Server.guides.add("Esha", []))
    }

    expect eshas_turns(clerk) == "To come | To come | To come | To come | Not in line | To come"
    expect book_daily(clerk, [6, 7, 8, 9]) == "Asha Bhola Champa Esha"
  })
}

test "a newcomer has no turn in the rounds that most guides missed" with test_tabs {
  play(() => {
    clerk = open_gate()
    absent = [asha, bhola, champa]
    for guide in absent {
      clerk.send(Server.days_away.add(guide, march(2), march(10), ""))
    }

    expect book_daily(clerk, [2, 3, 4]) == "Dinesh Dinesh Dinesh"
    for guide in absent { expect missed_rounds(clerk, guide) == [2, 3] }

    _ = clerk.send(Server.guides.add("Esha", []))
    expect eshas_turns(clerk) == "To come | Not in line | Not in line | To come | To come | To come"
    expect book_daily(clerk, [11, 12, 13, 14, 15, 16, 17, 18])
      == "Asha Bhola Champa Esha Asha Bhola Champa Dinesh"
  })
}
