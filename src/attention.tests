import test_tabs { css }
import server/scenarios
import ./helpers/gate { book, march, morning, open_gate }
import ./helpers/payroll { figures, month, needing, officer_at, open_with_fee }
import ./helpers/users { signed_in }
import ./main { play }
import ./canceling
import ./fees
import ./marks

with scenarios

test "a drive needs attention from its day until it's marked or ends" {
  play(() => {
    (clerk, _) = open_with_fee()
    _ = book(clerk, morning(1), times: 3)
    _ = book(clerk, morning(2))
    expect needing(clerk, 3) == [1, 2, 3]
    clerk.send(Server.marks.mark(1))
    clerk.send(Server.canceling.cancel(2))
    expect needing(clerk, 3) == [3]
    _ = clerk.send(Server.canceling.hand_on(3))
    expect needing(clerk, 3) == [5]
    expect needing(officer_at("03-02T00:01"), 3) == [5, 4]
  })
}

test "a month lists the drives in it or before it, and none after it" {
  play(() => {
    _ = open_gate()
    var officer = officer_at("03-31T09:00")
    _ = book(officer, morning(31), times: 2)
    _ = book(officer, Need { day: month(4).first_day(), shift: :morning }, times: 2)
    officer = officer_at("04-01T09:00")
    expect officer.send(Server.marks.mark_all([2, 4])) == 2
    expect [2, 3, 4, 5].map(it => needing(officer, it)) == [[], [1, 2], [1, 3, 2, 4], [1, 3, 2, 4]]
  })
}

test "a marked drive with no fee counts as ₹0, and needs attention until it has one"
    with test_tabs {
  play(() => {
    (clerk, officer) = (open_gate(), signed_in("admin"))
    _ = book(clerk, morning(1), times: 2)
    clerk.send(Server.marks.mark(1))
    if each(false, true) { officer.send(Server.fees.set(march(2), 900)) }
    expect figures(clerk, 3) == "Asha 1 0 0 0, 0"
    tab = clerk.open_tab("/pay")
    expect tab.is_visible("2 drives need attention")
      and tab.texts(css(".attention tbody td")) == [
        "1 Mar 2027, morning", "2 Bhola", "Mehta", "Not marked",
        "1 Mar 2027, morning", "1 Asha", "Mehta", "No fee",
      ]

    officer.send(Server.fees.set(march(1), 500))
    expect figures(clerk, 3) == "Asha 1 500 0 500, 500" and needing(clerk, 3) == [2]
    clerk.send(Server.marks.mark(2))
    tab.reload()
    expect tab.count(css(".attention")) == 0
  })
}

test "a long list comes in pages" with test_tabs {
  play(() => {
    clerk = open_gate()
    for day in 1..=7 { _ = book(clerk, morning(day), times: 4) }
    tab = officer_at("04-08T09:00").open_tab("/pay?month=2027-03")
    expect tab.is_visible("28 drives need attention")
      and tab.count(css(".attention tbody tr")) == 25
    tab.click("Next page")
    expect tab.texts(css(".attention .guide-name")) == ["2 Bhola", "3 Champa", "4 Dinesh"]
    expect tab.is_visible("Pay for March 2027")
  })
}
