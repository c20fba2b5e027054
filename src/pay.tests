import test_tabs { css }
import server/scenarios
import ./helpers/gate { as_guide, asha, bhola, book, morning, open_gate }
import ./helpers/payroll { drive_through_march, figures, needing, officer_at, open_with_fee }
import ./main { play }
import ./canceling
import ./leaving
import ./marks

with scenarios

test "only a marked drive earns anything" {
  play(() => {
    (clerk, _) = open_with_fee()
    expect book(clerk, morning(1), times: 3) == "Asha Bhola Champa"
    clerk.send(Server.marks.mark(1))
    clerk.send(Server.canceling.cancel(2))
    expect book(clerk, morning(2)) == "Bhola"
    expect figures(clerk, 3) == "Asha 1 600 0 600, 600" and needing(clerk, 3) == [3]
    expect figures(clerk, 2) == "0" and figures(clerk, 4) == "0"
  })
}

test "a drive that's handed on pays the guide who took it, even once they've left the line" {
  play(() => {
    (clerk, _) = open_with_fee()
    _ = book(clerk, morning(1))
    expect clerk.send(Server.canceling.hand_on(1)).name == "Bhola"
    clerk.send(Server.marks.mark(2))
    officer_at("03-02T09:00").send(Server.leaving.take_off(bhola))
    guide = as_guide(clerk, asha)
    expect figures(guide, 3) == "Bhola 1 600 0 600, 600" and needing(guide, 3).is_empty()
  })
}

test "each drive earns the fee of its own day, and a row leads to its drives" with test_tabs {
  play(() => {
    tab = drive_through_march().open_tab("/pay")
    expect tab.is_visible("Pay for March 2027")
    expect tab.texts(css(".pay-sheet tbody td")) == [
      "1 Asha", "2", "₹1,300", "₹0", "₹1,300",
      "2 Bhola", "1", "₹600", "₹0", "₹600",
      "3 Champa", "1", "₹700", "₹0", "₹700",
    ]
    expect tab.texts(css(".grand-total")) == ["Grand total ₹2,600"]

    tab.click("1 Asha")
    expect tab.texts(css("tbody td"))
      == ["10 Mar 2027, morning", "Mehta", "₹600", "31 Mar 2027, morning", "Mehta", "₹700"]
    expect tab.texts(css(".grand-total")) == ["Total ₹1,300"]
    tab.click("10 Mar 2027, morning")
    expect tab.address() == "/drives?day=2027-03-10" and tab.is_visible("Gone out")
  })
}

test "a guide with no drives has no pay, and an unknown number has no page" with test_tabs {
  play(() => {
    tab = open_gate().open_tab("/pay/2027-03/4")
    expect tab.is_visible("They have no pay in this month.")
    expect tab.texts(css(".grand-total")) == ["Total ₹0"]
    tab.visit("/pay/2027-03/9")
    expect tab.is_visible("There's no guide with that number.")
  })
}

test "the screen opens at India's month, and shows any other" with test_tabs {
  play(() => {
    _ = drive_through_march()
    tab = officer_at("04-01T00:01").open_tab("/pay")
    expect tab.is_visible("Pay for April 2027")
      and tab.is_visible("Nobody has any pay in this month.")
    tab.click("The month before")
    expect tab.texts(css(".grand-total")) == ["Grand total ₹2,600"]
    tab.click("The next month")
    expect tab.texts(css(".grand-total")) == ["Grand total ₹0"]
    tab.type("Month", "2026-03")
    tab.press("enter")
    expect tab.is_visible("Pay for March 2026")
      and tab.texts(css(".grand-total")) == ["Grand total ₹0"]
  })
}
