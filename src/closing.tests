import calls { Edit }
import test_tabs { css }
import server/scenarios { wait }
import ./drive { Need }
import ./helpers/gate { as_guide, asha, book, march, morning, open_gate }
import ./helpers/payroll {
  close_march, drive_through_march, figures, month, needing, officer_at, open_with_fee, try_closing,
}
import ./helpers/users { signed_in }
import ./main { play }
import ./pay
import ./canceling
import ./fees
import ./guides
import ./marks

with scenarios

test "only an officer closes a month, once it has ended and no drive needs attention" {
  play(() => {
    _ = drive_through_march()
    expect try_closing(officer_at("03-31T23:59"), 3) == "March 2027 hasn't ended yet."
    officer = officer_at("04-01T00:01")
    expect try_closing(officer, 3) == "March 2027 can't be closed while 1 drive needs attention."
    expect needing(officer, 3) == [4]
    officer.send(Server.marks.mark(4))
    expect try_closing(signed_in("Meena"), 3) == "Only an officer can do that."
    expect try_closing(officer, 3) == "closed"
  })
}

test "a closed month keeps its figures and its fees, and isn't closed again" {
  play(() => {
    officer = close_march()
    expect officer.send(
      Server.fees.set(each(march(31), march(1), month(1).first_day()), 800)
    ) fails e and e.message == "March 2027 is closed, so a fee has to start after it."
    expect figures(officer, 3)
      == "Asha 2 1300 0 1300, Bhola 1 600 0 600, Champa 1 700 0 700, Dinesh 1 700 0 700, 3300"
    expect try_closing(officer, 3) == "March 2027 is already closed."
  })
}

test "months close in order, and not while a drive has no fee" {
  play(() => {
    clerk = open_gate()
    _ = book(clerk, morning(1))
    clerk.send(Server.marks.mark(1))
    officer = officer_at("05-01T09:00")
    expect try_closing(officer, 3) == "March 2027 can't be closed while 1 drive needs attention."
    officer.send(Server.fees.set(march(1), 500))
    expect try_closing(officer, 4) == "March 2027 is still open, and has to be closed first."
    expect try_closing(officer, 3) == "closed" and figures(officer, 3) == "Asha 1 500 0 500, 500"
    expect try_closing(officer, 4) == "closed" and figures(officer, 4) == "0"
  })
}

test "the first month is that of the earliest drive, even one that's entered later and canceled" {
  play(() => {
    (clerk, officer) = open_with_fee()
    refusal = "There's nothing to close before the first drive."
    expect try_closing(officer, 2) == refusal
    _ = officer_at("03-20T09:00")
    _ = book(clerk, Need { day: month(4).first_day(), shift: :morning })
    _ = book(clerk, morning(20))
    clerk.send(Server.canceling.cancel(2))
    later = officer_at("05-01T09:00")
    expect try_closing(later, 4) == "March 2027 is still open, and has to be closed first."
    expect [2, 3, 2].map(it => try_closing(later, it)) == [refusal, "closed", refusal]
  })
}

test "a guide can't close a month, and an officer closes only the figures that they saw" {
  play(() => {
    (clerk, _) = open_with_fee()
    _ = as_guide(clerk, asha)
    _ = book(clerk, morning(1))
    clerk.send(Server.marks.mark(1))
    officer = officer_at("04-01T09:00")
    closing = Server.closing.close(Seen.of(officer.send(Server.pay.sheet(month(3)))))
    expect signed_in("Asha").send(closing) fails e and e.kind is :forbidden
    officer.send(Server.fees.set(march(1), 6000))
    expect officer.send(closing) fails e and e.code == "changed_elsewhere"
    expect officer.send(Server.pay.sheet(month(3))).closed is none
  })
}

test "an officer is told why a month can't be closed, and is asked before it is" with test_tabs {
  play(() => {
    _ = drive_through_march()
    officer = officer_at("04-01T00:01")
    tab = officer.open_tab("/pay")
    expect tab.is_disabled("Close the month") and tab.is_visible("April 2027 hasn't ended yet.")
    tab.click("The month before")
    expect tab.is_disabled("Close the month")
      and tab.is_visible("March 2027 can't be closed while 1 drive needs attention.")
    tab.click("20 Mar 2027, morning")
    tab.click("Mark the morning as gone out")
    tab.click("Yes, gone out")
    tab.visit("/pay")
    tab.click("The month before")
    expect not signed_in("Meena").open_tab("/pay?month=2027-03").is_visible("Close the month")
    for answer in ["Keep it open", "Yes, close it"] {
      expect tab.texts(css(".sheet-status")) == ["Not closed"]
      tab.click("Close the month")
      expect tab.is_visible("Close March 2027 at ₹3,300?")
      tab.click(answer)
    }

    expect tab.is_visible("March 2027 is closed.") and not tab.is_visible("Close the month")
    expect tab.texts(css(".sheet-status")) == ["Closed by Range Officer on 1 Apr 2027 at 00:01"]
  })
}

test "a month isn't closed if its total changes behind the question" with test_tabs {
  play(() => {
    drive_through_march().send(Server.marks.mark(4))
    tab = officer_at("04-01T09:00").open_tab("/pay?month=2027-03")
    tab.click("Close the month")
    signed_in("admin").send(Server.fees.set(march(16), 7000))
    wait(10s)
    tab.click("Yes, close it")
    expect tab.texts(css(".sheet-status")) == ["Not closed"]
    tab.click("Close the month")
    expect tab.is_visible("Close March 2027 at ₹22,200?")
    tab.click("Yes, close it")
    expect tab.is_visible("March 2027 is closed.")
  })
}

test "a printout has its month, the sheet, whether it's closed and a column to sign in"
    with test_tabs {
  play(() => {
    officer = close_march()
    officer.send(Server.marks.remove(3))
    long_name = "Champa Venkatanarasimha Rajuvaripeta, of Khatia village near the north gate"
    _ = officer.send(Server.guides.rename(3, Edit.of<state.UserName>("Champa", long_name)))
    (address, heading, status): (Href, Str, Str) = each(
      ("/pay?month=2027-03", "Pay for March 2027", "Closed"),
      ("/pay", "Pay for April 2027", "Not closed"),
    )
    tab = officer.open_tab(address)
    controls = ["Print", "Set a fee", "Month", "Sign out"]
    expect controls.all(it => tab.is_visible(it)) and not tab.is_visible("Signature")
    tab.resize(700, 1000)
    tab.set_printing(true)
    expect tab.texts(css("h1")) == [heading]
    expect tab.is_visible("Signature") and tab.is_visible(status)
    expect not tab.is_visible(css("button, input, nav, .attention, .fees, .allowance"))
    expect not tab.overflows_horizontally(css(".pay-sheet"))
  })
}
