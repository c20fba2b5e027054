// What happens when a mark is removed in a month that has been closed.
import test_tabs { css }
import server/scenarios { wait }
import ./drive { Need }
import ./helpers/gate { book }
import ./helpers/payroll {
  close_march, figures, month, needing, officer_at, open_with_fee, try_closing,
}
import ./main { play }
import ./pay
import ./canceling
import ./fees
import ./marks

with scenarios

const champas_drive = 3  // On 16 March, for ₹700.

test "what was paid for a drive is taken back once, unless it's marked again" {
  play(() => {
    in_march = close_march().send(Server.pay.sheet(month(3)))
    officer = officer_at("04-02T09:00")
    officer.send(Server.marks.remove(champas_drive))
    expect officer.send(Server.pay.sheet(month(3))) == in_march and in_march.total == 3300
    expect figures(officer, 4) == "Champa 0 0 -700 -700, -700" and figures(officer, 5) == "0"
    expect needing(officer, 4) == [champas_drive] and needing(officer, 3).is_empty()

    officer.send(Server.marks.mark(champas_drive))
    expect figures(officer, 4) == "0" and officer.send(Server.pay.sheet(month(3))) == in_march

    officer.send(Server.marks.remove(champas_drive))
    officer.send(Server.canceling.cancel(champas_drive))
    expect book(officer, Need { day: month(4).first_day().with_day(2), shift: :morning })
      == "Champa"
    officer.send(Server.marks.mark(6))
    expect figures(officer, 4) == "Champa 1 800 -700 100, 100"

    later = officer_at("05-01T09:00")
    expect try_closing(later, 4) == "closed" and figures(later, 4) == "Champa 1 800 -700 100, 100"
    expect figures(later, 5) == "0" and later.send(Server.pay.sheet(month(3))) == in_march
  })
}

test "the earliest open month takes it back, and can't be closed until the drive is dealt with" {
  play(() => {
    _ = close_march()
    officer = officer_at("06-10T09:00")
    expect try_closing(officer, 4) == "closed"
    officer.send(Server.marks.remove(champas_drive))
    expect [4, 5, 6].map(it => figures(officer, it)) == ["0", "Champa 0 0 -700 -700, -700", "0"]
    expect try_closing(officer, 5) == "May 2027 can't be closed while 1 drive needs attention."
    officer.send(Server.canceling.cancel(champas_drive))
    expect try_closing(officer, 5) == "closed"
    expect [4, 5, 6].map(it => figures(officer, it)) == ["0", "Champa 0 0 -700 -700, -700", "0"]
  })
}

test "a mark that's removed in an open month makes no correction, though that month has ended" {
  play(() => {
    officer = close_march()
    _ = book(officer, Need { day: month(4).first_day(), shift: :morning })
    officer.send(Server.marks.mark(6))
    later = officer_at("05-02T09:00")
    later.send(Server.marks.remove(6))
    expect figures(later, 4) == "0" and figures(later, 5) == "0"
  })
}

test "a guide whose correction cancels out their earnings still has a row" {
  play(() => {
    officer = close_march()
    officer.send(Server.fees.set(month(4).first_day(), 700))
    _ = book(officer, Need { day: month(4).first_day(), shift: :morning, asked_for: 3 })
    officer.send(Server.marks.mark(6))
    officer.send(Server.marks.remove(champas_drive))
    expect figures(officer, 4) == "Champa 1 700 -700 0, 0"
  })
}

test "the screens show a correction, and the drive behind it" with test_tabs {
  play(() => {
    officer = close_march()
    officer.send(Server.marks.remove(champas_drive))
    tab = officer.open_tab("/pay")
    expect tab.texts(css(".pay-sheet tbody td")) == ["3 Champa", "0", "₹0", "−₹700", "−₹700"]
    expect tab.texts(css(".grand-total")) == ["Grand total −₹700"]
    tab.click(css(".pay-sheet a"))
    expect tab.texts(css("tbody a, tbody .badge, tbody td:last-child"))
      == ["16 Mar 2027, morning", "Correction", "−₹700"]
    tab.visit("/pay/2027-03/3")
    expect tab.texts(css("tbody td")) == ["16 Mar 2027, morning", "Mehta", "₹700"]
  })
}

test "January takes back what December paid" with test_tabs {
  play(() => {
    _ = open_with_fee()
    officer = officer_at("12-31T09:00")
    expect book(officer, Need { day: month(12).last_day(), shift: :morning }) == "Asha"
    officer.send(Server.marks.mark(1))
    wait(24h)
    expect try_closing(officer, 12) == "closed"
    officer.send(Server.marks.remove(1))

    tab = officer.open_tab("/pay")
    expect tab.texts(css("h1")) == ["Pay for January 2028"]
    expect tab.texts(css(".pay-sheet tbody td")) == ["1 Asha", "0", "₹0", "−₹600", "−₹600"]
    tab.click("The month before")
    expect tab.texts(css(".grand-total")) == ["Grand total ₹600"]
  })
}
