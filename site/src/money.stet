// As in "₹1,23,400" or "−₹700". The digits are grouped in India's way on every phone.
pub fn rupees(amount: Int) -> Text {
  digits = "{amount.abs()}"
  var text = if amount < 0 { "−₹" } else { "₹" }
  for i, digit in digits.bytes {
    left = digits.size - i
    if i > 0 and left >= 3 and left % 2 == 1 { text.add(",") }
    text.add("{Char(digit)}")
  }

  text
}

expect [0, 600, -700, 1200, 10000, -100000, 12345678].map(rupees).join(" ")
  == "₹0 ₹600 −₹700 ₹1,200 ₹10,000 −₹1,00,000 ₹1,23,45,678"
