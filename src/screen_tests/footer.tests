// What the footer shows.
import ../samples { dollars, hotel, trip_of, with_payments }
import ./screen { Screen }

test "the footer shows the cursor's row, and who is ahead or behind" {
  var screen = Screen.new(
    trip_of(
      ["Ann", "Ben", "Cat", "Dev"],
      [
        "Taxi   | Ann | 10   |     | USD | 1   | 1 | 1    | 1 |",
        "Dinner | Ben | 1000 | 10% | EUR | 1.5 |   | =400 | 1 |",
      ],
    )
  )
  expect screen.press("").contains("Row 1: 10.00 USD * has a leftover cent\n")
  expect screen.press("").contains("This row 3.34* 3.33 3.33 ·\n")
  expect screen.press("j").contains("""
    Row 2: (1,000.00 + 100.00 tip) EUR × 1.5 = 1,650.00 USD
    In USD Ann Ben Cat Dev
    This row · 660.00 990.00 ·
    Paid 10.00 1,650.00 0.00 0.00
    Used 3.34 663.33 993.33 0.00
    Balance +6.66 +986.67 -993.33 0.00
    ahead ahead behind square
    """)
}

test "the footer gains a line for what's been repaid" {
  var screen = Screen.new(with_payments(hotel(), [dollars(2, 1, 60)]))
  expect screen.press("").contains("""
    Paid 100.00 60.00 0.00 0.00
    Used 0.00 0.00 70.00 90.00
    Repaid 0.00 -60.00 +60.00 0.00
    Balance +100.00 0.00 -10.00 -90.00
    ahead square behind behind
    """)
  screen.proofread_after("")
}

test "the footer says why a row isn't counted" {
  (row, reason) = each(
    ("Taxi|Ann", "it needs an amount"),
    ("Taxi|Ann|10||EUR", "it needs a rate for EUR"),
    ("Taxi|Ann|10||USD|1|", "nobody has a part in it"),
    ("Taxi|Ann|10||USD|1|=12", "the fixed amounts are 2.00 USD too much"),
    ("Taxi|Ann|10||USD|1|=7", "3.00 USD is left, and nobody has a share"),
    ("Taxi|Ann|9999999999||EUR|2", "its total is over 9,999,999,999.99"),
  )
  var screen = Screen.new(trip_of(["Ann"], [row]))
  expect screen.press("").contains("Row 1 isn't counted: {reason}.")
}

test "a short screen's footer drops its details, then its balances, and then the rest" {
  (rows, has_payment) = (each(8..=16), each(false, true))
  trip = trip_of(["Ann", "Ben"], ["Tea | Ann | 30"])
  var screen =
    Screen.new(if has_payment { with_payments(trip, [dollars(1, 0, 5)]) } else { trip }, (80, rows))

  summary = "Row 1: 30.00 USD\n"
  names = "In USD Ann Ben\n"
  spending = "This row 15.00 15.00\nPaid 30.00 0.00\nUsed 15.00 15.00\n"
  repaid = if has_payment { "Repaid -5.00 +5.00\n" } else { "" }
  balances = if has_payment { "Balance +10.00 -10.00\n" } else { "Balance +15.00 -15.00\n" }
  expected: Text = if rows >= if has_payment { 16 } else { 15 } {
    summary + names + spending + repaid + balances + "ahead behind\n"
  } else if rows >= 11 {
    summary + names + balances
  } else if rows >= 9 {
    summary
  } else {
    ""
  }

  // The header and the grid are above it, and the hint and the keys are below.
  sections = screen.press("").split_text("─".repeat(80) + "\n").list()
  expect sections[2..sections.size - 1].join("") == expected
}
