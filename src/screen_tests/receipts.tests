// Adding, filling in and removing a receipt, and the questions that a cell asks.
import ../samples { dinner, lisbon, trip_of }
import ../trip { Trip }
import ./screen { Screen, backspace, clear_line, down, end, escape, home, right, up }

test "a new trip asks for its currency and friends, and a new receipt for its payer and amount" {
  var screen = Screen.new(Trip.new("USD"))
  expect screen.press("").contains("Home currency: USD")
  expect not screen.press("").contains("Press f")
  expect screen.press("gbp\rQuinn\rxavi\r\r").contains("Press a to add the first receipt.")
  text = screen.press("aFerry\rx\r25\r")
  expect text.contains("1 Ferry xavi 25.00 · GBP 1 1 1\n")
  expect text.contains("Balance -12.50 +12.50\n")
  expect screen.app.field() is :tip and screen.app.prompt is none
}

test "a receipt can't be added before there's someone to pay it" {
  var screen = Screen.new(Trip.new("USD"))
  expect screen.press("{escape}a").contains("Press f to add") and screen.app.prompt is none
}

test "removing the last row moves the cursor up" {
  var screen = Screen.new(lisbon())
  expect screen.press("jjjx").contains("Removed row 4: Surf lesson")
  expect screen.selection_after("") == "3 Fish dinner"
  expect screen.press("xxxx").contains("Press a to add")
}

test "a row is filled in from left to right, and a new currency asks for its rate" {
  var screen = Screen.new(dinner())
  expect screen.press("\r home\r" + "\rb\r" + "50\t" + "10%\r" + "\reur\r")
    .contains("1 EUR in USD:")
  text = screen.press("2\r" + "=20\r" + "2\r")
  expect text.contains("1 Dinner home Ben 50.00 10% EUR 2 =20.00 2 1\n")
  expect text.contains("Balance -44.00 +66.00 -22.00\n")
}

test "a percentage tip can come before the amount, and is rounded before it's converted" {
  var screen = Screen.new(dinner())
  expect screen.press("ll{backspace}l12.5%\r").contains("1!Dinner Ann · 12.5% USD")
  text = screen.press("hh10.04\r" + "lEUR\r2\r")
  expect text.contains("Row 1: (10.04 + 1.26 tip) EUR × 2 = 22.60 USD")
  expect text.contains("This row 7.54* 7.53 7.53\n")
}

test "a percentage tip outlasts a cleared amount, and is edited as a percentage" {
  var screen = Screen.new(dinner())
  expect screen.press("lll10%\rhh{backspace}").contains("1!Dinner Ann · 10% USD")
  expect screen.press("50\r").contains("Row 1: 50.00 + 5.00 tip = 55.00 USD")
  expect screen.press("\r").contains("Tip in USD: 10%\n")
}

test "an amount that would take the tip past its limit is refused" {
  var screen = Screen.new(dinner())
  text = screen.press("lll200%\rhh9999999999.99\r")
  expect text.contains("Amount in USD: 9999999999.99\nA tip of 200% would be over")
  expect text.contains("1 Dinner Ann 30.00 200%") and text.contains("1 receipt, 90.00 USD")
}

test "an answer that's refused stays open, to be corrected or dropped" {
  var screen = Screen.new(dinner())
  expect screen.press("{end}1.5\r").contains("Cat: 1.5\nShares are whole numbers")
  expect not screen.press(backspace).contains("Shares are whole numbers")
  _ = screen.press(escape)
  expect screen.app.trip.value == dinner() and screen.app.prompt is none
  expect screen.press(each("-5\r", "$5\r")).contains("Shares are whole numbers")
}

test "Down between two amounts puts them in two rows" {
  var screen = Screen.new(dinner())
  text = screen.press("aTaxi\rBen\r20\r" + "kh50{down}60\r")
  expect text.contains("1 Dinner Ann 50.00") and text.contains("2 Taxi Ben 60.00")
  expect text.contains("Balance +13.33 +23.33 -36.66\n")
}

test "an arrow leaves a refused answer open, and stays on the cell at the grid's edge" {
  var screen = Screen.new(dinner())
  expect screen.press("ll5x{down}").contains("Amount in USD: 5x\nType an amount")
  expect screen.app.trip.value == dinner()
  expect screen.selection_after("{escape}45{up}") == "45.00" and screen.app.prompt is none
}

test "in any cell, Up or Down enters an answer as Enter does, and then moves within the column" {
  set_time_limit(120s)
  (arrow, step) = each((up, -1), (down, 1))
  (row, column) = (each(0, 1, 3), each(0, 1, 2, 3, 4, 5, 6, 11))

  // Each column takes some of these, and refuses others. JPY has no rate yet.
  for answer in ["", "2", "Ben", "EUR", "JPY", "1,5"] {
    keys = down.repeat(row) + right.repeat(column) + "\r{clear_line}{answer}"
    var by_enter = Screen.new(lisbon()), by_arrow = Screen.new(lisbon())
    after_enter = by_enter.frame_after(keys + "\r").text()
    after_arrow = by_arrow.frame_after(keys + arrow).text()
    expect by_arrow.app.trip == by_enter.app.trip and by_arrow.app.prompt == by_enter.app.prompt
    if by_enter.app.prompt is none {
      expect by_arrow.app.cursor.row == (row + step).clamp(0, 3)
      expect by_arrow.app.cursor.column == column
    } else {
      expect after_arrow == after_enter and by_arrow.app.cursor.row == row
    }
  }
}

test "Up or Down enters a new receipt's amount too" {
  (arrow, cell) = each((up, "30.00"), (down, "20.00"))
  var screen = Screen.new(dinner())
  expect screen.selection_after("aTaxi\r\r20{arrow}") == cell and screen.app.prompt is none
  expect screen.press("").contains("2 receipts, 50.00 USD")
}

test "Up and Down do nothing in the other questions" {
  var screen = Screen.new(lisbon())
  text = screen.press(
    "j" + each("aTea", "aTea\rBen", "fGus", "{end}nFi", "ceur", "ceur\ryes", "p\r5", "paAnn")
  )
  expect screen.press(each(up, down)) == text
}

test "an empty answer keeps the payer and the currency" {
  var screen = Screen.new(dinner())
  _ = screen.press("l\r\rll\r\r")
  expect screen.app.trip.value == dinner() and screen.app.prompt is none
}

test "single keys change the payer and who joined" {
  var screen = Screen.new(dinner())
  expect screen.press("l  ").contains("Dinner Cat") and screen.press(" ").contains("Dinner Ann")
  expect screen.press("{end} ").contains("USD 1 1 1 ·\n")
  expect screen.press(" h{backspace}h3\r").contains("USD 1 3 · 1\n")
  expect screen.press("e").contains("USD 1 3 1 1\n")
  expect screen.press("e").contains("USD 1 · · ·\n")
}

test "a rate and a title are edited from their own text, and only the title can be cleared" {
  var screen = Screen.new(trip_of(["Ann", "Ben"], ["Tea | Ann | 30 | | EUR | 1.1"]))
  _ = screen.press("lllll\r")
  expect screen.app.prompt?.draft == "1.1"
  expect screen.press("{clear_line}\r").contains("1 EUR in USD:\nType a rate")
  _ = screen.press("{escape}{home}\r")
  expect screen.app.prompt?.draft == "Tea"
  expect screen.press("{clear_line}\r").contains("1 receipt, 33.00 USD")
  expect screen.app.trip.receipts[0].title == ""
}

test "a payer and a currency are offered, and what I type replaces them" {
  (keys, question, typed) = each(("l", "Paid by: Ann\n", "Ben"), ("llll", "Currency: USD\n", "eur"))
  var screen = Screen.new(dinner())
  expect screen.press("{keys}\r").contains(question)
  _ = screen.press(typed)
  expect screen.app.prompt?.draft == typed
}
