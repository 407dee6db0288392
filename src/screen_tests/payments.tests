// The questions that record any payment, or correct one.
import ../payment { Payment }
import ../samples { dollars, euros, hotel, lisbon, trip_of, with_payments }
import ../trip { Trip }
import ./screen { Screen, clear_line, end, escape }

test "a records any payment, and asks for a rate only if it's foreign" {
  var screen = Screen.new(hotel())
  for (keys, question) in [
    ("pa", "Who paid:\n"),
    ("Dan\r", "Who was paid:\n"),
    ("Ann\r", "Amount:\n"),
    ("20.05\r", "Currency: USD\n"),
    ("eur\r", "1 EUR in USD:\n"),
    ("\r", "Type a rate"),
    ("1.1\r", "Recorded: Dan paid Ann 20.05 EUR."),
  ] {
    expect screen.press(keys).contains(question)
  }

  expect screen.selection_after("") == "Dan  paid  Ann  20.05 EUR  × 1.1 = 22.06 USD"
  expect screen.entries("pays")
    == ["Cat pays Ann 10.00 USD", "Cat pays Ben 60.00 USD", "Dan pays Ann 67.94 USD"]
  expect screen.press("ac\rb\r5\r\r").contains("Recorded: Cat paid Ben 5.00 USD.")
  expect screen.press("uu").contains("Undone") and screen.app.trip.value == hotel()
}

test "a new payment is offered the last receipt's rate, and never another payment's" {
  var screen = Screen.new(lisbon())
  expect screen.press("paa\rb\r10\reur\r").contains("1 EUR in USD: 1.09\n")
  _ = screen.press("2\r" + "aa\rb\r10\reur\r\r")
  expect screen.app.trip.payments.map(payment => payment.rate) == [2, 1.09]
  expect screen.app.trip.receipts == lisbon().receipts
}

test "an overpayment gives a new list, and can be corrected and removed" {
  var screen = Screen.new(hotel())
  _ = screen.press("p")
  start = screen.entries("pays")
  _ = screen.press("j\r100\r")
  expect screen.grid().contains("Balance +100.00 -40.00 +30.00 -90.00")
  expect screen.entries("pays").size == 3
  expect screen.press("{end}\r\r\r60\r\r").contains("Corrected: Cat paid Ben 60.00 USD.")
  expect screen.entries("pays") == ["Cat pays Ann 10.00 USD", "Dan pays Ann 90.00 USD"]
  expect screen.press("x").contains("Removed: Cat paid Ben") and screen.entries("pays") == start
  _ = screen.press("uu")
  expect screen.entries("paid") == ["Cat paid Ben 100.00 USD"]
}

test "in a correction, an empty answer keeps its value, and a new currency drops the old rate" {
  trip = with_payments(lisbon(), [Payment { ..euros(3, 0, 20, 0.007), currency: "JPY" }])
  (answers, expected) = each(
    ("\r\r\r\r\r", "Dev paid Ann 20.00 JPY × 0.007 = 0.14 USD"),
    ("Ben\r\r\r\r\r", "Ben paid Ann 20.00 JPY × 0.007 = 0.14 USD"),
    ("Ann\r\rDev\r\rjpy\r\r", "Ann paid Dev 20.00 JPY × 0.007 = 0.14 USD"),
    ("\r\r3000\r\r0.01\r", "Dev paid Ann 3,000.00 JPY × 0.01 = 30.00 USD"),
    ("\r\r\rusd\r", "Dev paid Ann 20.00 USD"),
    ("\r\r\reur\r\r", "Dev paid Ann 20.00 EUR × 1.09 = 21.80 USD"),
    ("\r\r\rgbp\r\r1.3\r", "Dev paid Ann 20.00 GBP × 1.3 = 26.00 USD"),
  )
  var screen = Screen.new(trip)
  _ = screen.press("p{end}\r{answers}")
  expect screen.app.prompt is none and screen.entries("paid") == [expected]
  expect screen.app.has_changed() == (answers != "\r\r\r\r\r")
  expect (screen.app.report is not none) == screen.app.has_changed()
}

test "a payment that has no rate can be corrected without one, unless its currency changes" {
  var screen = Screen.new(with_payments(hotel(), [euros(3, 0, 20, none)]))
  expect screen.press("p{end}\r\r\r25\r\r\r").contains("! Dan paid Ann 25.00 EUR needs a rate")
  expect screen.press("\r\r\r\rgbp\r\r").contains("Type a rate")
}

test "paying yourself is refused, as is an amount that's zero or that the grid refuses" {
  var screen = Screen.new(hotel())
  expect screen.press("paAnn\rAnn\r").contains("Who was paid: Ann\nNobody can pay themselves.")
  typed = each("0", "-5", "1.250", "")
  expect screen.press("{clear_line}Ben\r{typed}\r").contains("Amount:")
  expect screen.app.refusal is not none and not screen.app.has_changed()
}

test "Esc at any of a payment's questions changes nothing" {
  trip = with_payments(hotel(), [dollars(2, 1, 60)])
  var screen = Screen.new(trip)
  text = screen.press("p" + end)
  answers = ["Dan\r", "Ann\r", "20\r", "eur\r"]
  _ = screen.press(each("a", "\r") + answers[..each(0..5)].join("") + "1")
  expect screen.press(escape) == text and screen.app.trip.value == trip
  expect screen.press("u").contains("nothing to undo")
}

test "a payment needs two friends" {
  var screen = Screen.new(trip_of(["Ann"], []))
  expect screen.press("p\rxjka").contains("A payment needs two friends.")
}

test "what's offered keeps every digit, in a correction after reopening and on a line" {
  var screen = Screen.new(trip_of(["Ann", "Ben"], ["Flights | Ann | 5000"]))
  expect screen.press("paBen\rAnn\r1234567.89\rIDR\r0.0000612345\r").contains("= 75.60 USD")

  screen = Screen.new(Trip.from_json(screen.app.trip.value.to_json()))
  _ = screen.press("p" + end)
  for question in [
    "Who paid: Ben\n",
    "Who was paid: Ann\n",
    "Amount: 1234567.89\n",
    "Currency: IDR\n",
    "1 IDR in USD: 0.0000612345\n",
  ] {
    expect screen.press("\r").contains(question)
  }

  expect screen.press("\ru").contains("nothing to undo")
  expect screen.press("k\r").contains("Amount paid in USD: 2424.40\n")
  text = screen.press("\r")
  expect text.contains("Recorded: Ben paid Ann 2,424.40 USD.")
  expect text.contains("Nobody owes anything.")
}
