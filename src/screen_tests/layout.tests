// The header, the help, and what a small screen keeps.
import ../samples { dinner, lisbon, trip_of }
import ./screen { Screen, end, escape }

test "both pages warn of a receipt that isn't counted" {
  var screen = Screen.new(dinner())
  expect screen.press("aLunch\r{escape}").contains("1 not counted 2 receipts, 30.00 USD")
  expect screen.press("p").contains("This leaves out 1 receipt")
}

test "the help fits the screen, and the grid's keys do nothing there" {
  var screen = Screen.new(dinner())
  expect screen.press("?x").contains("A rate is what") and screen.app.trip.value == dinner()
  expect screen.press("").contains("a, x record any payment, or remove this one")
  expect screen.press("?").contains("1 Dinner")
}

test "a short screen shows the cell that I'm editing, and why my answer was refused" {
  var screen = Screen.new(lisbon(), (80, each(14, 12, 10)))
  text = screen.press("jll1,5\r")
  expect text.contains("2 Apartment") and text.contains("Amount in EUR: 1,5\nType an amount")
}

test "a short screen shows a repayment" {
  var screen = Screen.new(dinner(), (80, 7))
  expect screen.press("p").contains("Ben pays Ann 10.00 USD")
}

test "a narrow screen shows the whole total" {
  var screen = Screen.new(trip_of(["Ann"], ["Tea | Ann", "Boat | Ann | 123456.78"]), (50, 24))
  expect screen.press("").contains("1 not counted 2 receipts, 123,456.78 USD")
}

test "the grid keeps its essentials on the smallest screens, with long messages" {
  set_time_limit(120s)
  var screen = Screen.new(lisbon(), each((80, 9), (80, 12), (80, 15), (30, 13), (30, 18), (50, 13)))
  for keys in ["xux", "aTea\r{escape}", "p", "p{end}1.5\r", escape, "X"] {
    screen.proofread_after(keys)
  }

  for keys in ["uceur\r", "yes\r", "1.5\r"] { screen.proofread_after(keys) }
}

test "the repayments page keeps its essentials on the smallest screens, with long messages" {
  set_time_limit(120s)
  var screen = Screen.new(lisbon(), each((80, 9), (80, 12), (30, 13), (30, 18), (50, 13)))
  for keys in [
    "aTea\r{escape}p",
    "\r\ru",
    "aa\rb\r9999999999\rgbp\r2\r",
    "\r\r\r1,5\r",
    escape,
    "x",
  ] {
    screen.proofread_after(keys)
  }
}
