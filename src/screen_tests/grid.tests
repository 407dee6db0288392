// What the grid shows, and how its cursor moves.
import ../money { Money }
import ../receipt { Receipt }
import ../samples { lisbon, trip_of }
import ./screen { Screen, down, end, home, page_down, page_up, right, shift_tab }

test "six friends fit in 80 columns" {
  var screen = Screen.new(lisbon())
  text = screen.press("")
  expect text.contains("Receipt Payer Amount Tip Cur Rate Ann Ben Cat Dev Eve Fay\n")
  expect text.contains("3 Fish dinner Cat 186.40 10% EUR 1.08 1 =45.00 1 1 · 1\n")
}

test "the cursor moves by arrows and letters, and stops at the edges" {
  var screen = Screen.new(lisbon())
  expect screen.selection_after("kh") == "1 Airport taxi"
  expect screen.selection_after("{down}{right}l") == "840.00"
  expect screen.selection_after("jjjjj\t\t\t") == "1.09"
  expect screen.selection_after("{end}lkk") == "2"
  expect screen.selection_after(shift_tab.repeat(2)) == "3"
  expect screen.selection_after(home + page_up) == "1 Airport taxi"
}

test "a small screen scrolls to the cursor" {
  var screen =
    Screen.new(trip_of(["Ann", "Ben"], List.filled(40, "Coffee|Ann|3||USD|1|1|=2"[..])), (30, 20))
  expect screen.selection_after(page_down.repeat(4) + end) == "=2.00"
  expect screen.press("").contains("40 Coffee") and not screen.press("").contains("Payer")
}

test "a row that can't be split is marked" {
  var screen = Screen.new(trip_of(["Ann"], ["Taxi|Ann|10||EUR"]))
  expect screen.press("").contains("1!Taxi Ann 10.00 · EUR · 1")
}

test "the figures stay with their names and rows as the grid and the footer scroll" {
  set_time_limit(120s)
  var trip = lisbon()
  for row in 4..12 {
    trip.add_receipt("Round {row}")
    trip.replace_receipt(row, Receipt {
      ..trip.receipts[row].value,
      payer: row % 6,
      amount: Money.units(row * 123457),
    })
  }

  var screen = Screen.new(trip, (each(48, 61), 20))
  for key in ("lj".repeat(12) + "hk".repeat(12)).chars { screen.proofread_after("{key}") }
}
