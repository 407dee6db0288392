// Recording that a line still to pay was paid, in whole or in part.
import ../samples { hotel, trip_of, unsorted_hotel }
import ../trip { Trip }
import ./screen { Screen, down, end, escape }

test "Enter twice records a whole line, and undo brings it back" {
  var screen = Screen.new(hotel())
  expect screen.press("pj\r").contains("Amount paid in USD: 60.00\nAn empty answer means all")
  expect screen.press("\r").contains("Recorded: Cat paid Ben 60.00 USD.")
  expect screen.entries("pays") == ["Cat pays Ann 10.00 USD", "Dan pays Ann 90.00 USD"]
  expect screen.grid().contains("2 receipts, 160.00 USD") and screen.grid().contains("""
    Paid 100.00 60.00 0.00 0.00
    Used 0.00 0.00 70.00 90.00
    Repaid 0.00 -60.00 +60.00 0.00
    Balance +100.00 0.00 -10.00 -90.00
    """)

  expect screen.press("k\r\r\r\r").contains("Nobody owes anything.")
  paid: List<Text> = ["Cat paid Ben 60.00 USD", "Cat paid Ann 10.00 USD", "Dan paid Ann 90.00 USD"]
  expect screen.entries("paid") == paid
  expect screen.press("u").contains("Undone")
  expect screen.entries("pays") == ["Dan pays Ann 90.00 USD"]
  expect screen.press("r").contains("Redone") and screen.entries("paid") == paid
}

test "Enter pays the line that the cursor is on, wherever the names put it" {
  var screen = Screen.new(unsorted_hotel())
  _ = screen.press(each("", "{end}nAbe\r", "{end}hhhnYan\r") + "p" + down.repeat(each(0..3)))
  line = screen.selection_after("").words().list().join(" ")
  _ = screen.press("\r\r")
  expect screen.entries("paid") == [line.replace("pays", "paid")]
}

test "part payments leave the other lines alone, as do reopening and changes to the friends" {
  var screen = Screen.new(hotel())
  cat: List<Text> = ["Cat pays Ann 10.00 USD", "Cat pays Ben 60.00 USD"]
  _ = screen.press("pjj\r25\r")
  expect screen.entries("pays") == cat + ["Dan pays Ann 65.00 USD"]
  _ = screen.press("\r5\r")
  expect screen.entries("pays") == cat + ["Dan pays Ann 60.00 USD"]

  screen = Screen.new(Trip.from_json(screen.app.trip.value.to_json()))
  _ = screen.press("fEve\r\r{end}hnDon\rp")
  expect screen.entries("pays") == cat + ["Don pays Ann 60.00 USD"]
  expect screen.entries("paid") == ["Don paid Ann 25.00 USD", "Don paid Ann 5.00 USD"]
}

test "changing a receipt leaves the payments as they were" {
  var screen = Screen.new(hotel())
  _ = screen.press("p" + "\r".repeat(6))
  paid = screen.entries("paid")
  expect screen.press("pjll75\rp").contains("2 receipts, 175.00 USD")
  expect screen.entries("pays") == ["Dan pays Ben 15.00 USD"]
  expect screen.entries("paid") == paid and paid.size == 3
}

test "x removes a payment, and does nothing on a line still to pay" {
  var screen = Screen.new(hotel())
  text = screen.press("pj\r\r")
  expect screen.press("x") == text
  expect screen.press("jx").contains("Removed: Cat paid Ben 60.00 USD.")
  expect screen.entries("paid").is_empty() and screen.entries("pays").size == 3
  expect not screen.grid().contains("Repaid")
  expect screen.selection_after("u") == "Cat  paid  Ben  60.00 USD"
}

test "an amount that's refused stays open, and Esc changes nothing" {
  var screen = Screen.new(hotel())
  typed = each("0", "0.00", "-5", "1.250", "1,5", "10000000000")
  expect screen.press("p\r{typed}\r").contains("Amount paid in USD: {typed}\n")
  expect screen.app.refusal is not none
  expect screen.press("{escape}u").contains("nothing to undo") and screen.app.page is :repayments
}

test "a line that's over the limit for an amount is paid in parts" {
  yacht = "Yacht | Ann | 9999999999.99 | | USD | 1 | | 1"
  var screen = Screen.new(trip_of(["Ann", "Ben"], [yacht, yacht]))
  expect screen.press("p\r\r").contains("0 to 9999999999.99") and not screen.app.has_changed()
  expect screen.press("9999999999.99\r\r\r").contains("Nobody owes anything.")
}
