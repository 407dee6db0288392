// What the repayments page lists, and how its cursor moves.
import ../model
import ../money { Money }
import ../samples { dinner, dollars, euros, hotel, trip_of, unsorted_hotel, with_payments }
import ../trip { Trip }
import ./screen { Screen, down, end, escape, home, page_down, page_up, right, up }

test "the last page lists the repayments, and follows each edit" {
  var screen = Screen.new(dinner())
  expect screen.press("p")
    .contains("2 payments square everyone:\n\nBen pays Ann 10.00 USD\nCat pays Ann 10.00 USD\n")
  expect screen.press("p{end} p")
    .contains("1 payment squares everyone:\n\nBen pays Ann 15.00 USD\n")
  expect screen.press("{escape}xp").contains("Nobody owes anything.")
}

test "friends who pay what the page says end up square" (rows: List<model.Row>) {
  var screen = Screen.new(model.typed_trip(rows))
  text = screen.press("p")
  balances = model.balances(rows)
  var left = copy balances, count = 0
  for line in text.lines().filter(line => line.contains(" pays ")) {
    [payer, "pays", receiver, amount, "USD"] = line.words().list() else panic("can't read {line}")
    from = model.names.find(payer) else panic("{payer} isn't on the trip")
    to = model.names.find(receiver) else panic("{receiver} isn't on the trip")
    cents = amount.replace(",", "").replace(".", "").to_int() else panic("can't read {amount}")
    expect balances[from] < 0 and balances[to] > 0 and cents > 0 and amount[amount.size - 3] == '.'
    left[from] += cents
    left[to] -= cents
    count += 1
  }

  expect left == [0, 0, 0, 0] and count < model.names.size
  expect text.contains(if count == 0 { "Nobody owes anything." } else { "\n{count} payment" })
}

test "repayments that are too wide for a line don't run together" {
  names = ["Christopher Alexander Adams", "Christopher Alexander Brown", "Al"]
  var screen = Screen.new(trip_of(names, ["Boat | Christopher Alexander A | 3000"]), (60, 24))
  expect screen.press("p").contains("\n\nAl pays Christopher Alexander Adams 1,000.00 USD\n")
}

test "each repayment has a line to itself, or else a paragraph" (lengths: [u8; 3], width: u8) {
  names = List.filled_by(3, person => "P{person}" + " de la".repeat(lengths[person] % 6))
  trip = trip_of(names.map(name => name[..]), ["Boat | P0 | 3000"])
  var screen = Screen.new(trip, (30 + width % 60, 30))
  text = screen.press("p").cut_text("everyone:\n\n").1 else panic("there's no heading")
  expected = names[1..].map(name => "{name} pays {names[0]} 1,000.00 USD")
  lines = text.lines().map(line => "{line}")
  paragraphs = text.split_text("\n\n").map(paragraph => paragraph.replace("\n", " "))
  expect lines[..2] == expected or paragraphs[..2] == expected
}

test "a long list of repayments scrolls" {
  names = List.filled_by(40, number => "P{number}")
  var screen = Screen.new(trip_of(names.map(name => name[..]), ["Bus | P0 | 40"]))
  expect not screen.press("p").contains("P39 pays")
    and screen.press(end).contains("P39 pays P0 1.00 USD")
}

test "payments are listed below what's still to pay, and a foreign one shows its working" {
  var screen = Screen.new(with_payments(hotel(), [dollars(2, 1, 60), euros(3, 0, 20.05, 1.1)]))
  expect screen.press("p").contains("""
    2 payments square everyone:

    Cat pays Ann 10.00 USD
    Dan pays Ann 67.94 USD

    2 payments made:

    Cat paid Ben 60.00 USD
    Dan paid Ann 20.05 EUR × 1.1 = 22.06 USD
    """)
  screen.proofread_after("")
}

test "a payment that isn't counted is marked, and both pages say so" {
  (payment, line) = each(
    (euros(3, 0, 20, none), "! Dan paid Ann 20.00 EUR needs a rate"),
    (euros(3, 0, 9_000_000_000, 2), "! Dan paid Ann 9,000,000,000.00 EUR × 2 is over the limit"),
  )
  var screen = Screen.new(with_payments(hotel(), [payment]))
  expect screen.press("").contains("1 payment not counted 2 receipts, 160.00 USD")
  expect screen.press("").contains("Balance +100.00 +60.00 -70.00 -90.00")
  expect screen.press("p").contains("This leaves out 1 payment, marked ! below. Don't pay yet.")
  expect screen.press("").contains(line)
  expect screen.press("paTea\r{escape}").contains("1 receipt and 1 payment not counted")
  screen.proofread_after("p")
}

test "a cursor moves through both lists, and stops at the ends" {
  var screen = Screen.new(with_payments(hotel(), [dollars(2, 1, 60), dollars(3, 0, 5)]))
  for (keys, entry) in [
    ("pk", "Cat pays Ann 10.00 USD"),
    (down, "Dan pays Ann 85.00 USD"),
    ("j", "Cat paid Ben 60.00 USD"),
    ("jj", "Dan paid Ann 5.00 USD"),
    (up + "pp", "Cat paid Ben 60.00 USD"),
    (page_up, "Cat pays Ann 10.00 USD"),
    (page_down, "Dan paid Ann 5.00 USD"),
    (home, "Cat pays Ann 10.00 USD"),
    (end, "Dan paid Ann 5.00 USD"),
  ] {
    expect screen.selection_after(keys).words().list().join(" ") == entry
  }
}

test "the cursor stays in view in long lists, and arrows point to what's hidden" {
  set_time_limit(120s)
  payments = List.filled_by(30, number => euros(3, 0, Money.units(1 + number), 1.5))
  var screen = Screen.new(with_payments(hotel(), payments), each((80, 24), (80, 9), (30, 13)))
  expect screen.press("p").contains("↓") and not screen.press("").contains("↑")
  for key in "j".repeat(32).chars { screen.proofread_after("{key}") }
  expect screen.press("").contains("↑") and not screen.press("").contains("↓")
  for key in "k".repeat(32).chars { screen.proofread_after("{key}") }
  expect screen.selection_after("").starts_with("Cat  pays  Ann")
}

test "the lines still to pay are in alphabetical order, and follow a new name" {
  var screen = Screen.new(unsorted_hotel())
  emile: List<Text> = ["Émile pays ben 60.00 USD", "Émile pays Zoe 10.00 USD"]
  _ = screen.press("p")
  expect screen.entries("pays") == ["Ann pays Zoe 90.00 USD"] + emile
  _ = screen.press("p" + right.repeat(6) + "nYan\rp")
  expect screen.entries("pays") == emile + ["Yan pays Zoe 90.00 USD"]
  _ = screen.press("u")
  expect screen.entries("pays") == ["Ann pays Zoe 90.00 USD"] + emile
}

test "the payments made stay oldest first, and both lists are the same after reopening" {
  var screen = Screen.new(unsorted_hotel())
  _ = screen.press("pjj\r4\r{home}\r\r")
  if each(false, true) {
    screen = Screen.new(Trip.from_json(screen.app.trip.value.to_json()))
    _ = screen.press("p")
  }

  expect screen.entries("pays") == ["Émile pays ben 60.00 USD", "Émile pays Zoe 6.00 USD"]
  expect screen.entries("paid") == ["Émile paid Zoe 4.00 USD", "Ann paid Zoe 90.00 USD"]
}
