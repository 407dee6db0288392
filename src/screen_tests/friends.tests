// The order of the friends, and adding, renaming and removing them.
import ../receipt { Receipt }
import ../samples { dinner, hotel, trip_of, unsorted_hotel }
import ../trip { Trip }
import ./screen { Screen, end, escape, home, left_arrow, right, shift_tab }

test "the grid and the footer have the friends in alphabetical order" {
  var screen = Screen.new(unsorted_hotel())
  expect screen.press("").contains("""
    Receipt Payer Amount Tip Cur Rate Ann ben Émile Zoe
    1 Hotel Zoe 100.00 · USD 1 =30.00 · =70.00 ·
    2 Taxi ben 60.00 · USD 1 1 · · ·
    """)
  expect screen.press("").contains("""
    In USD Ann ben Émile Zoe
    This row 30.00 · 70.00 ·
    Paid 0.00 60.00 0.00 100.00
    Used 90.00 0.00 70.00 0.00
    Balance -90.00 +60.00 -70.00 +100.00
    """)
}

test "the cursor follows the columns as they're shown, even if they scroll" {
  (forward, back) = each((right, left_arrow), ("l", "h"), ("\t", shift_tab))
  var screen = Screen.new(unsorted_hotel(), each((80, 24), (50, 20)))
  _ = screen.press(forward.repeat(5))
  for name in ["Ann", "ben", "Émile", "Zoe", "Zoe"] {
    screen.proofread_after(forward)
    expect screen.friend_name() == name
  }

  screen.proofread_after(home + end + back)
  expect screen.friend_name() == "Émile"
}

test "End and Space put the last name in a row" {
  var screen = Screen.new(unsorted_hotel())
  text = screen.press("j{end} ")
  expect text.contains("2 Taxi ben 60.00 · USD 1 1 · · 1\n")
  expect text.contains("Balance -60.00 +60.00 -70.00 +70.00\n")
  _ = screen.press("p")
  expect screen.entries("pays") == ["Ann pays ben 60.00 USD", "Émile pays Zoe 70.00 USD"]
}

test "Space on a payer goes through the names in order, and round to the first" {
  var screen = Screen.new(unsorted_hotel())
  expect screen.selection_after(right) == "Zoe"
  for name in ["Ann", "ben", "Émile", "Zoe"] { expect screen.selection_after(" ") == name }
}

test "the first receipt offers the first name as its payer, and the next offers the one above" {
  var screen = Screen.new(Trip.new("USD"))
  text = screen.press("\rRené\ranna\rRene\rAnn Lee\rRenata\rAnn\r\r")
  expect text.contains("In USD Ann Ann Lee anna Renata Rene René\n")
  expect screen.press("aTea\r").contains("Paid by: Ann\n")
  expect screen.press("Rena\r6\r" + "aBus\r").contains("Paid by: Renata\n")
  expect screen.press("{escape}xxaTea\r\r6\r").contains("1 Tea Ann 6.00")
  expect screen.press(end).contains("Ann Ann Lee anna Renata Rene René\n1 Tea")
}

test "a new friend takes their place at once, and the cursor stays with its own" {
  var screen = Screen.new(unsorted_hotel())
  start = screen.press(end + left_arrow)
  expect screen.press("fCat\r").contains("""
    Rate Ann ben Cat Émile Zoe
    1 Hotel Zoe 100.00 · USD 1 =30.00 · · =70.00 ·
    2 Taxi ben 60.00 · USD 1 1 · · · ·
    """)
  for keys in ["\r", "u", "r"] {
    expect screen.selection_after(keys) == "=70.00" and screen.friend_name() == "Émile"
  }

  text = screen.press(left_arrow + "X")
  expect text.contains("Removed Cat.") and screen.app.trip.value == unsorted_hotel()
  expect text.lines()[..5] == start.lines()[..5]
}

test "a renamed friend takes their place at once, and the cursor goes with them" {
  var screen = Screen.new(unsorted_hotel())
  _ = screen.press(right.repeat(6))
  for (keys, names, name) in [
    ("nYan\r", "ben Émile Yan Zoe", "Yan"),
    ("u", "Ann ben Émile Zoe", "Ann"),
    ("r", "ben Émile Yan Zoe", "Yan"),
    ("j{end}u", "Ann ben Émile Zoe", "Ann"),
  ] {
    text = screen.press(keys)
    expect text.contains("Rate {names}\n") and text.contains("In USD {names}\n")
    expect screen.selection_after("") == "=30.00" and screen.friend_name() == name
  }
}

test "a leftover cent stays with the friend who was added first, wherever their column is" {
  var screen = Screen.new(trip_of(["Zoe", "Ben", "Ann"], ["Taxi | Ben | 10"]))
  expect screen.press("").contains("In USD Ann Ben Zoe\nThis row 3.33 3.33 3.34*\n")
  expect screen.press("{end}nAva\r").contains("In USD Ann Ava Ben\nThis row 3.33 3.34* 3.33\n")
}

test "a friend is renamed, and can be removed once their cells are blank" {
  var screen = Screen.new(dinner())
  expect screen.press("{end}nKat\rX").contains("Kat joined row 1. Blank their cells first.")
  expect screen.press(" X").contains("Rate Ann Ben\n") and screen.app.friend() == 1
}

test "removing a friend leaves the cursor in the next column, and undo brings it back to them" {
  (name, steps, next) = each(("Abe", 6, "Ann"), ("Cat", 9, "Émile"), ("Zuzu", 11, "Zoe"))
  var screen = Screen.new(unsorted_hotel())
  _ = screen.press("f{name}\rBea\r\r" + right.repeat(steps))
  for (keys, expected) in [("X", next), ("u", name), ("r", next), ("u", name)] {
    screen.proofread_after(keys)
    expect screen.friend_name() == expected
  }
}

test "a friend with a payment stays, and it follows them when another goes" {
  var screen = Screen.new(hotel())
  _ = screen.press("fEve\rFay\r\rpaFay\rAnn\r5\r\rp")
  expect screen.press("{end}X").contains("Fay sent a payment.")
  expect screen.press("hX").contains("Balance +95.00 +60.00 -70.00 -90.00 +5.00\n")
  expect screen.press("p").contains("Fay paid Ann 5.00 USD")
}

test "an empty new name keeps the old one, and leaves nothing to undo" {
  var screen = Screen.new(trip_of(["Ann", "Ben"], ["Tea | Ann | 30 | | EUR | 1.1"]))
  expect screen.press("{end}n").contains("New name: Ben\n")
  expect screen.press("\ru").contains("nothing to undo") and screen.friend_name() == "Ben"
}

test "an empty new name is checked as the old one would be, if that came from a file" {
  json = trip_of(["Ann", "Ben"], []).to_json()
  var padded = Screen.new(Trip.from_json(json.replace("Ben", "Ben ")))
  _ = padded.press("{end}n\r")
  expect padded.app.trip.friends == ["Ann", "Ben"]

  var alike = Screen.new(Trip.from_json(json.replace("Ben", "Ann\u{200e}")))
  expect alike.press("{end}n\r").contains("Ann is already on the trip.")
}

test "leftover cents start with the friend who was added first, and then take turns" {
  var screen = Screen.new(trip_of(["Zoe", "Ann"], List.filled(3, "Tea | Ann | 1.01"[..])))
  for (keys, portions) in [("", "0.50 0.51*"), ("j", "0.51* 0.50"), ("j", "0.50 0.51*")] {
    expect screen.press(keys).contains("In USD Ann Zoe\nThis row {portions}\n")
  }

  expect screen.press("").contains("Used 1.51 1.52\nBalance +1.52 -1.52\n")
}
