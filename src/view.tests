import unicode
import ./payment { Payment }
import ./samples { dinner, dollars, euros, hotel, lisbon, trip_of, unsorted_hotel, with_payments }
import ./screen_tests/screen {
  Screen, backspace, clear_line, down, end, escape, home, left_arrow, page_down, page_up, paste,
  right, shift_tab, up,
}
import ./trip { Trip }

test "a long name is cut short only if it can still be told from the others" {
  names = ["Christopher Adams", "Christopher Brown", "Maximiliana Wolf"]
  var screen = Screen.new(trip_of(names, ["Taxi | Christopher B | 30"]), (120, 24))
  text = screen.press("")
  expect text.contains("Rate Christopher Adams Christopher Brown Maximiliana…\n")
  expect text.contains("1 Taxi Christopher Brown 30.00")
  expect text.contains("In USD Christopher Adams Christopher Brown Maximiliana…\n")
}

test "names that start alike are shown whole, however they were typed or pasted" {
  (first, second) = each(
    ("\u{200e}Christopher Lee", "Christopher Long"),
    ("José María García", "Jose\u{301} Mari\u{301}a Lo\u{301}pez"),
    ("Anne\u{a0}Marie Jones", "Anne Marie Smith"),
    ("Mary-Elizabeth Jones", "mary-elizabeth Smith"),
  )
  var screen = Screen.new(trip_of([first, second], ["Tea | {first} | 3", "Bus | {second} | 3"]))
  visible = first.replace("\u{200e}", "")
  text = screen.press("").replace("\u{200e}", "")
  expect text.contains("1 Tea {visible} 3.00") and text.contains("2 Bus {second} 3.00")
  expect text.contains("In USD {visible} {second}\n") and text.contains("Rate {visible}")
  expect screen.press(end).replace("\u{200e}", "").lines()[2].ends_with(second)
}

fn as_seen(text: Str) -> Text {
  unicode
    .split_where(text, char => unicode.is_default_ignorable(char))
    .join("")
    .words()
    .list()
    .join(" ")
}

// Whole, unless it's too long and nobody else's name starts with what would be left.
fn model_heading(names: [List<u8>], person: Size) -> Text {
  whole = samples.name_of(names[person]).entered
  short = tui.truncate(whole, 12)
  left = List
      .filled_by(names[person].size, size => samples.name_of(names[person][..size]))
      .first_where(start => "{start.entered}…" == short)
    else return short

  others = (names[..person] + names[person + 1..]).map(name => samples.name_of(name))
  if others.any(other => other.plain.starts_with(left.plain)) { whole } else { short }
}

test "however long names are written, a cut one can't be taken for another" (drawn: [[u8; 6]; 4]) {
  set_time_limit(120s)
  var trip = Trip.new("USD"), names = List<List<u8>>()
  for choices in drawn {
    // Most of each name is the letter o, so that they often start alike.
    name = [u8(6)] + choices[..1] + List.filled(8, u8(6)) + choices[1..] + [u8(6)]
    trip.add_friend(samples.name_of(name).entered) catch _ { continue }
    names.push(name)
  }

  trip.add_receipt("Tea")
  var screen = Screen.new(trip, (140, 24))
  headings = screen.app.friend_order.value.map(person => as_seen(model_heading(names, person)))
  lines = screen.press(right).lines().map(line => as_seen(line))
  expect lines.has("Receipt Payer Amount Tip Cur Rate {headings.join(" ")}")
  expect lines.has("In USD {headings.join(" ")}") and Set.of(headings).size == names.size
  for heading in headings {
    expect as_seen(screen.selection_after("")) == heading
    _ = screen.press(" ")
  }
}

test "a heading follows the names beside it, as they're added, renamed and undone" {
  var screen = Screen.new(trip_of(["Christopher Long"], ["Tea | Chris | 3"]))
  for (keys, headings) in [
    ("fchristopher Lee\r\r", "christopher Lee Christopher Long"),
    (end + "hnAl\r", "Al Christopher…"),
    ("u", "christopher Lee Christopher Long"),
    ("u", "Christopher…"),
  ] {
    text = screen.press(keys)
    expect text.contains("Rate {headings}\n") and text.contains("In USD {headings}\n")
  }
}

test "a start that two long names share is refused, and one alone is still cut" {
  check_pick(["Christopher Long", "\u{200e}Christopher Lee"], "Chris", none)
  var screen = Screen.new(trip_of(["Christopher Long", "Ben"], ["Tea | Chris | 3"]))
  text = screen.press("")
  expect text.contains("Rate Ben Christopher…\n1 Tea Christopher… 3.00")
  expect text.contains("In USD Ben Christopher…\n")
}

test "a friend is renamed, and can be removed once their cells are blank" {
  var screen = Screen.new(dinner())
  expect screen.press("{end}nKat\rX").contains("Kat joined row 1. Blank their cells first.")
  expect screen.press(" X").contains("Rate Ann Ben\n") and screen.app.friend() == 1
}

test "a records any payment, and asks for a rate only if it's foreign" {
  var screen = Screen.new(hotel())
  for (keys, question) in [
    ("pa", "Who paid:\n"),
    ("Dan\r", "Who was paid:\n"),
    ("Ann\r", "Amount:\n"),
    ("20.05\r", "Currency: USD\n"),
    ("eur\r", "1 EUR in USD:\n"),
    ("\r", "Type a rate"),
    ("1.1\r", "Recorded: Dan paid Ann 20.05 EUR."),
  ] {
    expect screen.press(keys).contains(question)
  }

  expect screen.selection_after("") == "Dan  paid  Ann  20.05 EUR  × 1.1 = 22.06 USD"
  expect screen.entries("pays")
    == ["Cat pays Ann 10.00 USD", "Cat pays Ben 60.00 USD", "Dan pays Ann 67.94 USD"]
  expect screen.press("ac\rb\r5\r\r").contains("Recorded: Cat paid Ben 5.00 USD.")
  expect screen.press("uu").contains("Undone") and screen.app.trip.value == hotel()
}

test "a new payment is offered the last receipt's rate, and never another payment's" {
  var screen = Screen.new(lisbon())
  expect screen.press("paa\rb\r10\reur\r").contains("1 EUR in USD: 1.09\n")
  _ = screen.press("2\r" + "aa\rb\r10\reur\r\r")
  expect screen.app.trip.payments.map(payment => payment.rate) == [2, 1.09]
  expect screen.app.trip.receipts == lisbon().receipts
}

test "an overpayment gives a new list, and can be corrected and removed" {
  var screen = Screen.new(hotel())
  _ = screen.press("p")
  start = screen.entries("pays")
  _ = screen.press("j\r100\r")
  expect screen.grid().contains("Balance +100.00 -40.00 +30.00 -90.00")
  expect screen.entries("pays").size == 3
  expect screen.press("{end}\r\r\r60\r\r").contains("Corrected: Cat paid Ben 60.00 USD.")
  expect screen.entries("pays") == ["Cat pays Ann 10.00 USD", "Dan pays Ann 90.00 USD"]
  expect screen.press("x").contains("Removed: Cat paid Ben") and screen.entries("pays") == start
  _ = screen.press("uu")
  expect screen.entries("paid") == ["Cat paid Ben 100.00 USD"]
}

test "in a correction, an empty answer keeps its value, and a new currency drops the old rate" {
  trip = with_payments(lisbon(), [Payment { ..euros(3, 0, 20, 0.007), currency: "JPY" }])
  (answers, expected) = each(
    ("\r\r\r\r\r", "Dev paid Ann 20.00 JPY × 0.007 = 0.14 USD"),
    ("Ben\r\r\r\r\r", "Ben paid Ann 20.00 JPY × 0.007 = 0.14 USD"),
    ("Ann\r\rDev\r\rjpy\r\r", "Ann paid Dev 20.00 JPY × 0.007 = 0.14 USD"),
    ("\r\r3000\r\r0.01\r", "Dev paid Ann 3,000.00 JPY × 0.01 = 30.00 USD"),
    ("\r\r\rusd\r", "Dev paid Ann 20.00 USD"),
    ("\r\r\reur\r\r", "Dev paid Ann 20.00 EUR × 1.09 = 21.80 USD"),
    ("\r\r\rgbp\r\r1.3\r", "Dev paid Ann 20.00 GBP × 1.3 = 26.00 USD"),
  )
  var screen = Screen.new(trip)
  _ = screen.press("p{end}\r{answers}")
  expect screen.app.prompt is none and screen.entries("paid") == [expected]
  expect screen.app.has_changed() == (answers != "\r\r\r\r\r")
  expect (screen.app.report is not none) == screen.app.has_changed()
}

test "a payment that has no rate can be corrected without one, unless its currency changes" {
  var screen = Screen.new(with_payments(hotel(), [euros(3, 0, 20, none)]))
  expect screen.press("p{end}\r\r\r25\r\r\r").contains("! Dan paid Ann 25.00 EUR needs a rate")
  expect screen.press("\r\r\r\rgbp\r\r").contains("Type a rate")
}

test "paying yourself is refused, as is an amount that's zero or that the grid refuses" {
  var screen = Screen.new(hotel())
  expect screen.press("paAnn\rAnn\r").contains("Who was paid: Ann\nNobody can pay themselves.")
  typed = each("0", "-5", "1.250", "")
  expect screen.press("{clear_line}Ben\r{typed}\r").contains("Amount:")
  expect screen.app.refusal is not none and not screen.app.has_changed()
}

test "Esc at any of a payment's questions changes nothing" {
  trip = with_payments(hotel(), [dollars(2, 1, 60)])
  var screen = Screen.new(trip)
  text = screen.press("p" + end)
  answers = ["Dan\r", "Ann\r", "20\r", "eur\r"]
  _ = screen.press(each("a", "\r") + answers[..each(0..5)].join("") + "1")
  expect screen.press(escape) == text and screen.app.trip.value == trip
  expect screen.press("u").contains("nothing to undo")
}

test "a payment needs two friends" {
  var screen = Screen.new(trip_of(["Ann"], []))
  expect screen.press("p\rxjka").contains("A payment needs two friends.")
}

test "a friend with a payment stays, and it follows them when another goes" {
  var screen = Screen.new(hotel())
  _ = screen.press("fEve\rFay\r\rpaFay\rAnn\r5\r\rp")
  expect screen.press("{end}X").contains("Fay sent a payment.")
  expect screen.press("hX").contains("Balance +95.00 +60.00 -70.00 -90.00 +5.00\n")
  expect screen.press("p").contains("Fay paid Ann 5.00 USD")
}

test "the grid and the footer have the friends in alphabetical order" {
  var screen = Screen.new(unsorted_hotel())
  expect screen.press("").contains("""
    Receipt Payer Amount Tip Cur Rate Ann ben Émile Zoe
    1 Hotel Zoe 100.00 · USD 1 =30.00 · =70.00 ·
    2 Taxi ben 60.00 · USD 1 1 · · ·
    """)
  expect screen.press("").contains("""
    In USD Ann ben Émile Zoe
    This row 30.00 · 70.00 ·
    Paid 0.00 60.00 0.00 100.00
    Used 90.00 0.00 70.00 0.00
    Balance -90.00 +60.00 -70.00 +100.00
    """)
}

test "the cursor follows the columns as they're shown, even if they scroll" {
  (forward, back) = each((right, left_arrow), ("l", "h"), ("\t", shift_tab))
  var screen = Screen.new(unsorted_hotel(), each((80, 24), (50, 20)))
  _ = screen.press(forward.repeat(5))
  for name in ["Ann", "ben", "Émile", "Zoe", "Zoe"] {
    screen.proofread_after(forward)
    expect screen.friend_name() == name
  }

  screen.proofread_after(home + end + back)
  expect screen.friend_name() == "Émile"
}

test "End and Space put the last name in a row" {
  var screen = Screen.new(unsorted_hotel())
  text = screen.press("j{end} ")
  expect text.contains("2 Taxi ben 60.00 · USD 1 1 · · 1\n")
  expect text.contains("Balance -60.00 +60.00 -70.00 +70.00\n")
  _ = screen.press("p")
  expect screen.entries("pays") == ["Ann pays ben 60.00 USD", "Émile pays Zoe 70.00 USD"]
}

test "a new friend takes their place at once, and the cursor stays with its own" {
  var screen = Screen.new(unsorted_hotel())
  start = screen.press(end + left_arrow)
  expect screen.press("fCat\r").contains("""
    Rate Ann ben Cat Émile Zoe
    1 Hotel Zoe 100.00 · USD 1 =30.00 · · =70.00 ·
    2 Taxi ben 60.00 · USD 1 1 · · · ·
    """)
  for keys in ["\r", "u", "r"] {
    expect screen.selection_after(keys) == "=70.00" and screen.friend_name() == "Émile"
  }

  text = screen.press(left_arrow + "X")
  expect text.contains("Removed Cat.") and screen.app.trip.value == unsorted_hotel()
  expect text.lines()[..5] == start.lines()[..5]
}

test "removing a friend leaves the cursor in the next column, and undo brings it back to them" {
  (name, steps, next) = each(("Abe", 6, "Ann"), ("Cat", 9, "Émile"), ("Zuzu", 11, "Zoe"))
  var screen = Screen.new(unsorted_hotel())
  _ = screen.press("f{name}\rBea\r\r" + right.repeat(steps))
  for (keys, expected) in [("X", next), ("u", name), ("r", next), ("u", name)] {
    screen.proofread_after(keys)
    expect screen.friend_name() == expected
  }
}

test "a renamed friend takes their place at once, and the cursor goes with them" {
  var screen = Screen.new(unsorted_hotel())
  _ = screen.press(right.repeat(6))
  for (keys, names, name) in [
    ("nYan\r", "ben Émile Yan Zoe", "Yan"),
    ("u", "Ann ben Émile Zoe", "Ann"),
    ("r", "ben Émile Yan Zoe", "Yan"),
    ("j{end}u", "Ann ben Émile Zoe", "Ann"),
  ] {
    text = screen.press(keys)
    expect text.contains("Rate {names}\n") and text.contains("In USD {names}\n")
    expect screen.selection_after("") == "=30.00" and screen.friend_name() == name
  }
}

test "a leftover cent stays with the friend who was added first, wherever their column is" {
  var screen = Screen.new(trip_of(["Zoe", "Ben", "Ann"], ["Taxi | Ben | 10"]))
  expect screen.press("").contains("In USD Ann Ben Zoe\nThis row 3.33 3.33 3.34*\n")
  expect screen.press("{end}nAva\r").contains("In USD Ann Ava Ben\nThis row 3.33 3.34* 3.33\n")
}

test "Space on a payer goes through the names in order, and round to the first" {
  var screen = Screen.new(unsorted_hotel())
  expect screen.selection_after(right) == "Zoe"
  for name in ["Ann", "ben", "Émile", "Zoe"] { expect screen.selection_after(" ") == name }
}

test "the first receipt offers the first name as its payer, and the next offers the one above" {
  var screen = Screen.new(Trip.new("USD"))
  text = screen.press("\rRené\ranna\rRene\rAnn Lee\rRenata\rAnn\r\r")
  expect text.contains("In USD Ann Ann Lee anna Renata Rene René\n")
  expect screen.press("aTea\r").contains("Paid by: Ann\n")
  expect screen.press("Rena\r6\r" + "aBus\r").contains("Paid by: Renata\n")
  expect screen.press("{escape}xxaTea\r\r6\r").contains("1 Tea Ann 6.00")
  expect screen.press(end).contains("Ann Ann Lee anna Renata Rene René\n1 Tea")
}

test "a friend who was pasted with an invisible character is picked by the name that I see" {
  var screen = Screen.new(Trip.new("USD"))
  _ = screen.press("\r" + paste(each("\u{200e}Ann", "Ann\u{200e}")) + "\rAnna\rBen\r\r")
  ann = screen.app.trip.friends[0]
  _ = screen.press("aDinner\rAnn\r90\rp")
  expect screen.app.repayments().map(line => (line.payer, line.receiver, line.cents))
    == [("Anna", ann, 3000), ("Ben", ann, 3000)]

  _ = screen.press("aBen\rAnn\r30\r\r")
  expect screen.app.trip.payments == [Frozen.of(dollars(2, 0, 30))]
  expect screen.app.repayments().map(line => line.payer) == ["Anna"]
}

// Gives this answer as a receipt's payer, and as each friend in a payment. The other friend is Zed.
fn check_pick(names: [Str], typed: Str, expected: Size?) {
  trip = trip_of(names + ["Zed"], ["Taxi | Zed | 30"])
  zed = names.size
  for (before, after) in [("l\r", ""), ("aTea\r", ""), ("pa", "Zed\r5\r\r"), ("paZed\r", "5\r\r")] {
    var screen = Screen.new(trip)
    _ = screen.press(before + typed)
    (asked, unanswered) = (screen.app.prompt, screen.app.trip)
    _ = screen.press("\r")
    person = expected else {
      expect screen.app.refusal is not none
      expect screen.app.prompt == asked and screen.app.trip == unanswered
      continue
    }

    _ = screen.press(after)
    if screen.app.page is :receipts {
      expect screen.app.trip.receipts[screen.app.cursor.row].payer == person
    } else {
      payment = if before == "pa" { dollars(person, zed, 5) } else { dollars(zed, person, 5) }
      expect screen.app.trip.payments == [Frozen.of(payment)]
    }
  }
}

test "spacing is ignored when I name a friend" {
  names = ["Ann  Lee", "Ann Leeson", "Bo\u{a0}Yang"]
  for person, typed in ["ann lee", "Ann Lees", "Bo Y"] { check_pick(names, typed, person) }
  check_pick(names, "Ann L", none)
}

test "a whole name comes first, then one without its accents, and then the start of one" {
  set_time_limit(120s)
  names = ["José", "Joseph", "Émile", "Eve", "René", "Rene"]
  for (typed, person) in [("Jose", 0), ("Josep", 1), ("Emile", 2), ("Rene", 5), ("rené", 4)] {
    check_pick(names, typed, Size(person))
  }

  for typed in ["Jos", "E", "Ren", "Renè", "Kim"] { check_pick(names, typed, none) }
}

test "friends who look alike in an older file can't be named, but an empty answer keeps one" {
  names = trip_of(["Ann", "Bea", "Cat"], ["Taxi | Bea | 30"])
  json = with_payments(names, [dollars(1, 0, 5)]).to_json().replace("Bea", "Ann\u{200e}")
  var screen = Screen.new(Trip.from_json(json))
  empty = each("", " ", paste("\u{200b}")) + "\r"
  _ = screen.press("l\r{empty}" + "aTea\r{empty}9\r" + "p{end}\r{empty}{empty}7\r\r")
  expect screen.app.trip.receipts.map(receipt => receipt.payer) == [1, 1]
  expect screen.app.trip.payments == [Frozen.of(dollars(1, 0, 7))]
  expect screen.press("aAnn\r").contains("Who paid: Ann\nSeveral friends have that name.")
}

test "an empty answer is refused if no friend is offered" {
  var screen = Screen.new(hotel())
  _ = screen.press(each("pa", "paAnn\r"))
  asked = screen.app.prompt
  _ = screen.press("\r")
  expect screen.app.refusal is not none and screen.app.prompt == asked
}

const strokes: List<Text> = [
  "h",
  "j",
  "k",
  "l",
  "lll",
  up,
  down,
  end,
  "\r",
  "\t",
  escape,
  backspace,
  " ",
  "e",
  "a",
  "x",
  "f",
  "n",
  "X",
  "c",
  "u",
  "r",
  "p",
  "?",
  "2",
  "=3.33",
  "10%",
  "9999999999",
  "eur",
  "李",
  "\x1b[200~1.5\n\x1b[201~",
  "5\r",
  "\rjpy\r",
  "ceur\ryes\r",
  "fGus\r\r",
  "aTea\r\r1\r",
  "aHotel\rb\r1234.57\r",
  "fMaximiliana Wolf\r\r",
  end + "h X",
]

type Choices = List<u8> where it.size <= 60

test "what a key took away stays on the screen, whatever else is typed" (choices: [u8; 8]) {
  set_time_limit(120s)
  (keys, report) = each(
    ("x", "Removed row 1: Dinner"),
    ("{end} X", "Removed Cat."),
    ("cgbp\ryes\r", "Changed the home currency from USD to GBP"),
    ("l u", "Undone."),
    ("l u ", "What you undid can't be redone now."),
  )
  var screen = Screen.new(dinner())
  expect screen.press(keys).contains(report)

  // Esc clears a report, and x, X, u and r make one of their own, as does a payment.
  others = strokes.filter(
    stroke => stroke != escape and not "xXur".bytes.any(key => stroke.bytes.has(key))
  )
  var expected = report
  for choice in choices {
    before = screen.app
    text = screen.press(others[choice % others.size])
    if screen.app.trip.payments.size > before.trip.payments.size {
      expected = "Recorded: "
    } else if screen.app.trip.payments != before.trip.payments and before.page is :repayments {
      expected = "Corrected: "
    } else if expected == "Undone." and screen.app.trip != before.trip {
      expected = "What you undid can't be redone now."
    }

    expect text.contains(expected) or screen.app.page is :help
  }
}

// Types the keys on a screen of this size, reading it after each, and then undoes them all.
fn check_keys(start: Trip, size: (Int, Int), keys: [Text]) {
  var screen = Screen.new(start, size)
  for stroke in keys {
    screen.proofread_after(stroke)
    expect Trip.from_json(screen.app.trip.value.to_json()) == screen.app.trip.value
  }

  // The first Esc may only close a question.
  screen.proofread_after(escape)
  screen.proofread_after(escape + "p")
  screen.proofread_after(escape + "u".repeat(3 * keys.size))
  expect screen.app.trip.value == start
}

type Start = empty | dinner | lisbon

test "any keys can be typed on any size of screen, which shows the trip, and then be undone" (
  choices: Choices,
  columns: u8,
  rows: u8,
  first: Start,
) {
  set_time_limit(120s)
  start = match first {
    :empty => Trip.new("USD")
    :dinner => dinner()
    :lisbon => lisbon()
  }

  check_keys(
    start,
    (columns % 100, rows % 30),
    choices.map(choice => strokes[choice % strokes.size]),
  )
}

const payment_strokes: List<Text> = [
  "j",
  "k",
  end,
  "\r",
  "\r\r",
  "\r1\r",
  escape,
  "p",
  "a",
  "x",
  "u",
  "r",
  "0\r",
  "Ben\r",
  "eur\r",
  "9999999999\r",
  "aa\rb\r7\r\r",
  "ab\rc\r12.34\rjpy\r0.5\r",
  "ac\ra\r9999999999\rgbp\r2\r",
  "\r\r\r\rchf\r3\r",
  "pceur\ryes\rp",
  "pll45\rp",
]

test "the same goes for any keys on the repayments page" (
  choices: [u8; 20],
  columns: u8,
  rows: u8,
) {
  set_time_limit(120s)
  keys = choices.map(choice => payment_strokes[choice % payment_strokes.size])
  check_keys(lisbon(), (columns % 100, rows % 30), ["p"] + keys)
}

const friend_strokes: List<Text> = [
  "h",
  "l",
  "j",
  end,
  end + "hh",
  home + "l ",
  " ",
  "=3\r",
  "X",
  "u",
  "r",
  "fabe\r\r",
  "fEmile\r\r",
  "fZuzu\r\r",
  "nÅke\r" + escape,
  "nCat\r" + escape,
  "nzz\r" + escape,
  "aTea\r\r1\r",
  "pj\r1\rp",
]

test "and for any keys that move the friends about" (choices: [u8; 16], columns: u8) {
  set_time_limit(120s)
  keys = choices.map(choice => friend_strokes[choice % friend_strokes.size])
  check_keys(unsorted_hotel(), (50 + columns % 50, 24), [end] + keys)
}
