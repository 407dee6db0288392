// Runs of random keys, with the screen read after each.
import ../samples { dinner, lisbon, unsorted_hotel }
import ../trip { Trip }
import ./screen { Screen, backspace, down, end, escape, home, up }

const strokes: List<Text> = [
  "h",
  "j",
  "k",
  "l",
  "lll",
  up,
  down,
  end,
  "\r",
  "\t",
  escape,
  backspace,
  " ",
  "e",
  "a",
  "x",
  "f",
  "n",
  "X",
  "c",
  "u",
  "r",
  "p",
  "?",
  "2",
  "=3.33",
  "10%",
  "9999999999",
  "eur",
  "李",
  "\x1b[200~1.5\n\x1b[201~",
  "5\r",
  "\rjpy\r",
  "ceur\ryes\r",
  "fGus\r\r",
  "aTea\r\r1\r",
  "aHotel\rb\r1234.57\r",
  "fMaximiliana Wolf\r\r",
  end + "h X",
]

const payment_strokes: List<Text> = [
  "j",
  "k",
  end,
  "\r",
  "\r\r",
  "\r1\r",
  escape,
  "p",
  "a",
  "x",
  "u",
  "r",
  "0\r",
  "Ben\r",
  "eur\r",
  "9999999999\r",
  "aa\rb\r7\r\r",
  "ab\rc\r12.34\rjpy\r0.5\r",
  "ac\ra\r9999999999\rgbp\r2\r",
  "\r\r\r\rchf\r3\r",
  "pceur\ryes\rp",
  "pll45\rp",
]

const friend_strokes: List<Text> = [
  "h",
  "l",
  "j",
  end,
  end + "hh",
  home + "l ",
  " ",
  "=3\r",
  "X",
  "u",
  "r",
  "fabe\r\r",
  "fEmile\r\r",
  "fZuzu\r\r",
  "nÅke\r" + escape,
  "nCat\r" + escape,
  "nzz\r" + escape,
  "aTea\r\r1\r",
  "pj\r1\rp",
]

type Choices = List<u8> where it.size <= 60

type Start = empty | dinner | lisbon

// Types the keys on a screen of this size, reading it after each, and then undoes them all.
fn check_keys(start: Trip, size: (Int, Int), keys: [Text]) {
  var screen = Screen.new(start, size)
  for stroke in keys {
    screen.proofread_after(stroke)
    expect Trip.from_json(screen.app.trip.value.to_json()) == screen.app.trip.value
  }

  // The first Esc may only close a question.
  screen.proofread_after(escape)
  screen.proofread_after(escape + "p")
  screen.proofread_after(escape + "u".repeat(3 * keys.size))
  expect screen.app.trip.value == start
}

test "any keys can be typed on any size of screen, which shows the trip, and then be undone" (
  choices: Choices,
  columns: u8,
  rows: u8,
  first: Start,
) {
  set_time_limit(120s)
  start = match first {
    :empty => Trip.new("USD")
    :dinner => dinner()
    :lisbon => lisbon()
  }

  check_keys(
    start,
    (columns % 100, rows % 30),
    choices.map(choice => strokes[choice % strokes.size]),
  )
}

test "after any keys on the repayments page, the screen shows the trip, and they can be undone" (
  choices: [u8; 20],
  columns: u8,
  rows: u8,
) {
  set_time_limit(120s)
  keys = choices.map(choice => payment_strokes[choice % payment_strokes.size])
  check_keys(lisbon(), (columns % 100, rows % 30), ["p"] + keys)
}

test "after any keys that move the friends, the screen shows the trip, and they can be undone" (
  choices: [u8; 16],
  columns: u8,
) {
  set_time_limit(120s)
  keys = choices.map(choice => friend_strokes[choice % friend_strokes.size])
  check_keys(unsorted_hotel(), (50 + columns % 50, 24), [end] + keys)
}

test "what a key took away stays on the screen, whatever else is typed" (choices: [u8; 8]) {
  set_time_limit(120s)
  (keys, report) = each(
    ("x", "Removed row 1: Dinner"),
    ("{end} X", "Removed Cat."),
    ("cgbp\ryes\r", "Changed the home currency from USD to GBP"),
    ("l u", "Undone."),
    ("l u ", "What you undid can't be redone now."),
  )
  var screen = Screen.new(dinner())
  expect screen.press(keys).contains(report)

  // Esc clears a report, and x, X, u and r make one of their own, as does a payment.
  others = strokes.filter(
    stroke => stroke != escape and not "xXur".bytes.any(key => stroke.bytes.has(key))
  )
  var expected = report
  for choice in choices {
    before = screen.app
    text = screen.press(others[choice % others.size])
    if screen.app.trip.payments.size > before.trip.payments.size {
      expected = "Recorded: "
    } else if screen.app.trip.payments != before.trip.payments and before.page is :repayments {
      expected = "Corrected: "
    } else if expected == "Undone." and screen.app.trip != before.trip {
      expected = "What you undid can't be redone now."
    }

    expect text.contains(expected) or screen.app.page is :help
  }
}
