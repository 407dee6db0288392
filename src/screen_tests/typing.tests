// Typing or pasting starts an answer, on a cell or on a line still to pay.
import extra/tui
import ../prompt
import ../samples { dinner, dollars, hotel, trip_of, with_payments }
import ../trip { Trip }
import ./screen { Screen, clear_line, down, end, escape, home, paste, right }

// After the keys in `place`, the input does what it would in the empty question that `asking` opens
// there. The keys that follow show that the cursor is in the same place, too.
fn check_starts_answer(trip: Trip, place: Str, asking: Str, input: tui.Event) {
  var direct = Screen.new(trip), in_question = Screen.new(trip)
  _ = direct.frame_after(place)
  _ = in_question.frame_after(place + asking)
  direct.session.send_event(input)
  in_question.session.send_event(input)
  for keys in ["", "5", "\r", escape] {
    expect direct.press(keys) == in_question.press(keys)
    expect direct.app.prompt == in_question.app.prompt and direct.app.trip == in_question.app.trip
    expect keys is "\r" | "\x1b" or direct.app.trip.value == trip
  }
}

fn check_does_nothing(trip: Trip, place: Str, input: tui.Event) {
  var screen = Screen.new(trip)
  before = screen.press(place)
  screen.session.send_event(input)
  expect screen.press("") == before and screen.app.prompt is none
}

// Its page has two lines still to pay, and then a payment.
fn partly_repaid() -> Trip { with_payments(hotel(), [dollars(2, 1, 60)]) }

// The printable ASCII characters and a few others, apart from these.
fn chars_except(commands: Str) -> List<Char> {
  chars = List.filled_by(95, offset => Char(u8(32 + offset))) + "é₹李".char_list()
  chars.filter(char => not commands.contains("{char}"))
}

const repayments_commands = "jkaxurpq?"

// `codes` adds control characters, which a generated text seldom has.
fn paste_of(text: Text, codes: [u8]) -> tui.Event {
  :paste(text + codes.map(code => "{Char(code)}").join(""))
}

test "a word that's typed at a cell goes into that cell" {
  var screen = Screen.new(trip_of(["Ann", "Alex"], ["Taxi | Ann | 30"]))
  expect screen.press("Luxor\r" + "Alex\r" + "llmxn\r").contains("1!Luxor Alex 30.00 · MXN")
}

test "money that's typed at a friend's cell isn't taken for shares" {
  var screen = Screen.new(dinner())
  expect screen.press("{end}₹20\r").contains("Shares are whole numbers")
}

test "in every column, a character that the help gives no meaning there starts an answer" {
  set_time_limit(120s)
  column = each(0..7)
  commands = if column < 6 { " hjklaxfcurpq?" } else { " hjklaxfcurpq?enX" }
  var screen = Screen.new(dinner())
  _ = screen.press(right.repeat(column))
  for char in chars_except(commands) {
    _ = screen.frame_after("{char}")
    expect screen.app.prompt == prompt.Prompt { question: :cell, draft: "{char}" }
    _ = screen.frame_after(escape)
  }

  expect screen.app.trip.value == dinner() and screen.app.cursor.column == column
}

test "a paste starts an answer, which waits for Enter and runs no command" {
  var screen = Screen.new(dinner())
  text = screen.press("ll" + paste("42.50"))
  expect text.contains("1 receipt, 30.00 USD") and text.contains("Amount in USD: 42.50\n")
  expect screen.press("\r").contains("1 receipt, 42.50 USD")
  _ = screen.press(home + paste("xmas lunch") + "\r")
  expect screen.app.trip.value == trip_of(["Ann", "Ben", "Cat"], ["xmas lunch | Ann | 42.50"])
}

test "in every column, a paste is just as if it went into the cell's empty question" {
  column = each(0..7)
  text = each(
    "",
    " ",
    "42.5\r\n",
    "xuq",
    "1\r\n2\n3\r\r",
    "\n7",
    "a\tb",
    "a\r\x01\nb\n\x01",
    "\x1b[Bx\x03\x7f",
    "é李\u{2028}",
  )
  check_starts_answer(dinner(), right.repeat(column), "\r" + clear_line, :paste(text))
}

test "any text that's pasted onto a cell is as if it went into the question" (
  column: u8,
  text: Text,
  codes: List<u8>,
) {
  check_starts_answer(dinner(), right.repeat(column % 7), "\r" + clear_line, paste_of(text, codes))
}

test "a paste does nothing where there's no cell and no line to pay" {
  empty = trip_of(["Ann"], [])
  (trip, keys) = each((empty, ""), (empty, "p"), (dinner(), "?"))
  check_does_nothing(trip, keys, :paste("ax"))
}

test "an amount that's typed or pasted on a line is what's recorded, once I press Enter" {
  var screen = Screen.new(trip_of(["Ann", "Ben", "Cat"], ["Hotel | Ann | 270"]))
  cat = "Cat pays Ann 90.00 USD"
  _ = screen.press("p15\r")
  expect screen.entries("pays") == ["Ben pays Ann 75.00 USD", cat]
  expect screen.press(paste("20.50")).contains("Amount paid in USD: 20.50\n")
  expect screen.entries("paid") == ["Ben paid Ann 15.00 USD"]
  _ = screen.press("\r")
  expect screen.entries("pays") == ["Ben pays Ann 54.50 USD", cat]

  expect screen.press("-5\r").contains("Amount paid in USD: -5\nType an amount")
  _ = screen.press(escape)
  expect screen.entries("paid") == ["Ben paid Ann 15.00 USD", "Ben paid Ann 20.50 USD"]
  expect screen.entries("pays") == ["Ben pays Ann 54.50 USD", cat]
  _ = screen.press("u")
  expect screen.entries("pays") == ["Ben pays Ann 75.00 USD", cat]
}

test "on a line, no character is dropped unless it's one of the page's commands" {
  set_time_limit(120s)
  place = "p" + down.repeat(each(0..2))
  for char in chars_except(repayments_commands) {
    check_starts_answer(partly_repaid(), place, "\r", :key(:char(char), :plain))
  }
}

test "any text that's pasted on a line starts its amount, and none of it runs as commands" (
  line: u8,
  text: Text,
  codes: List<u8>,
) {
  set_time_limit(120s)
  check_starts_answer(partly_repaid(), "p" + down.repeat(line % 2), "\r", paste_of(text, codes))
}

test "on a recorded payment, a character that isn't one of the page's commands does nothing" {
  set_time_limit(120s)
  for char in chars_except(repayments_commands) {
    check_does_nothing(partly_repaid(), "p" + down.repeat(2), :key(:char(char), :plain))
  }
}

test "on a recorded payment, a paste does nothing" (text: Text, codes: List<u8>) {
  set_time_limit(120s)
  check_does_nothing(partly_repaid(), "p" + down.repeat(2), paste_of(text, codes))
}
