// Typing or pasting starts an answer, on a cell or on a line still to pay.
import extra/tui
import ../prompt
import ../samples { dinner, dollars, hotel, trip_of, with_payments }
import ./screen { Screen, clear_line, down, end, escape, home, paste, right }

test "a word that's typed at a cell goes into that cell" {
  var screen = Screen.new(trip_of(["Ann", "Alex"], ["Taxi | Ann | 30"]))
  expect screen.press("Luxor\r" + "Alex\r" + "llmxn\r").contains("1!Luxor Alex 30.00 · MXN")
}

test "money that's typed at a friend's cell isn't taken for shares" {
  var screen = Screen.new(dinner())
  expect screen.press("{end}₹20\r").contains("Shares are whole numbers")
}

test "in every column, a character that the help gives no meaning there starts an answer" {
  set_time_limit(120s)
  column = each(0..7)
  commands = if column < 6 { "hjklaxfcurpq?" } else { "hjklaxfcurpq?enX" }
  var screen = Screen.new(dinner())
  _ = screen.press(right.repeat(column))
  for char in List.filled_by(94, offset => Char(u8(33 + offset))) + "é₹李".char_list() {
    if commands.contains("{char}") { continue }
    _ = screen.frame_after("{char}")
    expect screen.app.prompt == prompt.Prompt { question: :cell, draft: "{char}" }
    _ = screen.frame_after(escape)
  }

  expect screen.app.trip.value == dinner() and screen.app.cursor.column == column
}

test "a paste starts an answer, which waits for Enter and runs no command" {
  var screen = Screen.new(dinner())
  text = screen.press("ll" + paste("42.50"))
  expect text.contains("1 receipt, 30.00 USD") and text.contains("Amount in USD: 42.50\n")
  expect screen.press("\r").contains("1 receipt, 42.50 USD")
  _ = screen.press(home + paste("xmas lunch") + "\r")
  expect screen.app.trip.value == trip_of(["Ann", "Ben", "Cat"], ["xmas lunch | Ann | 42.50"])
}

// The keys that follow show that the cursor is in the same place, too.
fn check_paste(column: Size, text: Str) {
  var on_cell = Screen.new(dinner()), in_question = Screen.new(dinner())
  _ = on_cell.frame_after(right.repeat(column))
  _ = in_question.frame_after(right.repeat(column) + "\r" + clear_line)
  on_cell.session.send_event(:paste(text))
  in_question.session.send_event(:paste(text))
  for keys in ["", "5", "\r"] {
    expect on_cell.press(keys) == in_question.press(keys)
    expect on_cell.app.prompt == in_question.app.prompt and on_cell.app.trip == in_question.app.trip
    expect keys == "\r" or on_cell.app.trip.value == dinner()
  }
}

test "in every column, a paste is just as if it went into the cell's empty question" {
  check_paste(
    each(0..7),
    each(
      "",
      " ",
      "42.5\r\n",
      "xuq",
      "1\r\n2\n3\r\r",
      "\n7",
      "a\tb",
      "a\r\x01\nb\n\x01",
      "\x1b[Bx\x03\x7f",
      "é李\u{2028}",
    ),
  )
}

test "any text that's pasted onto a cell is as if it went into the question" (
  column: u8,
  text: Text,
  codes: List<u8>,
) {
  check_paste(column % 7, text + codes.map(code => "{Char(code)}").join(""))
}

test "a paste does nothing where there's no cell and no line to pay" {
  empty = trip_of(["Ann"], [])
  (trip, keys) = each((empty, ""), (empty, "p"), (dinner(), "?"))
  var screen = Screen.new(trip)
  text = screen.press(keys)
  expect screen.press(paste("ax")) == text and screen.app.prompt is none
}

test "an amount that's typed or pasted on a line is what's recorded, once I press Enter" {
  var screen = Screen.new(trip_of(["Ann", "Ben", "Cat"], ["Hotel | Ann | 270"]))
  cat = "Cat pays Ann 90.00 USD"
  _ = screen.press("p15\r")
  expect screen.entries("pays") == ["Ben pays Ann 75.00 USD", cat]
  expect screen.press(paste("20.50")).contains("Amount paid in USD: 20.50\n")
  expect screen.entries("paid") == ["Ben paid Ann 15.00 USD"]
  _ = screen.press("\r")
  expect screen.entries("pays") == ["Ben pays Ann 54.50 USD", cat]

  expect screen.press("-5\r").contains("Amount paid in USD: -5\nType an amount")
  _ = screen.press(escape)
  expect screen.entries("paid") == ["Ben paid Ann 15.00 USD", "Ben paid Ann 20.50 USD"]
  expect screen.entries("pays") == ["Ben pays Ann 54.50 USD", cat]
  _ = screen.press("u")
  expect screen.entries("pays") == ["Ben pays Ann 75.00 USD", cat]
}

// On a line, this input is just as if it came after Enter. On a recorded payment it does nothing.
fn check_start_of_amount(position: Size, input: tui.Event) {
  trip = with_payments(hotel(), [dollars(2, 1, 60)])
  var direct = Screen.new(trip), in_question = Screen.new(trip)
  start = direct.press("p" + down.repeat(position))
  direct.session.send_event(input)
  if position == 2 {
    expect direct.press("") == start and direct.app.prompt is none
    return
  }

  _ = in_question.frame_after("p" + down.repeat(position) + "\r")
  in_question.session.send_event(input)
  for keys in ["", "5", "\r", escape] {
    expect direct.press(keys) == in_question.press(keys)
    expect direct.app.prompt == in_question.app.prompt and direct.app.trip == in_question.app.trip
    expect keys is "\r" | "\x1b" or direct.app.trip.value == trip
  }
}

test "on a line, no character is dropped unless it's one of the page's commands" {
  set_time_limit(120s)
  position = each(0..3)
  for char in List.filled_by(95, offset => Char(u8(32 + offset))) + "é₹李".char_list() {
    if not "jkaxurpq?".contains("{char}") {
      check_start_of_amount(position, :key(:char(char), :plain))
    }
  }
}

test "nor is any paste, and none of it runs as commands" (
  position: u8,
  text: Text,
  codes: List<u8>,
) {
  set_time_limit(120s)
  pasted = text + codes.map(code => "{Char(code)}").join("")
  check_start_of_amount(position % 3, :paste(pasted))
}
