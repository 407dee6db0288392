// A Session runs the view with no terminal.
import ./samples { lisbon, trip_of }
import ./trip { Trip }

const down = "\x1b[B"
const right = "\x1b[C"
const end = "\x1b[F"
const page_down = "\x1b[6~"

type Screen { app: App, session: ui.Session }

fn Screen.new(trip: Trip, size: (Int, Int) = (80, 24)) -> Screen {
  Screen { app: App.new(trip), session: ui.Session.new(size) }
}

fn Screen.frame_after(edit self, keys: Str) -> tui.Frame {
  @session.send_keys(keys, uses_alt: false)
  @session.render((edit provider) => with ui.View = edit provider { show(edit @app) })
}

// Returns the text on the screen, with one space between words.
fn Screen.press(edit self, keys: Str) -> Text {
  @frame_after(keys).text().lines().map(line => line.words().list().join(" ")).join("\n")
}

fn Screen.selection_after(edit self, keys: Str) -> Text {
  ui.highlighted_text(@frame_after(keys)).trim()
}

test "six friends fit in 80 columns" {
  var screen = Screen.new(lisbon())
  text = screen.press("")
  expect text.contains("Receipt Payer Amount Tip Cur Rate Ann Ben Cat Dev Eve Fay\n")
  expect text.contains("3 Fish dinner Cat 186.40 18.64 EUR 1.08 1 =45.00 1 1 · 1\n")
}

test "the cursor moves by arrows and letters, and stops at the edges" {
  var screen = Screen.new(lisbon())
  expect screen.selection_after("kh") == "1 Airport taxi"
  expect screen.selection_after("{down}{right}l") == "840.00"
  expect screen.selection_after("jjjjj\t\t\t") == "1.09"
  expect screen.selection_after("{end}lkk") == "2"
}

test "a small screen scrolls to the cursor" {
  var screen =
    Screen.new(trip_of(["Ann", "Ben"], List.filled(40, "Coffee|Ann|3||USD|1|1|=2"[..])), (30, 20))
  expect screen.selection_after(page_down.repeat(4) + end) == "=2.00"
  expect screen.press("").contains("40 Coffee") and not screen.press("").contains("Payer")
}

test "a row that can't be split is marked" {
  var screen = Screen.new(trip_of(["Ann"], ["Taxi|Ann|10||EUR"]))
  expect screen.press("").contains("1!Taxi Ann 10.00 · EUR · 1")
}
