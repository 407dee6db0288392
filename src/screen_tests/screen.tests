// What the tests in this folder share: the keys, and a Screen that runs the view with no terminal.
import extra/term_ui as ui
import extra/tui
import ../app { App }
import ../proofread
import ../trip { Trip }
import ../view

pub const up = "\x1b[A"
pub const down = "\x1b[B"
pub const left_arrow = "\x1b[D"
pub const right = "\x1b[C"
pub const escape = "\x1b"
pub const backspace = "\x7f"
pub const clear_line = "\x15"
pub const end = "\x1b[F"
pub const home = "\x1b[H"
pub const shift_tab = "\x1b[Z"
pub const page_up = "\x1b[5~"
pub const page_down = "\x1b[6~"

pub fn paste(text: Str) -> Text { "\x1b[200~{text}\x1b[201~" }

pub type Screen { pub app: App, pub session: ui.Session }

pub fn Screen.new(trip: Trip, size: (Int, Int) = (80, 24)) -> Screen {
  Screen { app: App.new(trip), session: ui.Session.new(size) }
}

pub fn Screen.frame_after(edit self, keys: Str) -> tui.Frame {
  @session.send_keys(keys, uses_alt: false)
  @session.render((edit provider) => with ui.View = edit provider { view.show(edit @app) })
}

// Returns the text on the screen, with one space between words.
pub fn Screen.press(edit self, keys: Str) -> Text {
  @frame_after(keys).text().lines().map(line => line.words().list().join(" ")).join("\n")
}

pub fn Screen.selection_after(edit self, keys: Str) -> Text {
  ui.highlighted_text(@frame_after(keys)).trim()
}

// Compares the screen with the trip. If it's too small to read, a copy is drawn on one that isn't.
pub fn Screen.proofread_after(edit self, keys: Str) {
  frame = @frame_after(keys)
  if frame.columns >= 30 and frame.rows >= if frame.columns >= 80 { 9 } else { 13 } {
    proofread.check_essentials(frame, @app)
  }

  (columns, rows) = proofread.smallest_size(@app)
  if frame.columns >= columns and frame.rows >= rows { return proofread.check(frame, @app) }

  var larger = Screen { app: @app, session: ui.Session.new((max(columns, 80), max(rows, 24))) }
  larger_frame = larger.frame_after("")
  proofread.check(larger_frame, larger.app)
}

// The lines of the repayments page that have this verb.
pub fn Screen.entries(edit self, verb: Str) -> List<Text> {
  lists = @press("").split_text("\n──").list()[1]
  lists.lines().filter(line => line.contains(" {verb} ")).map(line => "{line}")
}

// The grid's page, seen from the repayments.
pub fn Screen.grid(edit self) -> Text {
  text = @press("p")
  _ = @press("p")
  text
}

// The name at the top of the cursor's column.
pub fn Screen.friend_name(self) -> Text {
  @app.trip.friends[@app.friend() else panic("the cursor isn't in a friend's column")]
}
