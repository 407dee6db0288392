// How the screen is laid out, and what each key does.
import extra/term_ui as ui
import extra/tui { Key }
import ./app { App }
import ./footer
import ./grid

const rows_per_page = 10

// This runs several times for each key, so it changes the trip only inside a handler.
pub fn show(edit app: App) {
  grid.show(edit app)
  ui.separator()
  footer.show(edit app)
  ui.separator()
  movement_keys(edit app)
  if ui.is_pressed(:char('q'), help: "quit") { ui.quit() }
  ui.key_help()
}

fn is_either_pressed(key: Key, other: Key) -> Bool { ui.is_pressed(key) or ui.is_pressed(other) }

fn movement_keys(edit app: App) {
  if is_either_pressed(:left, :char('h')) { app.move_by(0, -1) }
  if is_either_pressed(:down, :char('j')) { app.move_by(1, 0) }
  if is_either_pressed(:up, :char('k')) { app.move_by(-1, 0) }
  if is_either_pressed(:right, :char('l')) { app.move_by(0, 1) }
  if ui.is_pressed(:tab) { app.move_by(0, 1) }
  if ui.is_pressed(:tab, mods: :shift) { app.move_by(0, -1) }
  if ui.is_pressed(:page_up) { app.move_by(-rows_per_page, 0) }
  if ui.is_pressed(:page_down) { app.move_by(rows_per_page, 0) }
  if ui.is_pressed(:home) { app.move_to(app.cursor.row, 0) }
  if ui.is_pressed(:end) { app.move_to(app.cursor.row, Int.max_value()) }
}
