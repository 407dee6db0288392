// Undo and redo.
import ../samples { dinner, lisbon }
import ./screen { Screen, end, escape }

test "every kind of change is undone and redone" {
  var screen = Screen.new(lisbon())
  _ = screen.press(
    each("x", "ll5\r", "l ", "{end}e", "fGus\r\r", "{end}nFi\r", "ceur\ryes\r", "aTea\r{escape}")
  )
  changed = screen.app.trip.value
  expect changed != lisbon()
  expect screen.press("u").contains("Undone") and screen.app.trip.value == lisbon()
  expect screen.press("r").contains("Redone") and screen.app.trip.value == changed
  expect screen.press("u").contains("Undone") and screen.app.trip.value == lisbon()
}

test "undo and redo go all the way, past the removal of a friend" {
  var screen = Screen.new(dinner())
  _ = screen.press("ll45\r{end} Xx")
  changed = screen.app.trip.value
  expect changed.friends == ["Ann", "Ben"] and changed.receipts.is_empty()
  expect not screen.press("uuuu").contains("nothing to undo") and screen.app.trip.value == dinner()
  expect not screen.press("rrrr").contains("nothing to redo") and screen.app.trip.value == changed
}

test "undo returns to the cell that changed, and skips an edit that changed nothing" {
  var screen = Screen.new(lisbon())
  expect screen.selection_after("jll5\rjj\r\ru") == "840.00"
  expect screen.press("u").contains("nothing to undo")
}

test "I'm told if the first letters of a word removed a row or undid my last change" {
  (word, report) = each(("xavi\r", "Removed row 1"), ("usd\r", "Undone"), ("lux\r", "undid"))
  var screen = Screen.new(lisbon())
  expect screen.press("ll45\r{word}").contains(report)
  expect not screen.press(escape.repeat(2)).contains(report)
}

test "a new change drops what could have been redone" {
  var screen = Screen.new(lisbon())
  expect screen.press("xul r").contains("nothing to redo")
}
