// A table that scrolls both ways to follow a cursor. Its headings and its first column stay put.
import extra/term_ui as ui
import extra/tui { Frame, Run, Style }

// The first row in view, and how many columns are hidden behind the first one.
pub data Scroll { top: Size = 0, hidden: Size = 0 }

// `cells` has the heading, and then the rows that are in view.
pub data Column { cells: List<Run>, align: ui.Align = :right }

// The first column gives up its room to the others, down to this width.
const min_label_width = 14
const max_gap = 3

// Scrolls as little as it takes to show `row`, and returns the rows that are then in view.
pub fn Scroll.follow_row(edit self, row: Size, count: Size, room: Size) -> List<Size> {
  shown = min(count, max(room, 1))
  if shown == 0 { return [] }
  @top = min(@top.clamp(row - shown + 1, row), count - shown)
  List.filled_by(shown, offset => @top + offset)
}

// The same for columns of these widths. Only whole columns are in view, so that no number is cut.
fn Scroll.follow_column(edit self, column: Size, widths: [Int], room: Int) -> List<Size> {
  @hidden = min(@hidden, column)
  while @hidden < column and widths[@hidden..column + 1].sum() > room { @hidden += 1 }
  while @hidden > 0 and widths[@hidden - 1..].sum() <= room { @hidden -= 1 }

  var end = column + 1
  while end < widths.size and widths[@hidden..end + 1].sum() <= room { end += 1 }
  List.filled_by(end - @hidden, offset => @hidden + offset)
}

fn Column.width(self) -> Size {
  @cells.map(cell => tui.display_width(cell.text)).max() else 0
}

// Draws `labels` and as many of `columns` as fit, including the one at `cursor`. Arrows beside the
// headings point to any others.
pub fn draw(
  edit frame: Frame,
  labels: Column,
  columns: [Column],
  cursor: Size,
  edit scroll: Scroll,
) {
  require cursor < columns.size

  // Each width includes a space before the column, and the frame's last cell is for an arrow.
  widths = columns.map(column => column.width() + 1)
  room = frame.columns - 1
  wanted = min(labels.width(), max(room - widths.sum(), min_label_width))
  label_width = max(min(wanted, room - widths[cursor]), 0)
  extra_gap = ((room - label_width - widths.sum()) / columns.size).clamp(0, max_gap - 1)

  put_column(edit frame, labels, 0, label_width)
  in_view = scroll.follow_column(cursor, widths, room - label_width)
  var left: Int = label_width
  for index in in_view {
    left += 1 + extra_gap
    width = max(min(widths[index] - 1, room - left), 0)
    put_column(edit frame, columns[index], left, width)
    left += width
  }

  arrow = Style { color: :cyan, bold: true }
  if not in_view.has(0) { frame.put(label_width, 0, "‹", arrow) }
  if not in_view.has(columns.size - 1) { frame.put(room, 0, "›", arrow) }
}

fn put_column(edit frame: Frame, column: Column, left: Int, width: Size) {
  for row, cell in column.cells {
    text = tui.truncate(cell.text, width)
    padding = " ".repeat(width - tui.display_width(text))
    frame.put(
      left,
      row,
      if column.align is :left { text + padding } else { padding + text },
      cell.style,
    )
  }
}
