fn drawn(
  width: Int,
  cursor: Size,
  edit scroll: Scroll,
  label: Str = "Apartment by the river",
) -> Text {
  var frame = Frame.new((width, 1))
  labels = Column { cells: [Run { text: label }], align: :left }
  columns = ["111.11", "222.22", "333.33"].map(text => Column { cells: [Run { text }] })
  draw(edit frame, labels, columns, cursor, edit scroll)
  frame.text().trim_end()
}

test "the gaps and then the labels shrink before a column is hidden" {
  var scroll = Scroll {}
  expect drawn(60, 0, edit scroll) == "Apartment by the river   111.11   222.22   333.33"
  expect drawn(38, 0, edit scroll) == "Apartment by th… 111.11 222.22 333.33"
  expect drawn(32, 0, edit scroll) == "Apartment by … 111.11 222.22   ›"
}

test "columns scroll only when the cursor leaves them, and come back when there's room" {
  var scroll = Scroll {}
  expect drawn(32, 2, edit scroll) == "Apartment by …‹222.22 333.33"
  expect drawn(32, 1, edit scroll) == "Apartment by …‹222.22 333.33"
  expect drawn(38, 1, edit scroll) == "Apartment by th… 111.11 222.22 333.33"
}

test "rows scroll only when the cursor leaves them" {
  var scroll = Scroll {}
  expect scroll.follow_row(5, 9, 3) == [3, 4, 5]
  expect scroll.follow_row(3, 9, 3) == [3, 4, 5]
  expect scroll.follow_row(3, 4, 3) == [1, 2, 3]
  expect scroll.follow_row(0, 0, 3) == []
}

test "the cursor's number is whole wherever it fits" (width: u8, label: Text) {
  var scroll = Scroll {}
  expect drawn(width, 1, edit scroll, label).contains("222.22") == (width >= 8)
}
