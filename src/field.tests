import ./samples

// Returns what the cell holds after this is typed into it.
fn entered(field: Field, typed: Str) -> Text {
  var trip = samples.trip_of(["Anna", "Ann", "Ben"], ["Taxi | Anna | 80 | 1 | EUR | 1.1"])
  field.enter(edit trip, 0, typed)
  field.text_in(trip, 0)
}

test "a friend's cell takes shares, a fixed amount or a blank" {
  expect entered(:friend(1), " 3 ") == "3"
  expect entered(:friend(1), each("=12.5", "= 12.50")) == "=12.50"
  expect entered(:friend(1), each("", "0")) == ""
  expect entered(:friend(1), each("1.5", "-1", "1000", "=", "=-2", "=1.005")) fails Refusal { .. }
}

test "a payer is a whole name, or the start of just one" {
  expect entered(:payer, "b") == "Ben" and entered(:payer, "ann") == "Ann"
  expect entered(:payer, each("an", "Cat")) fails Refusal { .. }
}

test "the numbers are checked as they come in" {
  expect entered(:amount, "7") == "7.00" and entered(:rate, "1.250") == "1.25"
  expect entered(:amount, "") == ""
  expect entered(:tip, "15%") == "12.00" and entered(:tip, "") == ""
  expect entered(
    each(Field.amount, Field.tip, Field.rate, Field.currency),
    each("-1", "1,5", "99999999999"),
  ) fails Refusal { .. }
}

test "a point between thousands, or an e, isn't taken for another amount" {
  typed = each("1.250", "25.000", "1e3")
  expect entered(each(Field.amount, Field.tip), typed) fails Refusal { .. }
  expect entered(:friend(1), "={typed}") fails Refusal { .. }
}

test "a percentage of an amount that's missing is refused" {
  expect samples.trip_of(["Ann"], ["Taxi | Ann | | 10%"]) fails Refusal { .. }
}

test "entering a cell's own text changes nothing" {
  var trip = samples.lisbon()
  for row in 0..trip.receipts.size {
    for field in all_fields(trip) { field.enter(edit trip, row, field.text_in(trip, row)) }
  }

  expect trip == samples.lisbon()
}
