import ./ledger { Ledger }
import ./money { Money }
import ./samples

// Returns what the cell holds after this is typed into it.
fn entered(field: Field, typed: Str) -> Text {
  var trip = samples.trip_of(["Anna", "Ann", "Ben"], ["Taxi | Anna | 80 | 1 | EUR | 1.1"])
  field.enter(edit trip, 0, typed)
  field.text_in(trip, 0)
}

test "a friend's cell takes shares, a fixed amount or a blank" {
  expect entered(:friend(1), " 3 ") == "3"
  expect entered(:friend(1), each("=12.5", "= 12.50")) == "=12.50"
  expect entered(:friend(1), each("", "0")) == ""
  expect entered(:friend(1), each("1.5", "-1", "1000", "=", "=-2", "=1.005")) fails Refusal { .. }
}

test "a payer is a whole name, or the start of just one" {
  expect entered(:payer, "b") == "Ben" and entered(:payer, "ann") == "Ann"
  expect entered(:payer, each("an", "Cat")) fails Refusal { .. }
}

test "the numbers are checked as they come in" {
  expect entered(:amount, "7") == "7.00" and entered(:rate, "1.250") == "1.25"
  expect entered(:amount, "") == ""
  expect entered(:tip, "15%") == "15%" and entered(:tip, "") == ""
  expect entered(
    each(Field.amount, Field.tip, Field.rate, Field.currency),
    each("-1", "1,5", "99999999999"),
  ) fails Refusal { .. }
}

test "a point between thousands, or an e, isn't taken for another amount" {
  typed = each("1.250", "25.000", "1e3")
  expect entered(each(Field.amount, Field.tip), typed) fails Refusal { .. }
  expect entered(:friend(1), "={typed}") fails Refusal { .. }
}

test "a percentage is kept even if the amount is missing, or it comes to nothing" {
  (amount, tip) = each(("", "10%"), ("0.01", "0.5%"), ("30", "0%"), ("30", "100%"))
  expect Field.tip.text_in(samples.trip_of(["Ann"], ["Taxi | Ann | {amount} | {tip}"]), 0) == tip
}

test "a tip can reach its limit but not pass it, whichever cell is typed last" {
  var trip = samples.trip_of(["Ann"], ["Yacht | Ann | 9999999999.99 | 100%"])
  expect Field.tip.enter(edit trip, 0, "100.01%") fails Refusal { .. }
  Field.amount.enter(edit trip, 0, "3333333333.33")
  Field.tip.enter(edit trip, 0, "300%")
  expect Field.amount.enter(edit trip, 0, "3333333333.34") fails Refusal { .. }
}

// A percentage is in hundredths. Only the small numbers often give a total that can be counted.
type Number = small(u16) | any_size(Amount)
type Step = amount(Number) | money_tip(Number) | percent_tip(Number) | reopen

fn Number.units(self) -> Int {
  match self {
    :small(units) => units
    :any_size(amount) => amount.units
  }
}

test "in whatever order they're typed, a row's total is its latest amount and tip" (
  steps: List<Step>,
) {
  limit = 999_999_999_999
  var trip = samples.dinner(), row = (3000, 0, false)
  for step in steps {
    (field, number, wanted) = match step {
      :amount(number) => (Field.amount, number, (number.units(), row.1, row.2))
      :money_tip(number) => (Field.tip, number, (row.0, number.units(), false))
      :percent_tip(number) => (Field.tip, number, (row.0, number.units(), true))
      :reopen => {
        trip = Trip.from_json(trip.to_json())
        continue
      }
    }

    (amount, tip, is_percent) = wanted
    tip_cents = if is_percent { (i128(amount) * tip + 5000) / 10_000 } else { i128(tip) }
    typed = Money.units(number.units()).text() + if step is :percent_tip(_) { "%" } else { "" }
    if tip_cents > limit {
      before = trip
      expect field.enter(edit trip, 0, typed) fails Refusal { .. }
      expect trip == before
    } else {
      field.enter(edit trip, 0, typed)
      row = wanted
      is_counted = amount > 0 and amount + tip_cents <= limit
      expect Ledger.new(trip).total() == if is_counted { amount + tip_cents } else { 0 }
    }
  }
}

test "entering a cell's own text changes nothing" {
  var trip = samples.lisbon()
  for row in 0..trip.receipts.size {
    for field in all_fields([0, 1, 2, 3, 4, 5]) {
      field.enter(edit trip, row, field.text_in(trip, row))
    }
  }

  expect trip == samples.lisbon()
}
