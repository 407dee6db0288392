// Trips that several modules' tests share.
import ./field { all_fields }
import ./money { Amount }
import ./payment { Payment }
import ./trip { Trip }

// Each row has what's typed into its cells, with a bar between them. The friends' cells are in the
// order of `names`.
pub fn trip_of(names: [Str], rows: [Str]) -> Trip {
  var trip = Trip.new("USD")
  for name in names { trip.add_friend(name) }
  fields = all_fields(List.filled_by(names.size, person => person))
  for row, line in rows {
    trip.add_receipt("")
    for column, typed in line.split('|').list() { fields[column].enter(edit trip, row, typed) }
  }

  trip
}

pub fn dinner() -> Trip { trip_of(["Ann", "Ben", "Cat"], ["Dinner | Ann | 30"]) }

pub fn lisbon() -> Trip {
  trip_of(
    ["Ann", "Ben", "Cat", "Dev", "Eve", "Fay"],
    [
      "Airport taxi | Ann | 100    |     | USD | 1    | 1 | 1   | 1 | 1 | 1 | 1",
      "Apartment    | Ben | 840    |     | EUR | 1.08 | 3 | 3   | 3 | 3 | 2 | 2",
      "Fish dinner  | Cat | 186.40 | 10% | EUR | 1.08 | 1 | =45 | 1 | 1 |   | 1",
      "Surf lesson  | Eve | 100    |     | EUR | 1.09 |   | 1   |   | 1 | 1 |  ",
    ],
  )
}

// Cat owes Ann 10.00 and Ben 60.00, and Dan owes Ann 90.00. Two payments can't square them.
pub fn hotel() -> Trip {
  trip_of(
    ["Ann", "Ben", "Cat", "Dan"],
    [
      "Hotel | Ann | 100 | | USD | 1 | | | =70 | =30",
      "Taxi  | Ben | 60  | | USD | 1 | | |     | 1",
    ],
  )
}

// The same trip, with friends who weren't typed in alphabetical order.
pub fn unsorted_hotel() -> Trip {
  trip_of(
    ["Zoe", "ben", "Émile", "Ann"],
    [
      "Hotel | Zoe | 100 | | USD | 1 | | | =70 | =30",
      "Taxi  | ben | 60  | | USD | 1 | | |     | 1",
    ],
  )
}

pub fn dollars(from: Size, to: Size, amount: Amount) -> Payment {
  Payment { from, to, amount, currency: "USD", rate: 1 }
}

pub fn with_payments(take trip: Trip, payments: [Payment]) -> Trip {
  for payment in payments { trip.add_payment(payment) }
  trip
}
