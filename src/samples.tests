// Trips that several modules' tests share.
import ./field { all_fields }
import ./trip { Trip }

// Each row has what's typed into its cells, with a bar between them.
pub fn trip_of(names: [Str], rows: [Str]) -> Trip {
  var trip = Trip.new("USD")
  for name in names { trip.add_friend(name) }
  fields = all_fields(trip)
  for row, line in rows {
    trip.add_receipt("")
    for column, typed in line.split('|').list() { fields[column].enter(edit trip, row, typed) }
  }

  trip
}

pub fn dinner() -> Trip { trip_of(["Ann", "Ben", "Cat"], ["Dinner | Ann | 30"]) }

pub fn lisbon() -> Trip {
  trip_of(
    ["Ann", "Ben", "Cat", "Dev", "Eve", "Fay"],
    [
      "Airport taxi | Ann | 100    |     | USD | 1    | 1 | 1   | 1 | 1 | 1 | 1",
      "Apartment    | Ben | 840    |     | EUR | 1.08 | 3 | 3   | 3 | 3 | 2 | 2",
      "Fish dinner  | Cat | 186.40 | 10% | EUR | 1.08 | 1 | =45 | 1 | 1 |   | 1",
      "Surf lesson  | Eve | 100    |     | EUR | 1.09 |   | 1   |   | 1 | 1 |  ",
    ],
  )
}
