// Trips that several modules' tests share.
import ./field { all_fields }
import ./money { Amount, Rate }
import ./payment { Payment }
import ./trip { Trip }

// Each row has what's typed into its cells, with a bar between them. The friends' cells are in the
// order of `names`.
pub fn trip_of(names: [Str], rows: [Str]) -> Trip {
  var trip = Trip.new("USD")
  for name in names { trip.add_friend(name) }
  fields = all_fields(List.filled_by(names.size, person => person))
  for row, line in rows {
    trip.add_receipt("")
    for column, typed in line.split('|').list() { fields[column].enter(edit trip, row, typed) }
  }

  trip
}

pub fn dinner() -> Trip { trip_of(["Ann", "Ben", "Cat"], ["Dinner | Ann | 30"]) }

pub fn lisbon() -> Trip {
  trip_of(
    ["Ann", "Ben", "Cat", "Dev", "Eve", "Fay"],
    [
      "Airport taxi | Ann | 100    |     | USD | 1    | 1 | 1   | 1 | 1 | 1 | 1",
      "Apartment    | Ben | 840    |     | EUR | 1.08 | 3 | 3   | 3 | 3 | 2 | 2",
      "Fish dinner  | Cat | 186.40 | 10% | EUR | 1.08 | 1 | =45 | 1 | 1 |   | 1",
      "Surf lesson  | Eve | 100    |     | EUR | 1.09 |   | 1   |   | 1 | 1 |  ",
    ],
  )
}

// Cat owes Ann 10.00 and Ben 60.00, and Dan owes Ann 90.00. Two payments can't square them.
pub fn hotel() -> Trip {
  trip_of(
    ["Ann", "Ben", "Cat", "Dan"],
    [
      "Hotel | Ann | 100 | | USD | 1 | | | =70 | =30",
      "Taxi  | Ben | 60  | | USD | 1 | | |     | 1",
    ],
  )
}

// The same trip, with friends who weren't typed in alphabetical order.
pub fn unsorted_hotel() -> Trip {
  trip_of(
    ["Zoe", "ben", "Émile", "Ann"],
    [
      "Hotel | Zoe | 100 | | USD | 1 | | | =70 | =30",
      "Taxi  | ben | 60  | | USD | 1 | | |     | 1",
    ],
  )
}

// A name: how it's entered, how it reads, and how it reads without its accents.
pub data Name { entered: Text, seen: Text, plain: Text }

// The same three forms of each character.
const letters: List<(Text, Text, Text)> = [
  ("e", "e", "e"),
  ("E", "e", "e"),
  ("é", "é", "e"),
  ("E\u{301}", "é", "e"),
  ("e\u{200d}\u{301}", "é", "e"),
  ("è", "è", "e"),
  ("o", "o", "o"),
  ("Ø", "ø", "o"),
  (" ", " ", " "),
  ("\u{a0}", " ", " "),
  ("\u{200e}", "", ""),
  ("\u{ad}", "", ""),
]

// A name from so few letters that it's often like another. Its other forms come from the table
// above, and owe nothing to the code that compares names.
pub fn name_of(choices: [u8]) -> Name {
  chosen = choices.map(choice => letters[choice % letters.size])
  Name {
    entered: chosen.map(letter => letter.0).join(""),
    seen: chosen.map(letter => letter.1).join("").words().list().join(" "),
    plain: chosen.map(letter => letter.2).join("").words().list().join(" "),
  }
}

pub fn dollars(from: Size, to: Size, amount: Amount) -> Payment {
  Payment { from, to, amount, currency: "USD", rate: 1 }
}

pub fn euros(from: Size, to: Size, amount: Amount, rate: Rate?) -> Payment {
  Payment { from, to, amount, currency: "EUR", rate }
}

pub fn with_payments(take trip: Trip, payments: [Payment]) -> Trip {
  for payment in payments { trip.add_payment(payment) }
  trip
}
