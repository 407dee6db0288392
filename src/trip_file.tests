import system { FakeDisk }
import ./app { App }
import ./field { Field }
import ./ledger { Ledger }
import ./samples { lisbon }

with Fs, Disk, FileInfo, FileControl = FakeDisk.new()

test "after saves that may have failed halfway, the next one works" {
  var file = TripFile.open("trip.json")
  file.save(Frozen.of(lisbon()))
  simulate(() => {
    file.save(Frozen.of(Trip.new("EUR"))) catch io.Error(_) {}
    file.save(Frozen.of(Trip.new("JPY"))) catch io.Error(_) {}
  })

  file.save(Frozen.of(lisbon()))
  expect TripFile.open("trip.json").saved.value == lisbon()
}

test "a file that has been removed is made again" {
  var file = TripFile.open("trip.json")
  file.save(Frozen.of(Trip.new("EUR")))
  io.remove("trip.json")
  file.save(Frozen.of(lisbon()))
  expect TripFile.open("trip.json").saved.value == lisbon()
}

test "a file that someone else has made or changed is left as it is, however often I try" {
  var file = TripFile.open("trip.json")
  if each(false, true) { file.save(Frozen.of(Trip.new("EUR"))) }
  theirs = each("", "shopping list", Trip.new("JPY").to_json())
  io.save("trip.json", theirs)
  for _ in 0..2 {
    expect file.save(Frozen.of(lisbon())) fails ChangedElsewhere {}
  }

  expect io.read_text("trip.json") == theirs and not file.holds(Frozen.of(lisbon()))
}

// The first version of the program saved this, apart from the spacing. 18.64 was typed as 10%.
const first_version = `{"home": "USD", "friends": ["Ann", "Ben", "Cat"], "receipts": [`
  + `{"title": "Taxi", "payer": 0, "amount": 100.00, "tip": 0.00, "currency": "USD",`
  + ` "rate": 1.0000000000, "cells": [{"shares": 1}, {"shares": 1}, {"shares": 1}]},`
  + `{"title": "Fish", "payer": 2, "amount": 186.40, "tip": 18.64, "currency": "EUR",`
  + ` "rate": 1.0800000000, "cells": ["blank", {"fixed": 45.00}, {"shares": 2}]},`
  + `{"title": "Sushi", "payer": 1, "amount": 0.00, "tip": 5.00, "currency": "JPY",`
  + ` "cells": [{"shares": 1}, {"shares": 1}, "blank"]}]}`

test "a file from the first version has the same figures, and its tips stay money" {
  io.save("trip.json", first_version)
  var trip = copy TripFile.open("trip.json").saved.value
  expect Ledger.new(trip).balances() == [6666, -8679, 2013] and trip.payments.is_empty()
  expect App.new(trip).repayments().map(it => "{it.payer} {it.receiver} {it.cents}")
    == ["Ben Ann 6666", "Ben Cat 2013"]

  Field.amount.enter(edit trip, 1, "500")
  reopened = Trip.from_json(trip.to_json())
  expect List.filled_by(3, row => Field.tip.text_in(reopened, row)) == ["", "18.64", "5.00"]
}
