import ./samples { trip_of }

fn Trip.rates(self) -> List<Rate?> { @receipts.map(receipt => receipt.rate) }

test "a name can't be blank or taken, but its owner can respell it" {
  var trip = trip_of(["ann", " Zoë "], [])
  expect trip.add_friend(each(" ", "ANN", "zoË")) fails Refusal { .. }
  expect trip.rename_friend(1, "Ann") fails Refusal { message: "ann is already on the trip." }
  trip.rename_friend(0, "Ann")
  expect trip.friends == ["Ann", "Zoë"]
}

test "a name that only looks blank, or looks just like another, is refused" {
  var trip = trip_of(["Ann", "Jo Lee"], [])
  expect trip.add_friend(each("Ann\u{200e}", "Jo\u{a0}Lee", "\u{200b}")) fails Refusal { .. }
}

test "no invisible character or kind of space makes a name new" {
  var trip = trip_of(["Ann", "Jo Lee"], [])
  for code in 0..0x10000 {
    char = Char.of(u32(code)) else continue
    if not char.is_space() and not unicode.is_default_ignorable(char) { continue }
    for name in ["{char}", "{char}Jo Lee", "Jo {char}Lee", "Jo Lee {char}"] {
      expect trip.add_friend(name) fails Refusal { .. }
      expect trip.rename_friend(0, name) fails Refusal { .. }
    }
  }
}

test "a file whose names look alike still opens, so that one can be renamed" {
  var trip = Trip.from_json(`{"home":"USD","friends":["Ann","Ann\u200e"],"receipts":[]}`)
  expect trip.friends == ["Ann", "Ann\u{200e}"]
  expect trip.rename_friend(0, "Ann\u{200e}") fails Refusal { .. }
  trip.rename_friend(1, "Ann B")
  expect trip.friends == ["Ann", "Ann B"]
}

test "a friend who's added later has no part in earlier receipts" {
  var trip = trip_of(["Ann"], ["Taxi"])
  trip.add_friend("Ben")
  trip.add_receipt("Lunch")
  expect trip.receipts[0].cells == [:shares(1), :blank]
  expect trip.receipts[1].cells == [:shares(1), :shares(1)]
}

test "only a friend with no part in any receipt can go, and the others keep theirs" {
  var trip = trip_of(["Ann", "Ben", "Cat"], ["Taxi"])
  trip.replace_receipt(0, Receipt {
    ..trip.receipts[0].value,
    payer: 2,
    cells: [:blank, :fixed(5), :blank],
  })

  expect trip.remove_friend(each(1, 2)) fails Refusal { .. }
  trip.remove_friend(0)
  expect trip.friends == ["Ben", "Cat"]
  expect trip.receipts[0].payer == 1 and trip.receipts[0].cells == [:fixed(5), :blank]
}

test "a rate fills the gaps in its currency, and leaves other rates alone" {
  var trip = trip_of(["Ann"], ["Taxi", "Bus", "Tea", "Boat"])
  trip.set_currency(0, "EUR")
  trip.set_currency(1, "EUR")
  trip.set_currency(2, "JPY")
  expect trip.rates() == [none, none, none, 1]
  trip.set_rate(0, 1.1)
  trip.set_rate(0, 1.2)
  expect trip.rates() == [1.2, 1.1, none, 1]
  expect trip.set_rate(3, 2) fails Refusal { .. }
}

test "a row that changes its currency takes that currency's latest rate" {
  var trip = trip_of(["Ann"], ["Taxi", "Bus"])
  trip.set_currency(0, "EUR")
  trip.set_rate(0, 1.1)
  trip.set_currency(1, "EUR")
  trip.set_currency(0, "USD")
  trip.add_receipt("Lunch")
  expect trip.rates() == [1, 1.1, 1.1]
}

test "of several rates for a currency, a row takes the one furthest down" {
  var trip = trip_of(["Ann"], ["Taxi", "Bus", "Tea"])
  for row, rate in [Rate(1.1), Rate(1.2)] {
    trip.set_currency(row + 1, "EUR")
    trip.set_rate(row + 1, rate)
  }

  trip.set_currency(0, "EUR")
  expect trip.rates() == [1.2, 1.1, 1.2]
}

test "a new home currency needs new rates" {
  var trip = trip_of(["Ann"], ["Taxi", "Bus"])
  trip.set_currency(0, "EUR")
  trip.set_rate(0, 1.1)
  trip.set_home("USD")
  expect trip.rates() == [1.1, 1]
  trip.set_home("EUR")
  expect trip.rates() == [1, none]
}

fn Trip.payment_rates(self) -> List<Rate?> { @payments.map(payment => payment.rate) }

fn paid_in(currency: Currency, rate: Rate?) -> Payment {
  Payment { from: 1, to: 0, amount: 20, currency, rate }
}

test "payments are kept in order, corrected and removed, and are saved" {
  var trip = trip_of(["Ann", "Ben"], ["Taxi"])
  for rate in [Rate(1.1), Rate(1.2), Rate(1.3)] { trip.add_payment(paid_in("EUR", rate)) }
  trip.replace_payment(2, paid_in("JPY", none))
  trip.remove_payment(0)
  expect trip.payment_rates() == [1.2, none] and Trip.from_json(trip.to_json()) == trip
}

test "a friend who sent or received a payment can't go, and a payment follows its friends" {
  var trip = trip_of(["Ann", "Ben", "Cat", "Dan"], [])
  trip.add_payment(Payment { ..paid_in("USD", 1), from: 3, to: 1 })
  expect trip.remove_friend(3) fails Refusal {
    message: "Dan sent a payment. Remove it on the repayments page first.",
  }

  expect trip.remove_friend(1) fails Refusal {
    message: "Ben received a payment. Remove it on the repayments page first.",
  }

  trip.remove_friend(each(0, 2))
  expect trip.friends[trip.payments[0].from] == "Dan" and trip.friends[trip.payments[0].to] == "Ben"
}

test "a receipt's rate goes to the payments that lack it, and a payment's goes nowhere" {
  var trip = trip_of(["Ann", "Ben"], ["Taxi"])
  trip.add_payment(paid_in("EUR", none))
  trip.add_payment(paid_in("JPY", none))
  trip.add_payment(paid_in("EUR", 1.5))
  trip.set_currency(0, "EUR")
  trip.replace_payment(2, paid_in("EUR", 1.3))
  expect trip.rates() == [none] and trip.payment_rates() == [none, none, 1.3]
  trip.set_rate(0, 1.1)
  trip.set_rate(0, 1.2)
  expect trip.payment_rates() == [1.1, none, 1.3]
}

test "a new home currency treats a payment's rate as it does a receipt's" {
  var trip = trip_of(["Ann", "Ben"], [])
  for payment in [paid_in("USD", 1), paid_in("EUR", 1.1), paid_in("JPY", 0.01)] {
    trip.add_payment(payment)
  }

  trip.set_home("USD")
  expect trip.payment_rates() == [1, 1.1, 0.01]
  trip.set_home("EUR")
  expect trip.payment_rates() == [none, 1, none]
}

test "a file with a payment that couldn't have been entered is refused" {
  var trip = trip_of(["Ann", "Ben"], [])
  trip.add_payment(paid_in("EUR", 1.1))
  (good, bad) = each(
    (`"from": 1`, `"from": 0`),
    (`"from": 1`, `"from": 2`),
    (`"to": 0`, `"to": 2`),
    (`20.00`, `0`),
    (`"EUR"`, `"USD"`),
  )
  expect Trip.from_json(trip.to_json().replace(good, bad)) fails json.Error { .. }
}
