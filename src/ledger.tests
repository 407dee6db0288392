import ./model
import ./samples { dollars, hotel, trip_of, with_payments }

const friends = ["Ann", "Ben", "Cat"]

test "a balance is what someone paid, less their portions" {
  ledger = Ledger.new(trip_of(friends, ["Taxi | Ann | 30", "Tea | Ben | 8 | | USD | 1 | =3 | | 1"]))
  expect ledger.accounts[0] == Account { paid: 3000, used: 1300 }
  expect ledger.balances() == [1700, -200, -1500] and ledger.total() == 3800
}

test "three friends who each buy a round of 10.00 end up square" {
  ledger = Ledger.new(trip_of(friends, ["Tea | Ann | 10", "Tea | Ben | 10", "Tea | Cat | 10"]))
  expect ledger.balances() == [0, 0, 0]
}

test "a receipt that can't be split credits nobody, and charges nobody" {
  ledger = Ledger.new(trip_of(friends, ["Taxi | Ann | 30 | | USD | 1 | | =10 |"]))
  expect ledger.outcomes == [:left_out(:fixed_too_low(2000))] and ledger.left_out_count() == 1
  expect ledger.balances() == [0, 0, 0]
}

test "the line for leftover cents carries on past a row that isn't counted" {
  ledger = Ledger.new(trip_of(friends, ["Tea | Ann | 10", "Bus | Ann", "Tea | Ann | 10"]))
  expect ledger.accounts.map(account => account.used) == [667, 667, 666]
}

test "a trip with nobody on it has no balances" {
  expect Ledger.new(Trip.new("USD")).balances() == []
}

test "typed rows give the same balances as a plain model" (rows: List<model.Row>) {
  expect Ledger.new(model.typed_trip(rows)).balances() == model.balances(rows)
}

test "a payment raises its sender's balance and lowers its receiver's, even past what's owed" {
  ledger = Ledger.new(with_payments(hotel(), [dollars(2, 1, 100)]))
  expect ledger.balances() == [10000, -4000, 3000, -9000] and ledger.total() == 16000
  expect ledger.accounts[2] == Account { used: 7000, repaid: 10000 }
}

test "payments move the balances as in a plain model, and aren't spending" (
  rows: List<model.Row>,
  handovers: List<model.Handover>,
) {
  trip = model.typed_trip(rows)
  before = Ledger.new(trip)
  after = Ledger.new(with_payments(trip, handovers.map(handover => handover.payment())))
  expect after.balances() == model.balances_after(rows, handovers)
  expect after.outcomes == before.outcomes and after.total() == before.total()
  expect after.accounts.map(account => Account { ..account, repaid: 0 }) == before.accounts
}
