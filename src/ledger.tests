import ./money { Amount, Money }
import ./receipt { Cell }
import ./samples

fn trip_of(rows: [(Size, Amount, [Cell; 3])]) -> Trip {
  var trip = Trip.new("USD")
  for name in ["Ann", "Ben", "Cat"] { trip.add_friend(name) }
  for row, (payer, amount, cells) in rows {
    trip.add_receipt("Taxi")
    trip.replace_receipt(row, Receipt {
      ..trip.receipts[row].value,
      payer,
      amount,
      cells: copy cells[..],
    })
  }

  trip
}

const everyone: [Cell; 3] = [:shares(1), :shares(1), :shares(1)]

test "a balance is what someone paid, less their portions" {
  ledger = Ledger.new(trip_of([(0, 30, everyone), (1, 8, [:fixed(3), :blank, :shares(1)])]))
  expect ledger.accounts[0] == Account { paid: 3000, used: 1300 }
  expect ledger.balances() == [1700, -200, -1500] and ledger.total() == 3800
}

test "three friends who each buy a round of 10.00 end up square" {
  ledger = Ledger.new(trip_of([(0, 10, everyone), (1, 10, everyone), (2, 10, everyone)]))
  expect ledger.balances() == [0, 0, 0]
}

test "a receipt that can't be split credits nobody, and charges nobody" {
  ledger = Ledger.new(trip_of([(0, 30, [:blank, :fixed(10), :blank])]))
  expect ledger.outcomes == [:left_out(:fixed_too_low(2000))] and ledger.left_out_count() == 1
  expect ledger.balances() == [0, 0, 0]
}

test "the line for leftover cents carries on past a row that isn't counted" {
  ledger = Ledger.new(trip_of([(0, 10, everyone), (0, 0, everyone), (0, 10, everyone)]))
  expect ledger.accounts.map(account => account.used) == [667, 667, 666]
}

test "a trip with nobody on it has no balances" {
  expect Ledger.new(Trip.new("USD")).balances() == []
}

type Cents = Int where 0 <= it <= 5000
type Hundredths = Int where 1 <= it <= 300
type Person = Size where it < 4
type Choice = absent | one_share | two_shares | fixed(Cents)

// The amount is `shared` plus the fixed amounts, so that most rows can be split.
type Row { payer: Person, shared: Cents, tip: Cents, rate: Hundredths, choices: [Choice; 4] }

fn Row.amount(self) -> Int {
  @shared + @choices.sum(choice => if choice is :fixed(cents) { Int(cents) } else { 0 })
}

fn Row.typed(self) -> Text {
  cells = @choices.map(choice => match choice {
    :fixed(cents) => "={Money.units(cents)}"
    :absent => ""
    :one_share => "1"
    :two_shares => "2"
  })

  "Meal|{@payer}|{Money.units(@amount())}|{Money.units(@tip)}|EUR|{Money.units(@rate)}|{cells.join("|")}"
}

// Works the balances out from the spec's words, with a queue of people for the leftover cents.
fn modeled_balances(rows: [Row]) -> List<Int> {
  var balances = List.filled(4, 0), queue: List<Size> = [0, 1, 2, 3]
  for row in rows {
    shares =
      row.choices.count(it => it is :one_share) + 2 * row.choices.count(it => it is :two_shares)
    if row.amount() == 0 or (shares == 0 and row.shared > 0) { continue }

    // In 840ths of a cent, which any count of shares up to 8 divides.
    had = row.choices.map(choice => match choice {
      :fixed(cents) => 840 * cents
      :absent => 0
      :one_share => 840 * row.shared / shares
      :two_shares => 2 * 840 * row.shared / shares
    })

    total = ((row.amount() + row.tip) * row.rate + 50) / 100
    balances[row.payer] += total
    for person, part in had { balances[person] -= total * part / had.sum() }

    for person in copy queue {
      if balances.sum() > 0 and total * had[person] % had.sum() > 0 {
        balances[person] -= 1
        queue.retain(other => other != person)
        queue.push(person)
      }
    }
  }

  balances
}

test "typed rows give the same balances as a plain model" (rows: List<Row>) {
  lines = rows.map(row => row.typed())
  trip = samples.trip_of(["0", "1", "2", "3"], lines.map(line => line[..]))
  expect Ledger.new(trip).balances() == modeled_balances(rows)
}
