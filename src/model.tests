// Generated trips of four friends, and a plain model of their balances.
import ./money { Money }
import ./payment { Payment }
import ./samples
import ./trip { Trip }

// These aren't in alphabetical order, so that a list that's sorted by mistake is noticed.
pub const names = ["Dev", "Ann", "Cat", "Ben"]

type Cents = Int where 0 <= it <= 5000
type Hundredths = Int where 1 <= it <= 300
type Person = Size where it < 4
type Tip = cents(Cents) | percent(Cents)  // A percentage is in hundredths.
type Choice = absent | one_share | two_shares | fixed(Cents)

// The amount is `shared` plus the fixed amounts, so that most rows can be split.
pub type Row { payer: Person, shared: Cents, tip: Tip, rate: Hundredths, choices: [Choice; 4] }

fn Row.amount(self) -> Int {
  @shared + @choices.sum(choice => if choice is :fixed(cents) { Int(cents) } else { 0 })
}

fn Row.typed(self) -> Text {
  cells = @choices.map(choice => match choice {
    :fixed(cents) => "={Money.units(cents)}"
    :absent => ""
    :one_share => "1"
    :two_shares => "2"
  })

  tip = match @tip {
    :cents(cents) => "{Money.units(cents)}"
    :percent(hundredths) => "{Money.units(hundredths)}%"
  }

  "Meal|{names[@payer]}|{Money.units(@amount())}|{tip}|EUR|{Money.units(@rate)}|{cells.join("|")}"
}

pub fn typed_trip(rows: [Row]) -> Trip {
  lines = rows.map(row => row.typed())
  samples.trip_of(names, lines.map(line => line[..]))
}

// Works the balances out from the spec's words, with a queue of people for the leftover cents.
pub fn balances(rows: [Row]) -> List<Int> {
  var net = List.filled(4, 0), queue: List<Size> = [0, 1, 2, 3]
  for row in rows {
    shares =
      row.choices.count(it => it is :one_share) + 2 * row.choices.count(it => it is :two_shares)
    if row.amount() == 0 or (shares == 0 and row.shared > 0) { continue }

    // In 840ths of a cent, which any count of shares up to 8 divides.
    had = row.choices.map(choice => match choice {
      :fixed(cents) => 840 * cents
      :absent => 0
      :one_share => 840 * row.shared / shares
      :two_shares => 2 * 840 * row.shared / shares
    })

    tip = match row.tip {
      :cents(cents) => Int(cents)
      :percent(hundredths) => (row.amount() * hundredths + 5000) / 10_000
    }

    total = ((row.amount() + tip) * row.rate + 50) / 100
    net[row.payer] += total
    for person, part in had { net[person] -= total * part / had.sum() }

    for person in copy queue {
      if net.sum() > 0 and total * had[person] % had.sum() > 0 {
        net[person] -= 1
        queue.retain(other => other != person)
        queue.push(person)
      }
    }
  }

  net
}

type Others = Size where 1 <= it <= 3
type Sum = Int where 1 <= it <= 5000

// A payment in euros, to the friend who's `ahead` places further on in `names`.
pub type Handover { from: Person, ahead: Others, cents: Sum, rate: Hundredths? }

fn Handover.to(self) -> Size { (@from + @ahead) % 4 }

pub fn Handover.payment(self) -> Payment {
  rate = if @rate is some(hundredths) { money.read_rate("{Money.units(hundredths)}") } else { none }
  Payment { from: @from, to: @to(), amount: Money.units(@cents), currency: "EUR", rate }
}

pub fn balances_after(rows: [Row], handovers: [Handover]) -> List<Int> {
  var net = balances(rows)
  for handover in handovers {
    rate = handover.rate else continue
    worth = (handover.cents * rate + 50) / 100
    net[handover.from] += worth
    net[handover.to()] -= worth
  }

  net
}
