// Why a friend with no part in any receipt makes no difference to the others. The rules allow just
// one way to split each row, and a blank cell has no say in it.
part of ledger

// `wider` has a blank put in at `gap`, or else it's the same and `gap` is past its last cell.
spec fn is_same_bill(wider: Receipt, gap: Int, receipt: Receipt) -> Bool {
  has_extra_blank(wider, gap, receipt) or (wider == receipt and gap == receipt.cells.size)
}

spec fn is_same_for(person: Int, outcome: Outcome, moved: Int, wide_outcome: Outcome) -> Bool {
  paid_by(person, outcome) == paid_by(moved, wide_outcome)
    and used_by(person, outcome) == used_by(moved, wide_outcome)
    and takes_cent(person, outcome) == takes_cent(moved, wide_outcome)
}

proof fn same_spending(trip: Trip, ledger: Ledger, wider: Trip, wide_ledger: Ledger, gap: Int) {
  require is_ledger_of(trip, ledger) and is_ledger_of(wider, wide_ledger)
  require 0 <= gap <= trip.friends.size and trip.receipts.size == wider.receipts.size
  require every person in 0..trip.friends.size { moved_past(gap, person) < wider.friends.size }
  require every row, receipt in trip.receipts {
    is_same_bill(wider.receipts[row].value, gap, receipt.value)
  }

  claim every person, account in ledger.accounts {
    wide_ledger.accounts[moved_past(gap, person)].paid == account.paid
      and wide_ledger.accounts[moved_past(gap, person)].used == account.used
  }

  same_rows(trip, ledger.outcomes, wider, wide_ledger.outcomes, gap, trip.receipts.size)
}

// After any number of rows, everyone has paid and used the same, and the line is in the same order.
proof fn same_rows(
  trip: Trip,
  outcomes: [Outcome],
  wider: Trip,
  wide_outcomes: [Outcome],
  gap: Int,
  rows: Int,
) {
  require follows_rules(trip, outcomes) and follows_rules(wider, wide_outcomes)
  require 0 <= gap <= trip.friends.size and 0 <= rows <= trip.receipts.size == wider.receipts.size
  require every row, receipt in trip.receipts {
    is_same_bill(wider.receipts[row].value, gap, receipt.value)
  }

  claim is_same_line(trip.friends.size, outcomes[..rows], gap, wide_outcomes[..rows])
  claim every person in 0..trip.friends.size {
    outcomes[..rows].sum(outcome => paid_by(person, outcome))
        == wide_outcomes[..rows].sum(outcome => paid_by(moved_past(gap, person), outcome))
      and outcomes[..rows].sum(outcome => used_by(person, outcome))
        == wide_outcomes[..rows].sum(outcome => used_by(moved_past(gap, person), outcome))
  }

  decreases rows

  if rows > 0 {
    row = rows - 1
    same_rows(trip, outcomes, wider, wide_outcomes, gap, row)
    same_row(
      trip.receipts[row].value,
      outcomes[row],
      outcomes[..row],
      wider.receipts[row].value,
      wide_outcomes[row],
      wide_outcomes[..row],
      gap,
    )
  }
}

// Of any two people, the same one is ahead in both lines, and the other isn't.
spec fn is_same_line(people: Int, above: [Outcome], gap: Int, wide_above: [Outcome]) -> Bool {
  every person in 0..people {
    every other in 0..people {
      has_waited_longer(person, other, above)
          == has_waited_longer(moved_past(gap, person), moved_past(gap, other), wide_above)
        and not (has_waited_longer(person, other, above)
          and has_waited_longer(other, person, above))
    }
  }
}

proof fn same_row(
  receipt: Receipt,
  outcome: Outcome,
  above: [Outcome],
  wider: Receipt,
  wide_outcome: Outcome,
  wide_above: [Outcome],
  gap: Int,
) {
  require is_outcome_of(receipt, outcome) and is_in_turn(receipt, outcome, above)
  require is_outcome_of(wider, wide_outcome) and is_in_turn(wider, wide_outcome, wide_above)
  require is_same_bill(wider, gap, receipt)
    and is_same_line(receipt.cells.size, above, gap, wide_above)
  require receipt.payer < receipt.cells.size

  claim every person in 0..receipt.cells.size {
    is_same_for(person, outcome, moved_past(gap, person), wide_outcome)
  }

  prove is_complete(receipt) == is_complete(wider)

  if outcome is :counted(_, split) and wide_outcome is :counted(_, wide_split) {
    prove split.total == wide_split.total
    others = if wider == receipt {
      wide_split.portions[..]
    } else {
      wide_split.portions.without(gap)
    }

    prove others.size == split.portions.size
    prove others.sum(portion => portion.cents) == split.total
    prove every person, portion in others {
      portion == wide_split.portions[moved_past(gap, person)]
    }

    prove parts(receipt) == parts(wider)

    // If one person paid more and another less, each would have had to be ahead of the other.
    prove every person, portion in others {
      (if portion.cents > split.portions[person].cents {
        portion.has_leftover and rounding(receipt, split, person) < 0
      })
        and (if portion.cents < split.portions[person].cents {
          split.portions[person].has_leftover
            and rounding(wider, wide_split, moved_past(gap, person)) < 0
        })
    } by {
      rounds_apart(receipt, split, person, wider, wide_split, moved_past(gap, person))
    }

    prove every person, portion in others {
      every other in 0..others.size {
        not (portion.cents > split.portions[person].cents
          and others[other].cents < split.portions[other].cents)
      }
    }

    if any person, portion in others { portion.cents > split.portions[person].cents } {
      same_sum(split.portions, others)
    } else {
      same_sum(others, split.portions)
    }

    prove every person, portion in others { portion.cents == split.portions[person].cents }
  }
}

// Of two roundings of the same exact part, the larger is above it and the smaller is below it.
proof fn rounds_apart(
  receipt: Receipt,
  split: Split,
  person: Int,
  wider: Receipt,
  wide_split: Split,
  moved: Int,
) {
  require is_proportional(receipt, split) and 0 <= person < receipt.cells.size
  require is_proportional(wider, wide_split) and 0 <= moved < wider.cells.size
  require split.total == wide_split.total and receipt.amount == wider.amount
  require parts(receipt) == parts(wider)
  require had(receipt, receipt.cells[person]) == had(wider, wider.cells[moved])

  claim if split.portions[person].cents > wide_split.portions[moved].cents {
    rounding(receipt, split, person) > 0 and rounding(wider, wide_split, moved) < 0
  }

  claim if split.portions[person].cents < wide_split.portions[moved].cents {
    rounding(receipt, split, person) < 0 and rounding(wider, wide_split, moved) > 0
  }
}

proof fn same_sum(smaller: [Portion], larger: [Portion]) {
  require smaller.size == larger.size
  require every person, portion in smaller { portion.cents <= larger[person].cents }

  claim smaller.sum(portion => portion.cents) <= larger.sum(portion => portion.cents)
  claim if smaller.sum(portion => portion.cents) == larger.sum(portion => portion.cents) {
    every person, portion in smaller { portion.cents == larger[person].cents }
  }

  if not smaller.is_empty() {
    same_sum(smaller[..smaller.size - 1], larger[..larger.size - 1])
  }
}
