// Everything that's worked out from a trip: each receipt's portions, and each friend's balance.
part proofs/bystanders, proofs/turns

import ./payment { Payment, repaid_by }
import ./receipt {
  Problem, Receipt, Split, adds_up, had, parts, is_complete, is_proportional, marks_leftovers,
  rounding, spares_blanks,
}
import ./rota { Portion, Rota }
import ./trip { Trip, changes_only_payments, has_bystander, has_extra_blank, moved_past }

pub type Outcome = counted(payer: Size, split: Split) | left_out(Problem)

// In cents of the home currency. `used` is the sum of a friend's portions, and `repaid` is the
// payments that they sent less those that they received.
pub data Account { paid: Int = 0, used: Int = 0, repaid: Int = 0 }

// There's an outcome for each receipt, and an account for each friend.
pub type Ledger { pub readonly outcomes: List<Outcome>, pub readonly accounts: List<Account> }
  claim @accounts.sum(account => account.paid - account.used) == 0
  claim @accounts.sum(account => account.repaid) == 0

spec fn is_outcome_of(receipt: Receipt, outcome: Outcome) -> Bool {
  match outcome {
    :counted(payer, split) => payer == receipt.payer
      and is_complete(receipt)
      and adds_up(receipt, split)
      and spares_blanks(receipt, split)
      and is_proportional(receipt, split)
      and marks_leftovers(receipt, split)
    :left_out(_) => not is_complete(receipt)
  }
}

spec fn paid_by(person: Int, outcome: Outcome) -> Int {
  if outcome is :counted(payer, split) and payer == person { split.total } else { 0 }
}

spec fn used_by(person: Int, outcome: Outcome) -> Int {
  if outcome is :counted(_, split) and split.portions.get(person) is some(portion) {
    portion.cents
  } else {
    0
  }
}

spec fn takes_cent(person: Int, outcome: Outcome) -> Bool {
  outcome is :counted(_, split)
    and split.portions.get(person) is some(portion)
    and portion.has_leftover
}

// Whether `person` has waited longer than `other` for a leftover cent, after these rows. The latest
// row in which just one of them took a cent decides. If there's none, it's the one added first.
spec fn has_waited_longer(person: Int, other: Int, outcomes: [Outcome]) -> Bool {
  latest = outcomes.last() else return person < other
  if takes_cent(person, latest) != takes_cent(other, latest) { return takes_cent(other, latest) }
  has_waited_longer(person, other, outcomes[..outcomes.size - 1])
}

// Whoever takes a leftover cent has waited longer than everyone who pays less than their exact
// part.
spec fn is_in_turn(receipt: Receipt, outcome: Outcome, above: [Outcome]) -> Bool {
  :counted(_, split) = outcome else return true
  every person in 0..receipt.cells.size {
    every other in 0..receipt.cells.size {
      if takes_cent(person, outcome) and rounding(receipt, split, other) < 0 {
        has_waited_longer(person, other, above)
      }
    }
  }
}

// Each row is split as it should be, and its leftover cents go to those whose turn it is.
spec fn follows_rules(trip: Trip, outcomes: [Outcome]) -> Bool {
  outcomes.size == trip.receipts.size and every row, outcome in outcomes {
    is_outcome_of(trip.receipts[row].value, outcome)
      and is_in_turn(trip.receipts[row].value, outcome, outcomes[..row])
  }
}

pub spec fn is_ledger_of(trip: Trip, ledger: Ledger) -> Bool {
  opaque
  follows_rules(trip, ledger.outcomes)
    and ledger.accounts.size == trip.friends.size
    and every person, account in ledger.accounts {
      account.paid == ledger.outcomes.sum(outcome => paid_by(person, outcome))
        and account.used == ledger.outcomes.sum(outcome => used_by(person, outcome))
        and account.repaid == trip.payments.sum(payment => repaid_by(person, payment.value))
    }
}

// One rota runs down the rows, so a leftover cent in one decides who takes the next.
pub fn Ledger.new(trip: Trip) -> Ledger {
  claim is_ledger_of(trip, result)

  var turns = Rota.new(trip.friends.size)
  repaid = repaid_totals(trip)
  var outcomes = List<Outcome>(), accounts = repaid.map(cents => Account { repaid: cents })
  for row, receipt in trip.receipts {
    invariant outcomes.size == row and accounts.size == trip.friends.size

    // Each row credits its payer with just what it charges to everyone.
    invariant accounts.sum(account => account.paid - account.used) == 0

    // The accounts are those of the rows so far.
    invariant every person, account in accounts {
      account.paid == outcomes.sum(outcome => paid_by(person, outcome))
        and account.used == outcomes.sum(outcome => used_by(person, outcome))
    }

    // The rota's line is the one that the rows so far call for.
    invariant every person in 0..trip.friends.size {
      every other in 0..trip.friends.size {
        turns.is_ahead(person, other) == has_waited_longer(person, other, outcomes)
      }
    }

    invariant every done, outcome in outcomes {
      is_outcome_of(trip.receipts[done].value, outcome)
        and is_in_turn(trip.receipts[done].value, outcome, outcomes[..done])
    }

    split = receipt.value.split(edit turns) catch problem {
      outcomes.push(:left_out(problem))
      continue
    }

    post(edit accounts, receipt.payer, split)
    outcomes.push(:counted(receipt.payer, split))
  }

  Ledger { outcomes, accounts }
}

fn repaid_totals(trip: Trip) -> List<Int> {
  claim result.size == trip.friends.size and result.sum() == 0
  claim every person, cents in result {
    cents == trip.payments.sum(payment => repaid_by(person, payment.value))
  }

  var totals = List.filled(trip.friends.size, 0)
  for payment in trip.payments {
    cents = payment.value.worth() else continue
    totals[payment.from] += cents
    totals[payment.to] -= cents
  }

  totals
}

fn post(edit accounts: List<Account>, payer: Size, split: Split) {
  require payer < accounts.size and split.portions.size == accounts.size

  claim accounts.size == old accounts.size
  claim accounts.sum(account => account.paid - account.used)
    == (old accounts).sum(account => account.paid - account.used)
      + split.total
      - split.portions.sum(portion => portion.cents)
  claim every person, account in accounts {
    account.paid == (old accounts)[person].paid + (if person == payer { split.total } else { 0 })
      and account.used == (old accounts)[person].used + split.portions[person].cents
  }

  accounts[payer].paid += split.total
  for person, portion in split.portions { accounts[person].used += portion.cents }
}

pub spec fn balances_of(ledger: Ledger) -> [Int] {
  ledger.accounts.map(account => account.paid - account.used + account.repaid)
}

// A friend is ahead if their balance is above zero, and behind if it's below.
pub fn Ledger.balances(self) -> List<Int> {
  claim result.size == @accounts.size and result.sum() == 0
  claim result == balances_of(self)

  @accounts.map(account => account.paid - account.used + account.repaid)
}

pub fn Ledger.total(self) -> Int { @accounts.sum(account => account.paid) }

pub fn Ledger.left_out_count(self) -> Size { @outcomes.count(outcome => outcome is :left_out(_)) }

// However long the trip, rounding never costs me more than a cent over a friend who had the same.
pub proof fn alike_pay_alike(trip: Trip, ledger: Ledger, earlier: Size, later: Size) {
  require is_ledger_of(trip, ledger) and earlier < later < trip.friends.size
  require every receipt in trip.receipts { receipt.cells[earlier] == receipt.cells[later] }

  claim -1 <= ledger.accounts[earlier].used - ledger.accounts[later].used <= 1

  alike_alternate(trip, ledger.outcomes, ledger.outcomes.size, earlier, later)
}

// A friend who has no part in any receipt or payment owes nothing, and moves nobody else's cent.
pub proof fn bystander_changes_nothing(
  wider: Trip,
  wide_ledger: Ledger,
  gap: Int,
  trip: Trip,
  ledger: Ledger,
) {
  require is_ledger_of(wider, wide_ledger) and is_ledger_of(trip, ledger)
  require has_bystander(wider, gap, trip)

  claim wide_ledger.accounts.without(gap) == ledger.accounts
    and wide_ledger.accounts[gap] == Account {}

  same_spending(trip, ledger, wider, wide_ledger, gap)
}

pub proof fn names_change_nothing(renamed: Trip, after: Ledger, trip: Trip, before: Ledger) {
  require is_ledger_of(renamed, after) and is_ledger_of(trip, before)
  require renamed.friends.size == trip.friends.size and renamed.receipts == trip.receipts
  require renamed.payments == trip.payments

  claim after.accounts == before.accounts

  same_spending(trip, before, renamed, after, trip.friends.size)
}

// A payment isn't spending, and it moves the balances of just its sender and its receiver.
pub proof fn payment_moves_only_its_own(
  payment: Payment,
  trip: Trip,
  before: Ledger,
  paid_trip: Trip,
  after: Ledger,
) {
  require is_ledger_of(trip, before) and is_ledger_of(paid_trip, after)
  require changes_only_payments(trip, paid_trip)
  require paid_trip.payments == trip.payments + [Frozen.of(payment)]

  claim after.accounts.size == before.accounts.size and every person, account in before.accounts {
    after.accounts[person].paid == account.paid
      and after.accounts[person].used == account.used
      and after.accounts[person].repaid == account.repaid + repaid_by(person, payment)
  }

  same_spending(trip, before, paid_trip, after, trip.friends.size)
}
