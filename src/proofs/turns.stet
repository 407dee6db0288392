// Why taking turns keeps two friends who share alike within a cent of each other.
part of ledger

// The one who was added earlier has either paid the same and is next, or has paid a cent more and
// isn't.
proof fn alike_alternate(trip: Trip, outcomes: [Outcome], rows: Int, earlier: Int, later: Int) {
  require follows_rules(trip, outcomes) and 0 <= rows <= outcomes.size
  require 0 <= earlier < later < trip.friends.size
  require every receipt in trip.receipts { receipt.cells[earlier] == receipt.cells[later] }

  claim has_waited_longer(later, earlier, outcomes[..rows])
    != has_waited_longer(earlier, later, outcomes[..rows])
  claim outcomes[..rows].sum(outcome => used_by(earlier, outcome))
      - outcomes[..rows].sum(outcome => used_by(later, outcome))
    == if has_waited_longer(earlier, later, outcomes[..rows]) { 0 } else { 1 }
  decreases rows

  if rows > 0 {
    row = rows - 1
    alike_alternate(trip, outcomes, row, earlier, later)
    alike_in_row(trip.receipts[row].value, outcomes[row], outcomes[..row], earlier, later)
  }
}

proof fn alike_in_row(receipt: Receipt, outcome: Outcome, above: [Outcome], one: Int, other: Int) {
  require is_outcome_of(receipt, outcome) and is_in_turn(receipt, outcome, above)
  require 0 <= one < receipt.cells.size and 0 <= other < receipt.cells.size
  require receipt.cells[one] == receipt.cells[other]

  claim used_by(one, outcome) - (if takes_cent(one, outcome) { 1 } else { 0 })
    == used_by(other, outcome) - (if takes_cent(other, outcome) { 1 } else { 0 })
  claim if takes_cent(one, outcome) and not takes_cent(other, outcome) {
    has_waited_longer(one, other, above)
  }

  claim if takes_cent(other, outcome) and not takes_cent(one, outcome) {
    has_waited_longer(other, one, above)
  }
}
