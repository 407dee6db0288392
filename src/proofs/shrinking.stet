// Why a list still squares everyone once a line has been paid, and why it's always short.
part of repayments

// `after` is the balances once `cents` of this line has been paid.
pub spec fn is_moved_by(line: LineToPay, cents: Int, before: [Int], after: [Int]) -> Bool {
  after.size == before.size and every person, balance in before {
    after[person]
      == balance
        + (if person == line.from { cents } else { 0 })
        - (if person == line.to { cents } else { 0 })
  }
}

pub proof fn shrunk_list_holds(
  lines: [LineToPay],
  balances: [Int],
  index: Int,
  cents: Int,
  shrunk: [LineToPay],
  moved: [Int],
) {
  require is_list_for(balances, lines) and is_shrunk(lines, index, cents, shrunk)
  require 0 <= cents <= lines[index].cents and is_moved_by(lines[index], cents, balances, moved)

  claim is_list_for(moved, shrunk)

  prove every person, balance in moved {
    balance + shrunk.sum(line => effect_on(person, line)) == 0
  }

  prove every line in shrunk { goes_up(line, balances) }
  prove every line in shrunk { moved[line.from] < 0 and moved[line.to] > 0 } by {
    within_totals(shrunk, balances, line.from)
    within_totals(shrunk, balances, line.to)
  }
}

// Nobody both pays and is paid, so each of someone's lines counts toward their total.
proof fn within_totals(lines: [LineToPay], balances: [Int], person: Int) {
  require 0 <= person < balances.size and every line in lines { goes_up(line, balances) }

  claim if balances[person] < 0 {
    lines.sum(line => effect_on(person, line)) >= 0 and every each in lines {
      each.from != person or lines.sum(line => effect_on(person, line)) > 0
    }
  }

  claim if balances[person] > 0 {
    lines.sum(line => effect_on(person, line)) <= 0 and every each in lines {
      each.to != person or lines.sum(line => effect_on(person, line)) < 0
    }
  }

  if not lines.is_empty() { within_totals(lines[..lines.size - 1], balances, person) }
}

// Paying the first line squares at least one person, and leaves a list for the others.
proof fn fewer_than_people(lines: [LineToPay], balances: [Int]) {
  require is_list_for(balances, lines)

  claim lines.is_empty() or lines.size < balances.count(balance => balance != 0)
  decreases lines.size

  if lines.first() is some(first) {
    rest = lines.without(0)
    paid = balances.with_item_at(first.from, balances[first.from] + first.cents)
    moved = paid.with_item_at(first.to, balances[first.to] - first.cents)
    shrunk_list_holds(lines, balances, 0, first.cents, rest, moved)
    fewer_than_people(rest, moved)
    prove moved[first.from] == 0 or moved[first.to] == 0
  }
}
