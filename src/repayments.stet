// The lines still to pay, which would square everyone, and how that list shrinks as payments are
// made. A line is what's owed, and a Payment is what has been handed over.
part proofs/shrinking

import json { Json }
import ./circles
import ./payment { Payment }
import ./spelling { sort_key }
import ./trip { Names }

// `from` and `to` are positions among the friends.
pub data LineToPay { from: Size, to: Size, cents: Int }

pub LineToPay is Json

pub fn LineToPay.involves(self, person: Int) -> Bool { @from == person or @to == person }

spec fn effect_on(person: Int, line: LineToPay) -> Int {
  (if line.from == person { line.cents } else { 0 })
    - (if line.to == person { line.cents } else { 0 })
}

// Someone who's behind pays someone who's ahead.
spec fn goes_up(line: LineToPay, balances: [Int]) -> Bool {
  line.from < balances.size
    and line.to < balances.size
    and line.cents > 0
    and balances[line.from] < 0
    and balances[line.to] > 0
}

spec fn squares(lines: [LineToPay], balances: [Int]) -> Bool {
  (every person, balance in balances { balance + lines.sum(line => effect_on(person, line)) == 0 })
    and every line in lines { goes_up(line, balances) }
}

spec fn is_last_line_of(person: Int, index: Int, lines: [LineToPay]) -> Bool {
  every later, line in lines { later <= index or not line.involves(person) }
}

// Each line is the last for one of its two people. That makes the lines fewer than the people in
// them, and unlike that count, it stays true whichever lines are paid off.
spec fn has_no_loop(lines: [LineToPay]) -> Bool {
  every index, line in lines {
    is_last_line_of(line.from, index, lines) or is_last_line_of(line.to, index, lines)
  }
}

pub spec fn is_list_for(balances: [Int], lines: [LineToPay]) -> Bool {
  squares(lines, balances) and has_no_loop(lines)
}

// In one circle after another, whoever owes most pays whoever is owed most. The circles only choose
// the order, so a mistake in them could lengthen the list but couldn't break these claims.
pub fn plan(balances: [Int]) -> List<LineToPay> {
  proved require balances.sum() == 0

  claim terminates
  claim has_no_loop(result)
  claim every person, balance in balances {
    balance + result.sum(line => effect_on(person, line)) == 0
  }

  claim result.is_empty() or result.size < balances.count(balance => balance != 0)

  // Nobody has to pass money along for someone else.
  claim every line in result {
    line.from < balances.size
      and line.to < balances.size
      and line.cents > 0
      and balances[line.from] < 0
      and balances[line.to] > 0
  }

  circle_of = circles.find(balances)
  people = List.filled_by(balances.size, person => person)
  var left = copy balances, lines = List<LineToPay>()

  // Each line squares at least one person, and the last squares two.
  while left.any(balance => balance != 0) {
    decreases left.count(balance => balance != 0)
    invariant left.size == balances.size and left.sum() == 0
    invariant every person, balance in balances {
      left[person] == balance + lines.sum(line => effect_on(person, line))
        and min(balance, 0) <= left[person] <= max(balance, 0)
    }

    invariant lines.is_empty()
      or lines.size + max(left.count(balance => balance != 0), 1)
        <= balances.count(balance => balance != 0)
    invariant left.count(balance => balance != 0) <= balances.count(balance => balance != 0)
    invariant every line in lines { goes_up(line, balances) }
    invariant every index, line in lines {
      (left[line.from] == 0 and is_last_line_of(line.from, index, lines))
        or (left[line.to] == 0 and is_last_line_of(line.to, index, lines))
    }

    from = people
        .filter(person => left[person] < 0)
        .min_by(person => (circle_of[person], left[person]))
      else panic("the balances add up to zero")
    to = people
        .filter(person => left[person] > 0)
        .min_by(person => (circle_of[person], -left[person]))
      else panic("the balances add up to zero")
    cents = min(-left[from], left[to])
    left[from] += cents
    left[to] -= cents
    lines.push(LineToPay { from, to, cents })
  }

  lines
}

// A list that was kept may be out of date, or come from a file that was edited by hand.
fn still_holds(lines: [LineToPay], balances: [Int]) -> Bool {
  claim result == is_list_for(balances, lines)

  for index, line in lines {
    if line.from >= balances.size or line.to >= balances.size or line.cents <= 0 { return false }
    if balances[line.from] >= 0 or balances[line.to] <= 0 { return false }
    if is_named_after(line.from, index, lines) and is_named_after(line.to, index, lines) {
      return false
    }
  }

  for person, balance in balances {
    if balance + lines.sum(line => line.net_paid_by(person)) != 0 { return false }
  }

  true
}

fn is_named_after(person: Size, index: Size, lines: [LineToPay]) -> Bool {
  require index < lines.size

  claim result == not is_last_line_of(person, index, lines)

  lines[index + 1..].any(line => line.involves(person))
}

fn LineToPay.net_paid_by(self, person: Int) -> i128 {
  claim result == effect_on(person, self)

  (if @from == person { i128(@cents) } else { 0 }) - (if @to == person { i128(@cents) } else { 0 })
}

// The list that was kept stands for as long as it squares everyone, even if a shorter one would.
pub fn keep_or_plan(kept: [LineToPay], balances: [Int]) -> List<LineToPay> {
  proved require balances.sum() == 0

  claim is_list_for(balances, result)
  claim if is_list_for(balances, kept) { result == kept }

  if still_holds(kept, balances) { copy kept } else { plan(balances) }
}

pub spec fn is_paid_on(line: LineToPay, payment: Payment) -> Bool {
  line.from == payment.from
    and line.to == payment.to
    and payment.worth() is some(cents)
    and cents <= line.cents
}

// The line at `index` is less by `cents`, or gone if that's all of it. The others are as they were.
pub spec fn is_shrunk(before: [LineToPay], index: Int, cents: Int, after: [LineToPay]) -> Bool {
  0 <= index < before.size
    and if cents == before[index].cents {
      after == before.without(index)
    } else {
      after.size == before.size
        and after[index].from == before[index].from
        and after[index].to == before[index].to
        and after[index].cents == before[index].cents - cents
        and every other, line in before { other == index or after[other] == line }
    }
}

// Takes the payment off its line. If no line has room for it, they're left as they were.
pub fn after_payment(take lines: List<LineToPay>, payment: Payment) -> List<LineToPay> {
  claim every index, line in old lines {
    if has_no_loop(old lines) and is_paid_on(line, payment) {
      is_shrunk(old lines, index, payment.worth() else 0, result)
    }
  }

  cents = payment.worth() else return lines
  index =
    lines.find_where(line => line.from == payment.from and line.to == payment.to) else return lines

  if cents == lines[index].cents {
    lines.remove(index)
  } else if cents < lines[index].cents {
    lines[index].cents -= cents
  }

  lines
}

// By payer, and then by receiver.
pub fn in_name_order(lines: [LineToPay], names: [Text]) -> List<LineToPay> {
  require every line in lines { line.from < names.size and line.to < names.size }

  claim is_permutation(result, lines)
  claim every later, line in result {
    every earlier in 0..later {
      (sort_key(names[result[earlier].from]), sort_key(names[result[earlier].to]))
        <= (sort_key(names[line.from]), sort_key(names[line.to]))
    }
  }

  keys = names.map(name => sort_key(name))
  lines.sorted_by(line => (keys[line.from], keys[line.to]))
}

// A line as it's shown, with names in place of positions.
pub data NamedLine { payer: Text, receiver: Text, cents: Int }

// What the friend with this name pays, less what they're paid.
spec fn effect_on_name(name: Str, line: NamedLine) -> Int {
  (if line.payer == name { line.cents } else { 0 })
    - (if line.receiver == name { line.cents } else { 0 })
}

// If everyone does what the list says beside their name, they all end up square.
pub spec fn settles(lines: [NamedLine], names: [Text], balances: [Int]) -> Bool {
  names.size == balances.size
    and (every person, name in names {
      balances[person] + lines.sum(line => effect_on_name(name, line)) == 0
    })
    and (lines.is_empty() or lines.size < balances.count(balance => balance != 0))
    and every line in lines {
      line.cents > 0
        and (any person, name in names { name == line.payer and balances[person] < 0 })
        and any person, name in names { name == line.receiver and balances[person] > 0 }
    }
}

pub spec fn is_in_name_order(lines: [NamedLine]) -> Bool {
  every later, line in lines {
    every earlier in 0..later {
      (sort_key(lines[earlier].payer), sort_key(lines[earlier].receiver))
        <= (sort_key(line.payer), sort_key(line.receiver))
    }
  }
}

pub fn by_name(lines: [LineToPay], names: Names, balances: [Int]) -> List<NamedLine> {
  proved require is_list_for(balances, lines) and balances.size == names.size

  claim settles(result, names, balances)
  claim is_in_name_order(result)

  proof fewer_than_people(lines, balances)
  sorted = in_name_order(lines, names)
  prove squares(sorted, balances)

  // No two friends have the same name, so a name picks out just its own friend's lines.
  prove every person, name in names {
    every other, other_name in names { (name == other_name) == (person == other) }
  }

  sorted.map(line => NamedLine {
    payer: names[line.from],
    receiver: names[line.to],
    cents: line.cents,
  })
}
