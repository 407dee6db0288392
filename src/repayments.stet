// The payments that square everyone.
import ./circles
import ./trip { Names }

// `from` and `to` are positions among the friends.
pub data Repayment { from: Size, to: Size, cents: Int }

spec fn effect_on(person: Int, payment: Repayment) -> Int {
  (if payment.from == person { payment.cents } else { 0 })
    - (if payment.to == person { payment.cents } else { 0 })
}

// In one circle after another, whoever owes most pays whoever is owed most. The circles only choose
// the order, so a mistake in them could lengthen the list but couldn't break these claims.
pub fn plan(balances: [Int]) -> List<Repayment> {
  proved require balances.sum() == 0

  claim terminates
  claim every person, balance in balances {
    balance + result.sum(payment => effect_on(person, payment)) == 0
  }

  claim result.is_empty() or result.size < balances.count(balance => balance != 0)

  // Nobody has to pass money along for someone else.
  claim every payment in result {
    payment.from < balances.size
      and payment.to < balances.size
      and payment.cents > 0
      and balances[payment.from] < 0
      and balances[payment.to] > 0
  }

  circle_of = circles.find(balances)
  people = List.filled_by(balances.size, person => person)
  var left = copy balances, payments = List<Repayment>()

  // Each payment squares at least one person, and the last squares two.
  while left.any(balance => balance != 0) {
    decreases left.count(balance => balance != 0)
    invariant left.size == balances.size and left.sum() == 0
    invariant every person, balance in balances {
      left[person] == balance + payments.sum(payment => effect_on(person, payment))
        and min(balance, 0) <= left[person] <= max(balance, 0)
    }

    invariant payments.is_empty()
      or payments.size + max(left.count(balance => balance != 0), 1)
        <= balances.count(balance => balance != 0)
    invariant left.count(balance => balance != 0) <= balances.count(balance => balance != 0)

    from = people
        .filter(person => left[person] < 0)
        .min_by(person => (circle_of[person], left[person]))
      else panic("the balances add up to zero")
    to = people
        .filter(person => left[person] > 0)
        .min_by(person => (circle_of[person], -left[person]))
      else panic("the balances add up to zero")
    cents = min(-left[from], left[to])
    left[from] += cents
    left[to] -= cents
    payments.push(Repayment { from, to, cents })
  }

  payments.sorted_by(payment => (payment.from, payment.to))
}

// A repayment as it's shown.
pub data Transfer { payer: Text, receiver: Text, cents: Int }

// What the friend with this name pays, less what they're paid.
spec fn net_paid_by(name: Str, transfer: Transfer) -> Int {
  (if transfer.payer == name { transfer.cents } else { 0 })
    - (if transfer.receiver == name { transfer.cents } else { 0 })
}

// If everyone does what the list says beside their name, they all end up square.
pub spec fn settles(transfers: [Transfer], names: [Text], balances: [Int]) -> Bool {
  names.size == balances.size
    and (every person, name in names {
      balances[person] + transfers.sum(transfer => net_paid_by(name, transfer)) == 0
    })
    and (transfers.is_empty() or transfers.size < balances.count(balance => balance != 0))
    and every transfer in transfers {
      transfer.cents > 0
        and (any person, name in names { name == transfer.payer and balances[person] < 0 })
        and any person, name in names { name == transfer.receiver and balances[person] > 0 }
    }
}

pub fn by_name(names: Names, balances: [Int]) -> List<Transfer> {
  proved require balances.sum() == 0 and balances.size == names.size

  claim settles(result, names, balances)

  plan(balances).map(payment => Transfer {
    payer: names[payment.from],
    receiver: names[payment.to],
    cents: payment.cents,
  })
}
