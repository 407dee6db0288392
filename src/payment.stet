// Money that one friend has handed to another. It isn't spending, so nobody has a portion of it.
import json { Json }
import ./money { Amount, Currency, Rate }

// `from` and `to` are positions among the friends.
pub data Payment {
  from: Size,
  to: Size,
  amount: Amount,
  currency: Currency,
  rate: Rate?,  // None after the home currency has changed, until someone enters it.
} where from != to and amount > 0, "must be above zero, and between two friends"

pub Payment is Json

// In cents of the home currency, or none if the payment can't be counted.
pub fn Payment.worth(self) -> Size? {
  claim (result is not none) == (@rate is some(rate) and money.can_convert(@amount.units, rate))
  claim if result is some(cents) and @rate is some(rate) {
    money.is_converted(@amount.units, rate, cents)
  }

  money.convert(@amount.units, try @rate)
}

// What this friend sent in the payment, less what they received.
pub spec fn repaid_by(person: Int, payment: Payment) -> Int {
  cents = payment.worth() else return 0
  (if payment.from == person { cents } else { 0 }) - (if payment.to == person { cents } else { 0 })
}
