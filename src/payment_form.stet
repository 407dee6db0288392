// The questions that record or correct a payment. The trip isn't touched until the last is
// answered.
import ./field
import ./money { Amount, Currency, Rate }
import ./payment { Payment }
import ./prompt { Wording }
import ./trip { Refusal, Trip }

// The question that's being asked, with the answers to those before it.
pub type Step =
  | sender
  | receiver(from: Size)
  | amount(from: Size, to: Size)
  | currency(from: Size, to: Size, amount: Amount)
  | rate(from: Size, to: Size, amount: Amount, currency: Currency)

// `correcting` is a position among the payments, or none for a new one.
pub data Form { correcting: Size? = none, step: Step = :sender }

pub type Progress = next(Step) | done(Payment)

// The payment that's being corrected, if it's in this currency.
fn Form.recorded_in(self, trip: Trip, currency: Currency) -> Payment? {
  recorded = trip.payments[try @correcting].value
  if recorded.currency == currency { recorded } else { none }
}

fn Form.offered_rate(self, trip: Trip, currency: Currency) -> Rate? {
  // A price for one currency is never taken for another's.
  claim result is none
    or currency == trip.home
    or (@correcting is some(index)
      and trip.payments[index].currency == currency
      and trip.payments[index].rate == result)
    or any receipt in trip.receipts { receipt.currency == currency and receipt.rate == result }

  if @recorded_in(trip, currency) is some(recorded) { return recorded.rate }
  trip.latest_rate(currency)
}

pub fn Form.wording(self, trip: Trip) -> Wording {
  recorded = @correcting.map(index => trip.payments[index].value)
  name_hint = "The start of a name is enough."
  match @step {
    :sender => Wording {
      label: "Who paid",
      hint: name_hint,
      default: recorded.map(payment => trip.friends[payment.from]) else "",
      names_friend: true,
    }
    :receiver(_) => Wording {
      label: "Who was paid",
      hint: name_hint,
      default: recorded.map(payment => trip.friends[payment.to]) else "",
      names_friend: true,
    }
    :amount(_, _) => Wording {
      label: "Amount",
      hint: "In the currency that was paid, which comes next.",
      default: recorded.map(payment => payment.amount.text()) else "",
    }
    :currency(_, _, _) => Wording {
      label: "Currency",
      hint: "Three letters, like EUR.",
      default: recorded?.currency else trip.home,
    }
    :rate(_, _, _, currency) => Wording {
      label: "1 {currency} in {trip.home}",
      hint: "A rate like 1.085.",
      default: @offered_rate(trip, currency).map(rate => money.show_rate(rate)) else "",
    }
  }
}

// Takes the answer to this step's question, or fails with a Refusal.
pub fn Form.answer(self, trip: Trip, text: Str) -> Progress {
  corrected = @correcting.map(index => trip.payments[index].value)
  match @step {
    :sender => :next(:receiver(field.read_friend(trip, text, corrected?.from)))
    :receiver(from) => {
      to = field.read_friend(trip, text, corrected?.to)
      if to == from {
        fail Refusal { message: "Nobody can pay themselves. Type another name." }
      }

      :next(:amount(from, to))
    }
    :amount(from, to) => :next(:currency(from, to, field.read_amount_paid(text)))
    :currency(from, to, amount) => {
      currency = field.read_currency(text)
      if currency != trip.home { return :next(:rate(from, to, amount, currency)) }
      :done(Payment { from, to, amount, currency, rate: 1 })
    }
    :rate(from, to, amount, currency) => {
      // An empty answer keeps even a missing rate, so that the rest can be corrected without one.
      rate: Rate? = if text.is_empty() and @recorded_in(trip, currency) is some(recorded) {
        recorded.rate
      } else {
        field.read_rate(text)
      }

      :done(Payment { from, to, amount, currency, rate })
    }
  }
}
