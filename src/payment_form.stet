// The questions that record or correct a payment. The trip isn't touched until the last is
// answered.
import ./answer { Answer, Wording, ask_for_currency, ask_for_friend, ask_for_rate }
import ./field
import ./money { Amount, Currency }
import ./payment { Payment }
import ./trip { Refusal, Trip }

// The question that's being asked, with the answers to those before it.
pub type Step =
  | sender
  | receiver(from: Size)
  | amount(from: Size, to: Size)
  | currency(from: Size, to: Size, amount: Amount)
  | rate(from: Size, to: Size, amount: Amount, currency: Currency)

// `correcting` is a position among the payments, or none for a new one.
pub data Form { correcting: Size? = none, step: Step = :sender }

pub type Progress = next(Step) | done(Payment)

fn Form.corrected(self, trip: Trip) -> Payment? { trip.payments[try @correcting].value }

// A payment that keeps its currency is offered its own rate even if that's missing, so that the
// rest can be corrected without one.
fn Form.offered_rate(self, trip: Trip, currency: Currency) -> Answer? {
  // A price for one currency is never taken for another's.
  claim result is none
    or (result is some(:rate(rate))
      and (currency == trip.home
        or (@correcting is some(index)
          and trip.payments[index].currency == currency
          and trip.payments[index].rate == rate)
        or any receipt in trip.receipts { receipt.currency == currency and receipt.rate == rate }))

  if @corrected(trip) is some(payment) and payment.currency == currency {
    return :rate(payment.rate)
  }

  :rate(try trip.latest_rate(currency))
}

pub fn Form.wording(self, trip: Trip) -> Wording {
  corrected = @corrected(trip)
  match @step {
    :sender => ask_for_friend("Who paid", corrected?.from)
    :receiver(_) => ask_for_friend("Who was paid", corrected?.to)
    :amount(_, _) => Wording {
      label: "Amount",
      hint: "In the currency that was paid, which comes next.",
      offer: corrected.map(payment => Answer.text(payment.amount.text())),
    }
    :currency(_, _, _) => ask_for_currency(corrected?.currency else trip.home)
    :rate(_, _, _, currency) => ask_for_rate(currency, trip.home, @offered_rate(trip, currency))
  }
}

// Takes the answer to this step's question, or fails with a Refusal.
pub fn Form.answer(self, trip: Trip, answer: Answer) -> Progress {
  match @step {
    :sender => :next(:receiver(answer.as_friend(trip)))
    :receiver(from) => {
      to = answer.as_friend(trip)
      if to == from {
        fail Refusal { message: "Nobody can pay themselves. Type another name." }
      }

      :next(:amount(from, to))
    }
    :amount(from, to) => :next(:currency(from, to, field.read_amount_paid(answer.as_text())))
    :currency(from, to, amount) => {
      currency = field.read_currency(answer.as_text())
      if currency != trip.home { return :next(:rate(from, to, amount, currency)) }
      :done(Payment { from, to, amount, currency, rate: 1 })
    }
    :rate(from, to, amount, currency) =>
      :done(Payment { from, to, amount, currency, rate: answer.as_rate() })
  }
}
