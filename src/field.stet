// The grid's columns, and what it means to type something into each.
import unicode
import ./money { Amount, Currency, Tip, no_tip }
import ./receipt { Cell, Receipt, Shares, max_shares }
import ./spelling
import ./trip { Refusal, Trip, changes_only, spreads_rate }

pub type Field = title | payer | amount | tip | currency | rate | friend(Size)

const receipt_fields: List<Field> = [:title, :payer, :amount, :tip, :currency, :rate]

// From left to right, with the friends in this order.
pub fn all_fields(friends: [Size]) -> List<Field> {
  receipt_fields + friends.map(person => Field.friend(person))
}

// Returns what you'd type to enter this cell as it is.
pub fn Field.text_in(self, trip: Trip, row: Size) -> Text {
  receipt = trip.receipts[row]
  match self {
    :title => receipt.title
    :payer => trip.friends[receipt.payer]
    :amount => if receipt.amount == 0 { "" } else { receipt.amount.text() }
    :tip => if receipt.tip == no_tip { "" } else { money.show_tip(receipt.tip) }
    :currency => receipt.currency
    :rate => if receipt.rate is some(rate) { money.show_rate(rate) } else { "" }
    :friend(person) => match receipt.cells[person] {
      :blank => ""
      :shares(count) => "{count}"
      :fixed(amount) => "={amount.text()}"
    }
  }
}

// Nothing differs but this cell, and the row's rate if the cell is its currency.
spec fn changes_only_cell(field: Field, before: Receipt, after: Receipt) -> Bool {
  match field {
    :title => after == Receipt { ..before, title: after.title }
    :payer => after == Receipt { ..before, payer: after.payer }
    :amount => after == Receipt { ..before, amount: after.amount }
    :tip => after == Receipt { ..before, tip: after.tip }
    :currency => after == Receipt { ..before, currency: after.currency, rate: after.rate }
    :rate => after == Receipt { ..before, rate: after.rate }
    :friend(person) => after == Receipt { ..before, cells: after.cells }
      and after.cells.size == before.cells.size
      and every other, cell in before.cells { other == person or after.cells[other] == cell }
  }
}

// An edit stays in its cell, except that a rate also goes to the rows that were missing it.
pub spec fn is_edit_of(field: Field, row: Int, before: Trip, after: Trip) -> Bool {
  0 <= row < before.receipts.size == after.receipts.size
    and changes_only_cell(field, before.receipts[row].value, after.receipts[row].value)
    and if field is :rate {
      spreads_rate(row, after.receipts[row].rate, before, after)
    } else {
      changes_only(row, before, after)
    }
}

// Puts what was typed into this cell, or fails with a Refusal and changes nothing.
pub fn Field.enter(self, edit trip: Trip, row: Size, typed: Str) {
  claim if fails { trip == old trip } else { is_edit_of(self, row, old trip, trip) }

  text = unicode.trim(typed)
  var receipt = trip.receipts[row].value
  match self {
    :title => receipt.title = text
    :payer => receipt.payer = spelling.pick_friend(trip.friends, text)
    :amount => receipt.amount = if text.is_empty() { 0 } else { read_bill(text, receipt.tip) }
    :tip => receipt.tip = if text.is_empty() { no_tip } else { read_tip(text, receipt.amount) }
    :currency => return trip.set_currency(row, read_currency(text))
    :rate => return trip.set_rate(row, read_rate(text))
    :friend(person) => receipt.cells[person] = read_cell(text)
  }

  trip.replace_receipt(row, receipt)
}

fn read_amount(text: Str) -> Amount {
  money.read_amount(text) else fail Refusal {
    message: "Type an amount like 1250.50: no commas, at most 2 places, 0 to {money.max_amount}.",
  }
}

pub fn read_amount_paid(text: Str) -> Amount {
  amount = read_amount(text)
  if amount == 0 { fail Refusal { message: "A payment has to be more than 0." } }
  amount
}

fn read_bill(text: Str, tip: Tip) -> Amount {
  bill = read_amount(text)
  if tip.fits(bill) { return bill }
  fail Refusal {
    message: "A tip of {money.show_tip(tip)} would be over {money.max_amount}. Change the tip first.",
  }
}

fn read_tip(text: Str, bill: Amount) -> Tip {
  if money.read_tip(text) is some(tip) and tip.fits(bill) { return tip }
  fail Refusal { message: "Type a tip like 4.50 or 10%, that comes to at most {money.max_amount}." }
}

pub fn read_currency(text: Str) -> Currency {
  money.read_currency(text) else fail Refusal { message: "Type three letters, like EUR." }
}

pub fn read_rate(text: Str) -> money.Rate {
  money.read_rate(text) else fail Refusal {
    message: "Type a rate like 1.085: above 0, up to 100 million, with up to 10 places.",
  }
}

// "1.5" is refused and not guessed at, since it could mean shares or money.
fn read_cell(text: Str) -> Cell {
  if text.is_empty() or text == "0" { return :blank }
  if text.strip_prefix("=") is some(amount) { return :fixed(read_amount(amount.trim())) }
  if text.to_int() is some(number) and Shares.of(number) is some(count) { return :shares(count) }
  fail Refusal {
    message: "Shares are whole numbers up to {max_shares}. Start a fixed amount with =, as in =12.50.",
  }
}
