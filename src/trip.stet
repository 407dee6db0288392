// Everything that's been entered: the friends, their receipts, what they've paid each other back,
// and the currency that they settle in.
import json { Json }
import unicode
import ./alphabet
import ./money { Currency, Rate, no_tip }
import ./payment { Payment }
import ./receipt { Cell, Receipt }
import ./repayments { LineToPay }
import ./spelling { file_key, sort_key, visible_key }

pub type Names = List<Text> where are_distinct_names(it), "can't have a blank or repeated name"

fn are_distinct_names(names: [Text]) -> Bool {
  keys = Set.of(names.map(name => file_key(name)))
  keys.size == names.size and not keys.has("")
}

// Receipts and payments are frozen so that the versions kept for undo share the unchanged ones.
pub type Trip {
  pub readonly home: Currency,
  pub readonly friends: Names,  // In the order that they were added, which isn't how they're shown.
  pub readonly receipts: List<Frozen<Receipt>>,
  pub readonly payments: List<Frozen<Payment>> = [],  // Oldest first.
  // What was still to pay when the latest payment was recorded. Other changes may have outdated it.
  pub readonly kept_list: List<LineToPay> = [],
}
  claim every receipt in @receipts {
    receipt.cells.size == @friends.size and receipt.payer < @friends.size
  }
  claim every receipt in @receipts { receipt.currency != @home or receipt.rate == 1 }
  claim every payment in @payments { payment.from < @friends.size and payment.to < @friends.size }
  claim every payment in @payments { payment.currency != @home or payment.rate == 1 }

Trip is Json { is_saved = true }

// A change that wasn't made, and what to tell the user.
pub data Refusal { message: Text }

pub fn Trip.new(home: Currency) -> Trip { Trip { home, friends: [], receipts: [] } }

pub fn Trip.to_json(self) -> Text { json.pretty(json.encode(self)) + "\n" }

// Reading tests the ranges and the claims above, since the file may have been edited by hand.
pub fn Trip.from_json(bytes: [u8]) -> Trip { json.decode_saved<Trip>(bytes) }

pub spec fn is_free_name(trip: Trip, name: Str, owner: Size?) -> Bool {
  not visible_key(name).is_empty() and every person, friend in trip.friends {
    some(person) == owner or visible_key(friend) != visible_key(name)
  }
}

// `owner` is the friend who may already have this name.
fn Trip.free_name(self, typed: Str, owner: Size?) -> Text {
  claim succeeds == is_free_name(self, unicode.trim(typed), owner)
  claim if succeeds { result == unicode.trim(typed) }

  name = unicode.trim(typed)
  key = visible_key(name)
  if key.is_empty() { fail Refusal { message: "A friend needs a name." } }
  for person, friend in @friends {
    if some(person) != owner and visible_key(friend) == key {
      fail Refusal { message: "{friend} is already on the trip." }
    }
  }

  name
}

// A friend's position once a new one has been put in at `gap`.
pub spec fn moved_past(gap: Int, person: Int) -> Int {
  if person < gap { person } else { person + 1 }
}

// `wider` is the same receipt with a blank cell put in at `gap`. The same friend paid it.
pub spec fn has_extra_blank(wider: Receipt, gap: Int, receipt: Receipt) -> Bool {
  wider.cells.get(gap) is some(:blank)
    and wider.cells.without(gap) == receipt.cells
    and wider.payer == moved_past(gap, receipt.payer)
    and wider == Receipt { ..receipt, payer: wider.payer, cells: wider.cells }
}

// `wider` is the same payment between the same two friends, once a new one has been put in at
// `gap`.
pub spec fn is_moved_past(gap: Int, payment: Payment, wider: Payment) -> Bool {
  wider.from == moved_past(gap, payment.from)
    and wider.to == moved_past(gap, payment.to)
    and (wider.amount, wider.currency, wider.rate)
      == (payment.amount, payment.currency, payment.rate)
}

// `wider` is the same trip with one more friend, at `gap`, who has no part in any receipt or
// payment.
pub spec fn has_bystander(wider: Trip, gap: Int, trip: Trip) -> Bool {
  0 <= gap < wider.friends.size
    and wider.friends.without(gap) == trip.friends
    and wider.home == trip.home
    and wider.receipts.size == trip.receipts.size
    and (every row, receipt in trip.receipts {
      has_extra_blank(wider.receipts[row].value, gap, receipt.value)
    })
    and wider.payments.size == trip.payments.size
    and every index, payment in trip.payments {
      is_moved_past(gap, payment.value, wider.payments[index].value)
    }
}

// The new friend's cells are blank in the receipts so far.
pub fn Trip.add_friend(edit self, name: Str) {
  claim succeeds == is_free_name(old self, unicode.trim(name), none)
  claim if fails { self == old self }
  claim if succeeds {
    has_bystander(self, old @friends.size, old self)
      and @friends[old @friends.size] == unicode.trim(name)
  }

  // allow(slow-guard): the names are few, and seldom change.
  @friends.push(@free_name(name, none))
  @receipts = @receipts.map(receipt => Frozen.of(Receipt {
    ..receipt.value,
    cells: receipt.cells + [Cell.blank],
  }))
}

pub fn Trip.rename_friend(edit self, person: Size, name: Str) {
  require person < @friends.size

  claim succeeds == is_free_name(old self, unicode.trim(name), person)
  claim if fails { self == old self }
  claim @home == old @home and @receipts == old @receipts and @payments == old @payments
  claim @kept_list == old @kept_list
  claim if succeeds {
    @friends[person] == unicode.trim(name)
      and @friends.without(person) == (old @friends).without(person)
  }

  // allow(slow-guard): the names are few, and seldom change.
  @friends[person] = @free_name(name, person)
}

pub spec fn has_no_part(trip: Trip, person: Int) -> Bool {
  (every receipt in trip.receipts {
    receipt.payer != person and receipt.cells.get(person) is some(:blank)
  }) and every payment in trip.payments { payment.from != person and payment.to != person }
}

// This refuses anyone with a part in a receipt or a payment, since the others' balances would move.
pub fn Trip.remove_friend(edit self, person: Size) {
  require person < @friends.size

  claim succeeds == has_no_part(old self, person)
  claim if fails { self == old self }
  claim if succeeds { has_bystander(old self, person, self) }

  name = @friends[person]
  for payment in @payments {
    if payment.from == person or payment.to == person {
      verb = if payment.from == person { "sent" } else { "received" }
      fail Refusal { message: "{name} {verb} a payment. Remove it on the repayments page first." }
    }
  }

  for row, receipt in @receipts {
    if receipt.payer == person {
      fail Refusal { message: "{name} paid for row {row + 1}. Change its payer first." }
    }

    if receipt.cells[person] is not :blank {
      fail Refusal { message: "{name} joined row {row + 1}. Blank their cells first." }
    }
  }

  @friends.remove(person)
  @receipts = @receipts.map(receipt => Frozen.of(without_person(receipt.value, person)))
  @payments = @payments.map(payment => Frozen.of(Payment {
    ..payment.value,
    from: closed_up(person, payment.from),
    to: closed_up(person, payment.to),
  }))

  // They're square, so a list that has them is out of date.
  if @kept_list.any(line => line.involves(person)) { @kept_list.clear() }
  for edit line in @kept_list {
    (line.from, line.to) = (closed_up(person, line.from), closed_up(person, line.to))
  }
}

// A friend's position once the one at `gap` has been removed.
fn closed_up(gap: Size, person: Size) -> Size {
  if person > gap { person - 1 } else { person }
}

fn without_person(take receipt: Receipt, person: Size) -> Receipt {
  receipt.cells.remove(person)
  receipt.payer = closed_up(person, receipt.payer)
  receipt
}

pub spec fn has_same_friends_and_home(before: Trip, after: Trip) -> Bool {
  after.friends == before.friends and after.home == before.home
}

pub spec fn changes_only_receipts(before: Trip, after: Trip) -> Bool {
  has_same_friends_and_home(before, after)
    and after.payments == before.payments
    and after.kept_list == before.kept_list
}

pub spec fn changes_only_payments(before: Trip, after: Trip) -> Bool {
  has_same_friends_and_home(before, after) and after.receipts == before.receipts
}

// Nothing differs but this row.
pub spec fn changes_only(row: Int, before: Trip, after: Trip) -> Bool {
  changes_only_receipts(before, after)
    and after.receipts.size == before.receipts.size
    and every other, receipt in before.receipts { other == row or after.receipts[other] == receipt }
}

// This row gets the rate, as do the rows and payments in its currency that had none. Nothing else
// differs.
pub spec fn spreads_rate(row: Int, rate: Rate?, before: Trip, after: Trip) -> Bool {
  has_same_friends_and_home(before, after)
    and 0 <= row < before.receipts.size == after.receipts.size
    and after.payments.size == before.payments.size
    and (every index, payment in before.payments {
      is_missing = payment.rate is none and payment.currency == before.receipts[row].currency
      after.payments[index].value
        == if is_missing { Payment { ..payment.value, rate } } else { payment.value }
    })
    and every other, receipt in before.receipts {
      is_missing = receipt.rate is none and receipt.currency == before.receipts[row].currency
      after.receipts[other].value
        == if other == row or is_missing {
          Receipt { ..receipt.value, rate }
        } else {
          receipt.value
        }
    }
}

// Adds a row that everyone shares equally, with the payer, currency and rate of the one above.
// The first row's payer is the first name in the alphabet.
pub fn Trip.add_receipt(edit self, title: Str) {
  require not @friends.is_empty()

  claim changes_only_receipts(old self, self) and @receipts.size == old @receipts.size + 1
  claim @receipts[..old @receipts.size] == old @receipts
  claim @receipts.last() is some(added)
    and added.title == title
    and added.amount == 0
    and added.tip == :money(0)
    and added.cells.all(cell => cell is :shares(1))
    and if (old @receipts).last() is some(above) {
      added.payer == above.payer and added.currency == above.currency and added.rate == above.rate
    } else {
      added.currency == @home
        and every name in @friends { sort_key(@friends[added.payer]) <= sort_key(name) }
    }

  cells = List.filled(@friends.size, Cell.shares(1))
  receipt = if @receipts.last() is some(above) {
    Receipt { ..above.value, title, amount: 0, tip: no_tip, cells }
  } else {
    payer = alphabet.order_of(@friends)[0]
    Receipt { title, payer, amount: 0, currency: @home, rate: 1, cells }
  }

  @receipts.push(Frozen.of(receipt))
}

pub fn Trip.replace_receipt(edit self, row: Size, take receipt: Receipt) {
  require row < @receipts.size
  require receipt.cells.size == @friends.size and receipt.payer < @friends.size
  require receipt.currency != @home or receipt.rate == 1

  claim changes_only(row, old self, self) and @receipts[row].value == receipt

  @receipts[row] = Frozen.of(receipt)
}

pub fn Trip.remove_receipt(edit self, row: Size) {
  require row < @receipts.size

  claim changes_only_receipts(old self, self) and @receipts == (old @receipts).without(row)

  @receipts.remove(row)
}

// The old rate is dropped. The new one is that of the last receipt in this currency, if any.
pub fn Trip.set_currency(edit self, row: Size, currency: Currency) {
  require row < @receipts.size

  claim changes_only(row, old self, self)
  claim @receipts[row].value
    == Receipt { ..(old @receipts)[row].value, currency, rate: @receipts[row].rate }

  // Confirming a row's currency doesn't cost it its rate.
  claim if currency == (old @receipts)[row].currency { self == old self }

  // A price for one currency is never taken for another's.
  claim currency == @home or @receipts[row].rate is none or any receipt in old @receipts {
    receipt.currency == currency and receipt.rate == @receipts[row].rate
  }

  if @receipts[row].currency == currency { return }
  rate = @latest_rate(currency)
  @replace_receipt(row, Receipt { ..@receipts[row].value, currency, rate })
}

pub fn Trip.latest_rate(self, currency: Currency) -> Rate? {
  if currency == @home { return 1 }
  (try @receipts.last_where(receipt => receipt.currency == currency)).rate
}

// Other receipts and payments in the same currency get this rate too, if they have none yet.
pub fn Trip.set_rate(edit self, row: Size, rate: Rate) {
  require row < @receipts.size

  claim fails == ((old @receipts)[row].currency == old @home and rate != 1)
  claim if fails { self == old self } else { spreads_rate(row, rate, old self, self) }

  currency = @receipts[row].currency
  if currency == @home and rate != 1 {
    fail Refusal { message: "{@home} is the home currency. Change the row's currency first." }
  }

  for other in 0..@receipts.size {
    receipt = @receipts[other].value
    if other == row or (receipt.currency == currency and receipt.rate is none) {
      @replace_receipt(other, Receipt { ..receipt, rate })
    }
  }

  @payments = @payments.map(payment => {
    is_missing = payment.currency == currency and payment.rate is none
    if is_missing { Frozen.of(Payment { ..payment.value, rate }) } else { payment }
  })
}

// The rates were prices in the old home currency, so they have to be entered again.
pub fn Trip.set_home(edit self, home: Currency) {
  claim @home == home and @friends == old @friends and @receipts.size == old @receipts.size
  claim every row, receipt in @receipts {
    receipt.value == Receipt { ..(old @receipts)[row].value, rate: receipt.rate }
  }

  claim @payments.size == old @payments.size and every index, payment in @payments {
    payment.value == Payment { ..(old @payments)[index].value, rate: payment.rate }
  }

  claim if home == old @home {
    self == old self
  } else {
    (every receipt in @receipts { receipt.currency == home or receipt.rate is none })
      and every payment in @payments { payment.currency == home or payment.rate is none }
  }

  if home == @home { return }
  @home = home
  @receipts = @receipts.map(receipt => {
    rate: Rate? = if receipt.currency == home { 1 } else { none }
    Frozen.of(Receipt { ..receipt.value, rate })
  })

  @payments = @payments.map(payment => {
    rate: Rate? = if payment.currency == home { 1 } else { none }
    Frozen.of(Payment { ..payment.value, rate })
  })
}

pub fn Trip.uncounted_payments(self) -> Size {
  @payments.count(payment => payment.value.worth() is none)
}

fn Trip.can_hold(self, payment: Payment) -> Bool {
  payment.from < @friends.size
    and payment.to < @friends.size
    and (payment.currency != @home or payment.rate == 1)
}

pub fn Trip.add_payment(edit self, take payment: Payment, take kept_list: List<LineToPay> = []) {
  require @can_hold(payment)

  claim changes_only_payments(old self, self) and @payments == old @payments + [Frozen.of(payment)]
  claim @kept_list == kept_list

  @payments.push(Frozen.of(payment))
  @kept_list = kept_list
}

pub fn Trip.replace_payment(edit self, index: Size, take payment: Payment) {
  require index < @payments.size and @can_hold(payment)

  claim changes_only_payments(old self, self)
  claim @payments == (old @payments).with_item_at(index, Frozen.of(payment))

  @payments[index] = Frozen.of(payment)
}

pub fn Trip.remove_payment(edit self, index: Size) {
  require index < @payments.size

  claim changes_only_payments(old self, self) and @payments == (old @payments).without(index)

  @payments.remove(index)
}
