// The state of the interface, and what the user can do to it. It knows nothing about keys.
import unicode
import ./alphabet { is_order_of }
import ./field { Field, all_fields, is_edit_of }
import ./ledger {
  Account, Ledger, balances_of, bystander_changes_nothing, is_ledger_of, names_change_nothing,
  payment_moves_only_its_own,
}
import ./money { Currency }
import ./payment { Payment, repaid_by }
import ./prompt { Prompt }
import ./receipt { Cell, Receipt }
import ./repayments {
  LineToPay, NamedLine, is_in_name_order, is_list_for, is_paid_on, is_shrunk, settles,
}
import ./sheet { Scroll }
import ./spelling
import ./trip {
  Trip, changes_only, changes_only_payments, changes_only_receipts, has_bystander, has_no_part,
  is_free_name,
}

// A report cuts a title or a name to this, so that it can't crowd out the grid.
const max_reported_width = 20

pub table Page | title: Str {
  receipts     | "Receipts"
  repayments   | "Repayments"
  help         | "Help"
}

// On the repayments page: a position among the lines still to pay, or among the payments made.
pub type Entry = line(Size) | payment(Size)

// `column` is a position in `App.fields`. While there are no receipts, `row` is 0.
// `entry` may have gone, since the list isn't worked out while the grid is being edited.
pub data Cursor { row: Size = 0, column: Size = 0, entry: Entry = :line(0) }

// A trip to go back or forward to, and where the cursor was when the change was made.
// If the cursor is to stay with a `friend`, it goes to wherever their column is in that trip.
type Version { trip: Frozen<Trip>, cursor: Cursor, friend: Size? }

// The whole App is copied for each key, so its large parts are frozen.
pub type App {
  pub readonly trip: Frozen<Trip>,
  pub readonly ledger: Frozen<Ledger>,
  // The friends from left to right, as positions in `trip.friends`.
  pub readonly friend_order: Frozen<List<Size>>,
  // Each of `trip.friends`, as the grid and the footer show them.
  pub readonly short_names: Frozen<List<Text>>,
  pub readonly cursor: Cursor = Cursor {},
  pub page: Page = :receipts,
  pub prompt: Prompt? = none,
  // Why the last key did nothing.
  pub refusal: Text? = none,
  // The latest loss, undo or redo. It outlasts later keys, since it may have been a slip.
  pub report: Text? = none,
  pub grid_scroll: Scroll = Scroll {},
  pub footer_scroll: Scroll = Scroll {},
  // The first entry in view on the repayments page.
  pub top_entry: Size = 0,
  past: List<Version> = [],
  future: List<Version> = [],
}
  // The figures are never out of date.
  claim @ledger.value == Ledger.new(@trip.value)
  claim is_ledger_of(@trip.value, @ledger.value)

  // Nor is the order of the columns, or their headings.
  claim is_order_of(@trip.friends, @friend_order.value)
  claim @short_names.value == spelling.short_names(@trip.friends)

  // After any step, undo or redo can still reach the trip as it was, and each one before that.
  claim every pub method {
    trips(old @past, old @trip)
      .is_prefix_of(trips(@past, @trip) + @future.last_items(1).map(version => version.trip))
  }

  // A change is never forgotten, and only looking doesn't count as one.
  claim every pub method {
    (@past.size + @future.size > 0) == (old @past.size + old @future.size > 0 or @trip != old @trip)
  }

// The trips that undo can go back to, oldest first, and then the current one.
spec fn trips(past: [Version], current: Frozen<Trip>) -> [Frozen<Trip>] {
  past.map(version => version.trip) + [current]
}

// A trip with nobody on it begins by asking for its currency, and then for the friends.
pub fn App.new(take trip: Trip) -> App {
  prompt: Prompt? = if trip.friends.is_empty() { Prompt { question: :home_currency } } else { none }
  App {
    prompt,
    ledger: Frozen.of(Ledger.new(trip)),
    friend_order: Frozen.of(alphabet.order_of(trip.friends)),
    short_names: Frozen.of(spelling.short_names(trip.friends)),
    trip: Frozen.of(trip),
  }
}

// The grid's columns, from left to right.
pub fn App.fields(self) -> List<Field> { all_fields(@friend_order.value) }

pub fn App.field(self) -> Field { @fields()[@cursor.column] }

// The friend whose column the cursor is in.
pub fn App.friend(self) -> Size? {
  if @field() is :friend(person) { person } else { none }
}

// The cursor stops at the grid's edges.
pub fn App.move_to(edit self, row: Int, column: Int) {
  @cursor = Cursor {
    ..@cursor,
    row: max(min(row, @trip.receipts.size - 1), 0),
    column: max(min(column, @fields().size - 1), 0),
  }
}

pub fn App.move_by(edit self, rows: Int, columns: Int) {
  @move_to(@cursor.row + rows, @cursor.column + columns)
}

// How far down the repayments page the cursor is, if it lists this many lines still to pay.
pub fn App.entry_position(self, line_count: Size) -> Size {
  match @cursor.entry {
    :line(index) => max(min(index, line_count - 1), 0)
    :payment(index) => max(line_count + min(index, @trip.payments.size - 1), 0)
  }
}

// The entry at this position, or at the nearer end. It's none if the page has no entries.
pub fn App.entry_near(self, position: Int, line_count: Size) -> Entry? {
  nearest = try Size.of(min(max(position, 0), line_count + @trip.payments.size - 1))
  if nearest < line_count { Entry.line(nearest) } else { Entry.payment(nearest - line_count) }
}

pub fn App.move_to_entry(edit self, entry: Entry) { @cursor.entry = entry }

pub fn App.has_receipts(self) -> Bool { not @trip.receipts.is_empty() }

pub fn App.has_payments(self) -> Bool { not @trip.payments.is_empty() }

pub fn App.has_receipts_or_payments(self) -> Bool { @has_receipts() or @has_payments() }

// Whether this run has changed the trip, even if that's been undone since.
pub fn App.has_changed(self) -> Bool { not @past.is_empty() or not @future.is_empty() }

// The lines are in the order that they're kept in, which isn't how they're shown.
pub fn App.still_to_pay(self) -> List<LineToPay> {
  claim is_list_for(balances_of(@ledger.value), result)
  claim if @trip.payments.is_empty() {
    result == repayments.plan(@ledger.value.balances())
  } else if is_list_for(balances_of(@ledger.value), @trip.kept_list) {
    result == @trip.kept_list
  }

  balances = @ledger.value.balances()
  if not @has_payments() { return repayments.plan(balances) }
  repayments.keep_or_plan(@trip.kept_list, balances)
}

pub fn App.repayments(self) -> List<NamedLine> {
  claim settles(result, @trip.friends, @ledger.value.balances())
  claim is_in_name_order(result)

  repayments.by_name(@still_to_pay(), @trip.friends, @ledger.value.balances())
}

// Every change to the trip goes through here. If `apply` fails, the trip stays as it was.
// `report` says what the change did, if the user should be told.
pub fn App.change<E>(edit self, apply: fn(edit Trip) fails E, report: Str? = none) {
  var trip = @trip.value
  apply(edit trip)
  if trip == @trip.value { return }

  var sentences = List<Text>()
  if report is some(sentence) { sentences.push(sentence) }
  if not @future.is_empty() { sentences.push("What you undid can't be redone now.") }
  if not sentences.is_empty() { @report = sentences.join(" ") }

  // A friend who's removed leaves the cursor to the column that takes their place.
  friend = if trip.friends.size < @trip.friends.size { none } else { @friend() }
  @future.clear()
  @past.push(@switch_to(Version { trip: Frozen.of(trip), cursor: @cursor, friend }))
}

// Returns the version that would switch back.
fn App.switch_to(edit self, version: Version) -> Version {
  back = Version { ..version, trip: @trip }
  @ledger = Frozen.of(Ledger.new(version.trip.value))
  @friend_order = Frozen.of(alphabet.order_of(version.trip.friends))
  @short_names = Frozen.of(spelling.short_names(version.trip.friends))
  @trip = version.trip
  column = match version.friend {
    some(person) => @fields().find(:friend(person)) else panic("every friend has a column")
    none => version.cursor.column
  }

  @move_to_entry(version.cursor.entry)
  @move_to(version.cursor.row, column)  // That row or column may have gone.
  back
}

pub fn App.undo(edit self) {
  claim @trip == if (old @past).last() is some(version) { version.trip } else { old @trip }

  if @past.pop() is some(version) {
    @future.push(@switch_to(version))
    @report = "Undone. Press r to redo."
  } else {
    @refusal = "There's nothing to undo."
  }
}

pub fn App.redo(edit self) {
  claim @trip == if (old @future).last() is some(version) { version.trip } else { old @trip }

  if @future.pop() is some(version) {
    @past.push(@switch_to(version))
    @report = "Redone."
  } else {
    @refusal = "There's nothing to redo."
  }
}

// Puts what was typed into the cursor's cell.
pub fn App.enter(edit self, typed: Str) {
  claim if fails {
    @trip == old @trip
  } else {
    is_edit_of((old self).field(), old @cursor.row, old @trip.value, @trip.value)
  }

  (field, row) = (@field(), @cursor.row)
  @change(trip => field.enter(edit trip, row, typed))
}

fn App.change_receipt(edit self, apply: fn(edit Receipt)) {
  row = @cursor.row
  var changed = @trip.receipts[row].value
  apply(edit changed)
  @change(trip => trip.replace_receipt(row, changed))
}

// The last name is followed by the first.
pub fn App.next_payer(edit self) {
  claim is_edit_of(:payer, old @cursor.row, old @trip.value, @trip.value)
  claim every place, person in old @friend_order.value {
    if person == (old @trip.receipts)[old @cursor.row].payer {
      @trip.receipts[old @cursor.row].payer
        == (old @friend_order.value)[if place + 1 < old @trip.friends.size { place + 1 } else { 0 }]
    }
  }

  people = @friend_order.value
  place = people.find(@trip.receipts[@cursor.row].payer) else panic("every friend has a column")
  next = people[(place + 1) % people.size]
  @change_receipt(receipt => receipt.payer = next)
}

// Gives a blank cell one share, and blanks any other.
pub fn App.toggle_friend(edit self, person: Size) {
  claim is_edit_of(:friend(person), old @cursor.row, old @trip.value, @trip.value)

  @change_receipt(receipt => {
    receipt.cells[person] = if receipt.cells[person] is :blank { :shares(1) } else { :blank }
  })
}

// Gives each blank cell in the row one share, or blanks the row if everyone has already joined.
pub fn App.toggle_everyone(edit self) {
  claim changes_only(old @cursor.row, old @trip.value, @trip.value)
  claim (old @trip.receipts).get(old @cursor.row) is some(before)
    and @trip.receipts.get(old @cursor.row) is some(after)
    and after.value == Receipt { ..before.value, cells: after.cells }
    and every person, cell in before.cells {
      after.cells[person]
        == if cell is :blank {
          Cell.shares(1)
        } else if before.cells.has(Cell.blank) {
          cell
        } else {
          Cell.blank
        }
    }

  @change_receipt(receipt => {
    has_everyone = not receipt.cells.has(Cell.blank)
    for edit cell in receipt.cells {
      if has_everyone { cell = :blank } else if cell is :blank { cell = :shares(1) }
    }
  })
}

// Leaves the cursor on the new row's payer.
pub fn App.add_receipt(edit self, title: Str) {
  claim changes_only_receipts(old @trip.value, @trip.value)
  claim @trip.receipts.size == old @trip.receipts.size + 1
    and @trip.receipts[..old @trip.receipts.size] == old @trip.receipts

  // The answers that follow go into the new row, and not an old one.
  claim @cursor.row == old @trip.receipts.size

  @change(trip => trip.add_receipt(title))
  @move_to(@trip.receipts.size - 1, 1)
}

pub fn App.remove_receipt(edit self) {
  claim changes_only_receipts(old @trip.value, @trip.value)
  claim @trip.receipts == (old @trip.receipts).without(old @cursor.row)

  row = @cursor.row
  title = unicode.truncate(@trip.receipts[row].title, max_reported_width)
  @change(trip => trip.remove_receipt(row), report: "Removed row {row + 1}: {title}.")
}

pub fn App.set_home(edit self, home: Currency) {
  report = "Changed the home currency from {@trip.home} to {home}, and cleared the rates."
  @change(
    trip => trip.set_home(home),
    report: if @has_receipts_or_payments() { report } else { none },
  )
}

pub fn App.add_friend(edit self, name: Str) {
  claim succeeds == is_free_name(old @trip.value, unicode.trim(name), none)
  claim if fails {
    @trip == old @trip
  } else {
    has_bystander(@trip.value, old @trip.friends.size, old @trip.value)
  }

  // The newcomer starts from nothing, and nobody else's figures move by a cent.
  claim if succeeds { @ledger.accounts == old @ledger.accounts + [Account {}] }
  claim if (old self).friend() is some(current) { @friend() == current }

  spec before = self
  @change(trip => trip.add_friend(name))
  proof bystander_changes_nothing(
    @trip.value, @ledger.value, before.trip.friends.size, before.trip.value, before.ledger.value,
  )
}

pub fn App.rename_friend(edit self, person: Size, name: Str) {
  require person < @trip.friends.size

  claim succeeds == is_free_name(old @trip.value, unicode.trim(name), person)
  claim if fails {
    @trip == old @trip
  } else {
    @trip.friends[person] == unicode.trim(name)
      and @trip.friends.without(person) == (old @trip.friends).without(person)
      and @trip.receipts == old @trip.receipts
      and @trip.payments == old @trip.payments
  }

  claim @ledger.accounts == old @ledger.accounts
  claim if (old self).friend() is some(current) { @friend() == current }

  spec before = self
  @change(trip => trip.rename_friend(person, name))
  proof names_change_nothing(@trip.value, @ledger.value, before.trip.value, before.ledger.value)
}

pub fn App.remove_friend(edit self, person: Size) {
  require person < @trip.friends.size

  claim succeeds == has_no_part(old @trip.value, person)
  claim if fails { @trip == old @trip } else { has_bystander(old @trip.value, person, @trip.value) }

  // No debt leaves with them, and nobody else's figures move by a cent.
  claim if succeeds {
    (old @ledger.accounts)[person] == Account {}
      and @ledger.accounts == (old @ledger.accounts).without(person)
  }

  spec before = self
  name = @trip.friends[person]
  @change(trip => trip.remove_friend(person), report: "Removed {name}.")
  proof bystander_changes_nothing(
    before.trip.value, before.ledger.value, person, @trip.value, @ledger.value,
  )
}

fn App.describe(self, payment: Payment) -> Text {
  sender = unicode.truncate(@trip.friends[payment.from], max_reported_width)
  receiver = unicode.truncate(@trip.friends[payment.to], max_reported_width)
  "{sender} paid {receiver} {money.show_cents(payment.amount.units)} {payment.currency}"
}

pub fn App.record_payment(edit self, payment: Payment) {
  claim changes_only_payments(old @trip.value, @trip.value)
  claim @trip.payments == old @trip.payments + [Frozen.of(payment)]

  // It isn't spending, and it moves only the balances of its two friends.
  claim every person, account in old @ledger.accounts {
    @ledger.accounts[person].paid == account.paid
      and @ledger.accounts[person].used == account.used
      and @ledger.accounts[person].repaid == account.repaid + repaid_by(person, payment)
  }

  // Paying a line, in whole or in part, changes no other line.
  claim if (old self).still_to_pay() returns old_list {
    if @still_to_pay() returns new_list {
      every index, line in old_list {
        if is_paid_on(line, payment) {
          is_shrunk(old_list, index, payment.worth() else 0, new_list)
        }
      }
    }
  }

  spec before = self
  lines = @still_to_pay()
  spec listed = lines
  kept_list = repayments.after_payment(lines, payment)
  @change(trip => trip.add_payment(payment, kept_list), report: "Recorded: {@describe(payment)}.")
  proof payment_moves_only_its_own(
    payment, before.trip.value, before.ledger.value, @trip.value, @ledger.value,
  )

  // The shrunk list squares the new balances, so it's the one that's shown from now on.
  prove every index, line in listed {
    if is_paid_on(line, payment) { is_list_for(balances_of(@ledger.value), @trip.kept_list) }
  } by {
    if is_paid_on(line, payment) {
      repayments.shrunk_list_holds(
        listed,
        balances_of(before.ledger.value),
        index,
        payment.worth() else 0,
        @trip.kept_list,
        balances_of(@ledger.value),
      )
    }
  }
}

pub fn App.correct_payment(edit self, index: Size, payment: Payment) {
  require index < @trip.payments.size

  claim changes_only_payments(old @trip.value, @trip.value)
  claim @trip.payments == (old @trip.payments).with_item_at(index, Frozen.of(payment))

  @change(trip => trip.replace_payment(index, payment), report: "Corrected: {@describe(payment)}.")
}

pub fn App.remove_payment(edit self, index: Size) {
  require index < @trip.payments.size

  claim changes_only_payments(old @trip.value, @trip.value)
  claim @trip.payments == (old @trip.payments).without(index)

  report = "Removed: {@describe(@trip.payments[index].value)}."
  @change(trip => trip.remove_payment(index), report: report)
}
