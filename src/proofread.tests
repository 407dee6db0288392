// Compares a screen with the trip that it should show. It has its own wording and formatting, and
// shares only the proved arithmetic, and the key that a name sorts by, with the code that draws.
import extra/term_ui as ui
import extra/tui { Frame }
import ./app { App }
import ./ledger { Ledger, Outcome }
import ./money { Rate }
import ./payment { Payment }
import ./receipt { Receipt }
import ./spelling { sort_key }
import ./trip { Trip }

// A name or a title may be cut short with an ellipsis, but a figure has to be whole.
type Entry = words(Text) | figure(Text)

fn squeezed(text: Str) -> Text { text.words().list().join(" ") }

// A friend's place is the number of names that come before theirs.
fn left_to_right(trip: Trip) -> List<Size> {
  keys = trip.friends.map(name => sort_key(name))
  places = keys.map(key => keys.count(other => other < key))
  List.filled_by(keys.size, place => places.find(place) else panic("two names tie"))
}

fn plain(cents: Int) -> Text { "{cents / 100}.{(cents % 100).zero_pad(2)}" }

fn grouped(cents: Int) -> Text { "{(cents / 100).with_commas()}.{(cents % 100).zero_pad(2)}" }

fn signed(cents: Int) -> Text {
  (if cents > 0 { "+" } else if cents < 0 { "-" } else { "" }) + grouped(cents.abs())
}

fn tip_text(receipt: Receipt) -> Text {
  match receipt.tip {
    :money(amount) => if amount == 0 { "·" } else { plain(amount.units) }
    :percent(percent) => "{plain(percent.units).without_trailing_zeros()}%"
  }
}

fn rate_text(rate: Rate?) -> Text {
  known = rate else return "·"
  known.text().without_trailing_zeros()
}

// Returns what follows this entry, if the line starts with it.
fn after(entry: Entry, line: Str) -> Str? {
  :words(text) | :figure(text) = entry
  whole = squeezed(text)
  if whole.is_empty() { return line }
  if line == whole { return "" }
  if line.strip_prefix("{whole} ") is some(rest) { return rest }
  (start, rest) = line.cut_text("…")
  if entry is :words(_) and whole.starts_with(start) { (try rest).trim_start() } else { none }
}

fn reads_as(line: Str, entries: [Entry]) -> Bool {
  var rest = line
  for entry in entries { rest = after(entry, rest) else return false }
  rest.is_empty()
}

// Whether the lines have each row's label, and then a run of its columns that starts after the
// `hidden` ones and includes the cursor's. Arrows have to point to any that are left out.
fn shows_table(lines: [Text], rows: [List<Entry>], hidden: Size, cursor: Size) -> Bool {
  count = rows[0].size - 1
  if lines.size != rows.size or hidden > cursor { return false }
  for end in cursor + 1..=count {
    has_arrows = lines[0].contains("‹") == (hidden > 0) and lines[0].contains("›") == (end < count)
    if has_arrows and every row, entries in rows {
      line = squeezed(lines[row].replace("‹", " ").replace("›", " "))
      reads_as(line, [entries[0]] + entries[1 + hidden..1 + end])
    } {
      return true
    }
  }

  false
}

fn grid_row(trip: Trip, row: Size, outcome: Outcome) -> List<Entry> {
  receipt = trip.receipts[row].value
  entries: List<Entry> = [
    :words("{row + 1}{if outcome is :left_out(_) { "!" } else { " " }}{receipt.title}"),
    :words(trip.friends[receipt.payer]),
    :figure(if receipt.amount == 0 { "·" } else { plain(receipt.amount.units) }),
    :figure(tip_text(receipt)),
    :figure(receipt.currency),
    :figure(rate_text(receipt.rate)),
  ]
  entries + left_to_right(trip).map(person => Entry.figure(match receipt.cells[person] {
    :blank => "·"
    :shares(count) => "{count}"
    :fixed(amount) => "={plain(amount.units)}"
  }))
}

fn check_grid(lines: [Text], selection: Str, app: App, ledger: Ledger) {
  (trip, top) = (app.trip.value, app.grid_scroll.top)
  headings = ["Receipt", "Payer", "Amount", "Tip", "Cur", "Rate"].map(word => Entry.words(word))
  names = left_to_right(trip).map(person => Entry.words(trip.friends[person]))
  var rows: List<List<Entry>> = [headings + names]
  for row in top..top + min(trip.receipts.size, lines.size - 1) {
    rows.push(grid_row(trip, row, ledger.outcomes[row]))
  }

  column = app.cursor.column
  expect shows_table(lines[..rows.size], rows, app.grid_scroll.hidden, max(column - 1, 0))
  expect lines[rows.size..].all(line => line.is_empty())
  if app.has_receipts() {
    expect reads_as(selection, [rows[1 + app.cursor.row - top][column]])
  }
}

fn portion_text(trip: Trip, ledger: Ledger, row: Size, person: Size) -> Text {
  some(:counted(_, split)) = ledger.outcomes.get(row) else return ""
  portion = split.portions[person]
  if trip.receipts[row].cells[person] is :blank { return "·" }
  if portion.has_leftover { "{grouped(portion.cents)}*" } else { grouped(portion.cents) }
}

fn check_balances(lines: [Text], app: App, ledger: Ledger) {
  trip = app.trip.value
  if trip.friends.is_empty() {
    expect lines.all(line => line.is_empty())
    return
  }

  labels: List<Text> = ["In {trip.home}", "This row", "Paid", "Used", "Repaid", "Balance", ""]
  var rows = labels.map(label => List.filled(1, Entry.words(label)))
  for person in left_to_right(trip) {
    account = ledger.accounts[person]
    (paid, used) = (account.paid, account.used)
    balance = paid - used + account.repaid
    word = if balance > 0 { "ahead" } else if balance < 0 { "behind" } else { "square" }
    rows[0].push(:words(trip.friends[person]))
    rows[1].push(:figure(portion_text(trip, ledger, app.cursor.row, person)))
    rows[2].push(:figure(grouped(paid)))
    rows[3].push(:figure(grouped(used)))
    rows[4].push(:figure(signed(account.repaid)))
    rows[5].push(:figure(signed(balance)))
    rows[6].push(:figure(word))
  }

  if trip.payments.is_empty() { rows.remove(4) }
  expect shows_table(lines, rows, app.footer_scroll.hidden, max(app.cursor.column - 6, 0))
}

fn check_summary(summary: Str, trip: Trip, row: Size, outcome: Outcome) {
  :counted(_, split) = outcome else {
    expect summary.starts_with("Row {row + 1} isn't counted: ")
    return
  }

  receipt = trip.receipts[row].value
  var sum = grouped(receipt.amount.units)
  has_tip = tip_text(receipt) != "·"
  if has_tip { sum = "{sum} + {grouped(receipt.tip_cents())} tip" }
  if receipt.currency != trip.home {
    if has_tip { sum = "({sum})" }
    sum.add(" {receipt.currency} × {rate_text(receipt.rate)}")
  }

  working: Text = if sum == grouped(split.total) { "" } else { "{sum} = " }
  has_leftover = split.portions.any(portion => portion.has_leftover)
  key = if has_leftover { " * has a leftover cent" } else { "" }
  expect summary == "Row {row + 1}: {working}{grouped(split.total)} {trip.home}{key}"
}

fn check_header(line: Str, columns: Size, trip: Trip, ledger: Ledger) {
  total =
    ledger.outcomes.sum(outcome => if outcome is :counted(_, split) { Int(split.total) } else { 0 })
  left_out = ledger.outcomes.count(outcome => outcome is :left_out(_))
  receipts = trip.receipts.size.with_noun("receipt", "receipts")
  figure = "{grouped(total)} {trip.home}"
  unpaid = trip.payments.count(payment => payment.value.worth() is none)
  var warning: Text = if left_out + unpaid == 0 { "" } else { "{left_out + unpaid} not counted " }
  if unpaid > 0 {
    start: Text = if left_out == 0 {
      ""
    } else {
      "{left_out.with_noun("receipt", "receipts")} and "
    }

    named = "{start}{unpaid.with_noun("payment", "payments")} not counted "
    if named.size + figure.size < columns { warning = named }
  }

  headers = [
    "Receipts Repayments Help {warning}{receipts}, {figure}",
    "{warning}{receipts}, {figure}",
    "{warning}{figure}",
  ]

  // The gaps take up to six columns more than they do here.
  for header in headers {
    if line == header { return }
    expect columns < header.size + 6
  }

  expect line == figure
}

fn payment_text(trip: Trip, payment: Payment) -> Text {
  (sender, receiver) = (trip.friends[payment.from], trip.friends[payment.to])
  paid = "{sender} paid {receiver} {grouped(payment.amount.units)} {payment.currency}"
  if payment.currency == trip.home { return paid }
  if payment.rate is none { return "{paid} needs a rate" }
  cents = payment.worth() else return "{paid} × {rate_text(payment.rate)} is over the limit"
  "{paid} × {rate_text(payment.rate)} = {grouped(cents)} {trip.home}"
}

// The lines still to pay, and then the payments. A new App works the list out from the trip alone.
fn entry_texts(trip: Trip) -> List<Text> {
  App.new(trip)
      .repayments()
      .sorted_by(line => (sort_key(line.payer), sort_key(line.receiver)))
      .map(line => "{line.payer} pays {line.receiver} {grouped(line.cents)} {trip.home}")
    + trip.payments.map(payment => payment_text(trip, payment.value))
}

fn selected_entry(app: App) -> Text {
  texts = entry_texts(app.trip.value)
  if texts.is_empty() {
    ""
  } else {
    texts[app.entry_position(texts.size - app.trip.payments.size)]
  }
}

fn check_repayments(lines: [Text], selection: Str, app: App, ledger: Ledger) {
  trip = app.trip.value
  texts = entry_texts(trip)
  to_pay = texts[..texts.size - trip.payments.size]
  var expected = List<Text>(), marked = List<Text>()
  left_out = ledger.outcomes.count(outcome => outcome is :left_out(_))
  unpaid = trip.payments.count(payment => payment.value.worth() is none)
  if left_out > 0 {
    marked.push("{left_out.with_noun("receipt", "receipts")}, marked ! in the grid")
  }

  if unpaid > 0 {
    marked.push("{unpaid.with_noun("payment", "payments")}, marked ! below")
  }

  if not marked.is_empty() {
    expected.push("This leaves out {marked.join(", and ")}. Don't pay yet.")
  }

  expected.push(match to_pay.size {
    0 => "Nobody owes anything."
    1 => "1 payment squares everyone:"
    else => "{to_pay.size} payments square everyone:"
  })

  expected.extend(to_pay)
  for index, payment in trip.payments {
    if index == 0 {
      expected.push("{trip.payments.size.with_noun("payment", "payments")} made:")
    }

    if payment.value.worth() is none { expected.push("!") }
    expected.push(texts[to_pay.size + index])
  }

  expect selection == squeezed(selected_entry(app))
  expect squeezed(lines.join(" ")) == squeezed(expected.join(" "))
}

// Even a small screen has to show the total, the cursor's cell, the prompt and any message.
pub fn check_essentials(frame: Frame, app: App) {
  trip = app.trip.value
  ledger = Ledger.new(trip)
  check_header(squeezed(frame.text().lines()[0]), frame.columns, trip, ledger)
  text = frame.text().words().list().join("")
  if app.page is :repayments {
    // If there's no room for all of the cursor's entry, it has at least its payer and the verb.
    (shown, whole) = (squeezed(ui.highlighted_text(frame)), squeezed(selected_entry(app)))
    expect whole.starts_with(shown) and (shown == whole or shown.contains(" pa"))
  }

  if app.page is :help { return }
  if app.page is :receipts and app.has_receipts() {
    (row, column) = (app.cursor.row, app.cursor.column)
    entry = grid_row(trip, row, ledger.outcomes[row])[column]
    expect reads_as(squeezed(ui.highlighted_text(frame)), [entry])
  }

  expect (frame.cursor is none) == (app.prompt is none)
  for message in [app.refusal else "", app.report else ""] {
    expect text.contains(message.words().list().join(""))
  }
}

// The smallest screen that `check` can read. On a smaller one, parts of a page are left out.
pub fn smallest_size(app: App) -> (Int, Int) {
  longest = app.trip.friends.map(name => tui.display_width(name)).max() else 0
  if app.page is :repayments {
    (40 + 2 * longest, 22 + app.trip.friends.size + 3 * app.trip.payments.size)
  } else {
    (45 + longest, if app.has_payments() { 21 } else { 20 })
  }
}

pub fn check(frame: Frame, app: App) {
  trip = app.trip.value
  ledger = Ledger.new(trip)
  var sections: List<List<Text>> = [[]]
  for line in frame.text().lines() {
    if line.starts_with("──") {
      sections.push([])
    } else {
      sections[sections.size - 1].push(squeezed(line))
    }
  }

  check_header(sections[0][0], frame.columns, trip, ledger)
  match app.page {
    :receipts => {
      check_grid(sections[1], squeezed(ui.highlighted_text(frame)), app, ledger)
      footer = sections[2]
      table_start = footer.size - if trip.payments.is_empty() { 6 } else { 7 }
      check_balances(footer[table_start..], app, ledger)
      if ledger.outcomes.get(app.cursor.row) is some(outcome) {
        check_summary(footer[..table_start].join(" "), trip, app.cursor.row, outcome)
      }
    }
    :repayments => check_repayments(sections[1], squeezed(ui.highlighted_text(frame)), app, ledger)
    :help => {}
  }
}
