// Draws the repayments page's two lists: what's still to pay, and the payments made.
import unicode
import extra/term_ui as ui
import extra/tui { Run, Style }
import ./app { App }
import ./money { show_cents }
import ./payment { Payment }
import ./repayments { NamedLine }
import ./trip { Trip }

// The left margin has room for a mark, and the right one for an arrow.
const margin = 2

// A shorter page needs its blank lines for the lists.
const min_spacious_height = 12

data ScreenLine { text: Text = "", style: Style = Style {}, is_marked: Bool = false }

// What the lists are laid out from. `gap` is the number of blank lines around a heading.
data Layout { trip: read Trip, to_pay: [NamedLine], cursor: Size, width: Size, gap: Size }

pub fn show(edit app: App, to_pay: [NamedLine]) {
  ui.canvas((edit frame) => {
    trip = app.trip
    layout = Layout {
      trip: trip.value,
      to_pay,
      cursor: app.entry_position(to_pay.size),
      width: max(frame.columns - 2 * margin, 1),
      gap: if frame.rows >= min_spacious_height { 1 } else { 0 },
    }

    // The cursor's entry gets its room first, and then the notices above the lists.
    var lines = layout.notices(app.ledger.value.left_out_count())
    if layout.count() > 0 {
      needed = layout.entries(layout.cursor, 1)[0].count(line => line.style.reverse)
      lines.truncate(max(frame.rows - needed, 0))
      room = max(frame.rows - lines.size, 1)
      app.top_entry = layout.follow_cursor(app.top_entry, room)
      in_view = layout.in_view(app.top_entry, room)
      arrow = Style { color: :cyan, bold: true }
      if app.top_entry > 0 { frame.put(frame.columns - 1, lines.size, "↑", arrow) }
      if app.top_entry + in_view.size < layout.count() {
        frame.put(frame.columns - 1, frame.rows - 1, "↓", arrow)
      }

      for entry in in_view { lines.extend(entry) }
    }

    for row, line in lines {
      if line.is_marked { frame.put(0, row, "!", Style { color: :yellow }) }
      frame.put(margin, row, line.text, line.style)
    }
  })
}

fn Layout.count(self) -> Size { @to_pay.size + @trip.payments.size }

fn Layout.blank_lines(self) -> List<ScreenLine> { List.filled(@gap, ScreenLine {}) }

fn Layout.wrap(self, text: Str, style: Style) -> List<ScreenLine> {
  tui.wrap([Run { text }], @width)
    .map(runs => ScreenLine { text: runs.map(run => run.text).join("").trim_end(), style })
}

fn Layout.notices(self, receipts: Size) -> List<ScreenLine> {
  payments = @trip.uncounted_payments()
  var left_out = List<Text>(), lines = List<ScreenLine>()
  if receipts > 0 {
    left_out.push("{receipts.with_noun("receipt", "receipts")}, marked ! in the grid")
  }

  if payments > 0 {
    left_out.push("{payments.with_noun("payment", "payments")}, marked ! below")
  }

  if not left_out.is_empty() {
    warning = "This leaves out {left_out.join(", and ")}. Don't pay yet."
    lines += @blank_lines() + @wrap(warning, Style { color: :yellow, bold: true })
  }

  if @to_pay.is_empty() {
    lines += @blank_lines() + @wrap("Nobody owes anything.", Style {})
  }

  lines
}

// Returns the first entry in view, after scrolling as little as it takes to show the cursor's.
fn Layout.follow_cursor(self, last_top: Size, room: Size) -> Size {
  var top: Size = min(max(last_top, @cursor - room + 1), @cursor)
  while top + @in_view(top, room).size <= @cursor { top += 1 }
  while top > 0 and top - 1 + @in_view(top - 1, room).size == @count() { top -= 1 }
  top
}

// The whole entries that fit. If none does, the first is shown without its heading.
fn Layout.in_view(self, top: Size, room: Size) -> List<List<ScreenLine>> {
  var entries = @entries(top, room)
  while entries.size > 1 and entries.sum(lines => lines.size) > room { _ = entries.pop() }
  if entries[0].size > room {
    start = entries[0].find_where(line => line.style.reverse) else 0
    entries[0].remove_range(0, start)
  }

  entries
}

// The lines for each of at most `limit` entries. Only these are laid out, since there may be many.
fn Layout.entries(self, top: Size, limit: Size) -> List<List<ScreenLine>> {
  (end, split) = (min(top + limit, @count()), @to_pay.size)
  to_pay = @to_pay[min(top, split)..min(end, split)].map(line => line_cells(line, @trip.home))
  made = @trip.payments[max(top - split, 0)..max(end - split, 0)].map(
    payment => payment_cells(@trip, payment.value)
  )

  @list("{split.with_noun("payment squares", "payments square")} everyone:", to_pay, top)
    + @list("{@trip.payments.size.with_noun("payment", "payments")} made:", made, max(top, split))
}

// A table's rows would run together if they wrapped, so then each gets a paragraph instead.
// `first` is the first row's position on the page, and its lines begin with the heading.
fn Layout.list(self, heading: Str, rows: [List<Text>], first: Size) -> List<List<ScreenLine>> {
  table_text = unicode.format_table(rows, [:left, :left, :left, :right])
  aligned = table_text.lines()
  is_table = aligned.all(line => tui.display_width(line) <= @width)
  List.filled_by(rows.size, offset => {
    position = first + offset
    is_marked =
      position >= @to_pay.size and @trip.payments[position - @to_pay.size].value.worth() is none
    style = Style { color: if is_marked { :yellow } else { :usual }, reverse: position == @cursor }
    var lines = @wrap(if is_table { "{aligned[offset]}" } else { rows[offset].join(" ") }, style)
    lines[0].is_marked = is_marked
    if offset == 0 {
      @blank_lines() + @wrap(heading, Style { bold: true }) + @blank_lines() + lines
    } else if is_table {
      lines
    } else {
      [ScreenLine {}] + lines
    }
  })
}

fn line_cells(line: NamedLine, home: Str) -> List<Text> {
  [line.payer, "pays", line.receiver, "{show_cents(line.cents)} {home}"]
}

fn payment_cells(trip: Trip, payment: Payment) -> List<Text> {
  var cells: List<Text> = [
    trip.friends[payment.from],
    "paid",
    trip.friends[payment.to],
    "{show_cents(payment.amount.units)} {payment.currency}",
  ]
  if payment.currency != trip.home { cells.push(conversion(payment, trip.home)) }
  cells
}

fn conversion(payment: Payment, home: Str) -> Text {
  rate = payment.rate else return "needs a rate"
  cents = payment.worth() else return "× {money.show_rate(rate)} is over the limit"
  "× {money.show_rate(rate)} = {show_cents(cents)} {home}"
}
