// Draws the footer: how the cursor's receipt is split, and who is ahead or behind.
import extra/term_ui as ui
import extra/tui { Run, Style }
import ./app { App }
import ./grid
import ./money { no_tip, show_cents }
import ./receipt { Problem, Receipt, Split }
import ./sheet { Column }

const labels = ["This row", "Paid", "Used", "Repaid", "Balance", ""]

// Positions in the table, whose line 0 has the names.
const all_lines: List<Size> = [0, 1, 2, 3, 4, 5, 6]
const all_but_repaid: List<Size> = [0, 1, 2, 3, 5, 6]
const names_and_balances: List<Size> = [0, 5]

// Takes at most `rows`. The table's details are the first to go, and then its balances.
pub fn show(edit app: App, columns: Size, rows: Int) {
  runs = summary(app)
  room = rows - 1 - tui.wrap(runs, columns).size
  if room < 0 { return }

  ui.separator()
  ui.styled_text(runs)
  details = if app.has_payments() { all_lines } else { all_but_repaid }
  if room >= details.size {
    show_table(edit app, details)
  } else if room >= names_and_balances.size {
    show_table(edit app, names_and_balances)
  }
}

fn show_table(edit app: App, lines: [Size]) {
  ui.canvas(height: :fixed(lines.size), (edit frame) => {
    if app.trip.friends.is_empty() { return }
    heading = Run { text: "In {app.trip.home}", style: Style { dim: true } }
    left = Column { cells: [heading] + labels.map(text => Run { text }), align: :left }
    balances = app.ledger.value.balances()
    people = app.friend_order.value
    columns = people.map(person => only(lines, friend_column(app, person, balances[person])))
    current = app.friend()
    cursor = people.find_where(person => current == person) else 0
    sheet.draw(edit frame, only(lines, left), columns, cursor, edit app.footer_scroll)
  })
}

fn only(lines: [Size], column: Column) -> Column {
  Column { ..column, cells: lines.map(line => column.cells[line]) }
}

// Each cell ends in a space or a star, so that the digits line up.
fn friend_column(app: App, person: Size, balance: Int) -> Column {
  account = app.ledger.accounts[person]
  (word, color) = standing(balance)
  Column {
    cells: [
      Run {
        text: "{app.short_names.value[person]} ",
        style: grid.heading_style(app.friend() == person),
      },
      Run { text: portion_text(app, person) },
      Run { text: "{show_cents(account.paid)} " },
      Run { text: "{show_cents(account.used)} " },
      Run { text: "{signed(account.repaid)} " },
      Run { text: "{signed(balance)} ", style: Style { color, bold: true } },
      Run { text: "{word} ", style: Style { color } },
    ],
  }
}

fn signed(cents: Int) -> Text {
  if cents > 0 { "+{show_cents(cents)}" } else { show_cents(cents) }
}

fn standing(balance: Int) -> (Str, tui.Color) {
  if balance > 0 { return ("ahead", :green) }
  if balance < 0 { return ("behind", :red) }
  ("square", :usual)
}

fn portion_text(app: App, person: Size) -> Text {
  some(:counted(_, split)) = app.ledger.outcomes.get(app.cursor.row) else return ""
  if app.trip.receipts[app.cursor.row].cells[person] is :blank { return "· " }
  portion = split.portions[person]
  show_cents(portion.cents) + if portion.has_leftover { "*" } else { " " }
}

fn next_step(app: App) -> Str {
  if app.prompt is not none { return "Type your answer below, and press Enter." }
  if app.trip.friends.is_empty() { return "Press f to add the friends who went." }
  "Press a to add the first receipt."
}

fn summary(app: App) -> List<Run> {
  if not app.has_receipts() { return [Run { text: next_step(app) }] }
  row = app.cursor.row
  receipt = app.trip.receipts[row].value
  match app.ledger.outcomes[row] {
    :left_out(problem) => [
      Run {
        text: "Row {row + 1} isn't counted: {explain(problem, receipt)}.",
        style: Style { color: :yellow },
      },
    ]
    :counted(_, split) => {
      var runs: List<Run> = [
        Run { text: "Row {row + 1}: {working(receipt, split, app.trip.home)}" },
      ]
      if split.portions.any(portion => portion.has_leftover) {
        runs.push(Run { text: "  * has a leftover cent", style: Style { dim: true } })
      }

      runs
    }
  }
}

// Shows how the total comes about.
fn working(receipt: Receipt, split: Split, home: Str) -> Text {
  total = "{show_cents(split.total)} {home}"
  amount = show_cents(receipt.amount.units)
  with_tip = "{amount} + {show_cents(receipt.tip_cents())} tip"
  if receipt.currency == home {
    return if receipt.tip == no_tip { total } else { "{with_tip} = {total}" }
  }

  rate = receipt.rate else panic("a receipt that was split has a rate")
  paid = if receipt.tip == no_tip { amount } else { "({with_tip})" }
  "{paid} {receipt.currency} × {money.show_rate(rate)} = {total}"
}

fn explain(problem: Problem, receipt: Receipt) -> Text {
  match problem {
    :no_amount => "it needs an amount"
    :no_rate => "it needs a rate for {receipt.currency}"
    :nobody_joined => "nobody has a part in it"
    :fixed_too_high(cents) =>
      "the fixed amounts are {show_cents(cents)} {receipt.currency} too much"
    :fixed_too_low(cents) =>
      "{show_cents(cents)} {receipt.currency} is left, and nobody has a share"
    :too_large => "its total is over {show_cents(money.max_amount.units)}"
  }
}
