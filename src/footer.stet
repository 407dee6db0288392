// Draws the footer: how the cursor's receipt is split, and who is ahead or behind.
import extra/term_ui as ui
import extra/tui { Run, Style }
import ./app { App }
import ./grid
import ./money { no_tip, show_cents }
import ./receipt { Problem, Receipt, Split }
import ./sheet { Column }

// The table's lines, from the top.
type Line = names | this_row | paid | used | repaid | balance | standing

const names_and_balances: List<Line> = [:names, :balance]

// Takes at most `rows`. The table's details are the first to go, and then its balances.
pub fn show(edit app: App, columns: Size, rows: Int) {
  runs = summary(app)
  room = rows - 1 - tui.wrap(runs, columns).size
  if room < 0 { return }

  ui.separator()
  ui.styled_text(runs)
  details = Line.all.filter(line => line is not :repaid or app.has_payments())
  if room >= details.size {
    show_table(edit app, details)
  } else if room >= names_and_balances.size {
    show_table(edit app, names_and_balances)
  }
}

fn show_table(edit app: App, lines: [Line]) {
  ui.canvas(height: :fixed(lines.size), (edit frame) => {
    if app.trip.friends.is_empty() { return }
    labels = Column { cells: lines.map(line => label(line, app.trip.home)), align: :left }
    balances = app.ledger.value.balances()
    people = app.friend_order.value
    columns = people.map(person => Column {
      cells: lines.map(line => cell(app, line, person, balances[person])),
    })

    current = app.friend()
    cursor = people.find_where(person => current == person) else 0
    sheet.draw(edit frame, labels, columns, cursor, edit app.footer_scroll)
  })
}

fn label(line: Line, home: Str) -> Run {
  match line {
    :names => Run { text: "In {home}", style: Style { dim: true } }
    :this_row => Run { text: "This row" }
    :paid => Run { text: "Paid" }
    :used => Run { text: "Used" }
    :repaid => Run { text: "Repaid" }
    :balance => Run { text: "Balance" }
    :standing => Run { text: "" }
  }
}

// Each cell ends in a space or a star, so that the digits line up.
fn cell(app: App, line: Line, person: Size, balance: Int) -> Run {
  account = app.ledger.accounts[person]
  (word, color) = standing(balance)
  match line {
    :names => Run {
      text: "{app.short_names.value[person]} ",
      style: grid.heading_style(app.friend() == person),
    }
    :this_row => Run { text: portion_text(app, person) }
    :paid => Run { text: "{show_cents(account.paid)} " }
    :used => Run { text: "{show_cents(account.used)} " }
    :repaid => Run { text: "{signed(account.repaid)} " }
    :balance => Run { text: "{signed(balance)} ", style: Style { color, bold: true } }
    :standing => Run { text: "{word} ", style: Style { color } }
  }
}

fn signed(cents: Int) -> Text {
  if cents > 0 { "+{show_cents(cents)}" } else { show_cents(cents) }
}

fn standing(balance: Int) -> (Str, tui.Color) {
  if balance > 0 { return ("ahead", :green) }
  if balance < 0 { return ("behind", :red) }
  ("square", :usual)
}

fn portion_text(app: App, person: Size) -> Text {
  some(:counted(_, split)) = app.ledger.outcomes.get(app.cursor.row) else return ""
  if app.trip.receipts[app.cursor.row].cells[person] is :blank { return "· " }
  portion = split.portions[person]
  show_cents(portion.cents) + if portion.has_leftover { "*" } else { " " }
}

fn next_step(app: App) -> Str {
  if app.prompt is not none { return "Type your answer below, and press Enter." }
  if app.trip.friends.is_empty() { return "Press f to add the friends who went." }
  "Press a to add the first receipt."
}

fn summary(app: App) -> List<Run> {
  if not app.has_receipts() { return [Run { text: next_step(app) }] }
  row = app.cursor.row
  receipt = app.trip.receipts[row].value
  match app.ledger.outcomes[row] {
    :left_out(problem) => [
      Run {
        text: "Row {row + 1} isn't counted: {explain(problem, receipt)}.",
        style: Style { color: :yellow },
      },
    ]
    :counted(_, split) => {
      var runs: List<Run> = [
        Run { text: "Row {row + 1}: {working(receipt, split, app.trip.home)}" },
      ]
      if split.portions.any(portion => portion.has_leftover) {
        runs.push(Run { text: "  * has a leftover cent", style: Style { dim: true } })
      }

      runs
    }
  }
}

// Shows how the total comes about.
fn working(receipt: Receipt, split: Split, home: Str) -> Text {
  total = "{show_cents(split.total)} {home}"
  amount = show_cents(receipt.amount.units)
  with_tip = "{amount} + {show_cents(receipt.tip_cents())} tip"
  if receipt.currency == home {
    return if receipt.tip == no_tip { total } else { "{with_tip} = {total}" }
  }

  rate = receipt.rate else panic("a receipt that was split has a rate")
  paid = if receipt.tip == no_tip { amount } else { "({with_tip})" }
  "{paid} {receipt.currency} × {money.show_rate(rate)} = {total}"
}

fn explain(problem: Problem, receipt: Receipt) -> Text {
  match problem {
    :no_amount => "it needs an amount"
    :no_rate => "it needs a rate for {receipt.currency}"
    :nobody_joined => "nobody has a part in it"
    :fixed_too_high(cents) =>
      "the fixed amounts are {show_cents(cents)} {receipt.currency} too much"
    :fixed_too_low(cents) =>
      "{show_cents(cents)} {receipt.currency} is left, and nobody has a share"
    :too_large => "its total is over {show_cents(money.max_amount.units)}"
  }
}
