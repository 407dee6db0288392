// Draws the pages that have nothing to edit: the repayments and the help.
import unicode
import extra/term_ui as ui
import extra/tui { Style }
import ./app { App }
import ./money

const margin = 2
const scroll_bar_width = 1

// A shorter page needs its blank lines for the list.
const min_spacious_height = 12

pub fn show_repayments(app: App, width: Size, height: Size) {
  ledger = app.ledger.value
  payments = app.repayments()
  rows = payments.map(payment => {
    row: List<Text> = [
      payment.payer,
      "pays",
      payment.receiver,
      "{money.show_cents(payment.cents)} {app.trip.home}",
    ]
    row
  })

  gap: Size = if height >= min_spacious_height { 1 } else { 0 }
  ui.column(height: :fill, gap: gap, padding: (margin, gap), () => {
    if ledger.left_out_count() > 0 {
      ui.text(
        "This leaves out {ledger.left_out_count().with_noun("receipt", "receipts")}, marked ! in the grid. Don't pay yet.",
        style: Style { color: :yellow, bold: true },
      )
    }

    if payments.is_empty() { return ui.text("Nobody owes anything.") }
    ui.text(
      "{payments.size.with_noun("payment squares", "payments square")} everyone:",
      style: Style { bold: true },
    )
    ui.scroll("repayments", () => ui.text(lay_out(rows, width - 2 * margin - scroll_bar_width)))
  })
}

// A table's rows would run together if they wrapped, so then each gets a paragraph instead.
fn lay_out(rows: [List<Text>], width: Int) -> Text {
  aligned = unicode.format_table(rows, [:left, :left, :left, :right])
  if aligned.lines().all(line => tui.display_width(line) <= width) { return aligned.trim_end() }
  rows.map(row => row.join(" ")).join("\n\n")
}

const help = """
  Anywhere in the grid
    arrows, h j k l   move, as do Tab, Home, End, Page Up and Page Down
    Enter             edit the cell, or just type a number or a capital
    Backspace         clear an amount, a tip or a friend's cell
    a, x              add a receipt, or remove this one
    f, c              add friends, or change the home currency
    u, r              undo, or redo
    p, q              see the repayments, or quit

  In a friend's column
    2                 two shares of what the fixed amounts leave
    =12.50            a fixed amount in the row's currency, before the tip
    Space, e          join or leave the row, for this friend or for everyone
    n, X              rename this friend, or remove them

  A tip can be an amount or a percentage, and follows what each person had.
  A rate is what 1 of the row's currency costs in the home currency.
  """

pub fn show_help() {
  ui.column(padding: (margin, 1), () => ui.scroll("help", () => ui.text(help)))
}
