// Draws the help.
import extra/term_ui as ui

const margin = 2

const text = """
  Anywhere in the grid
    arrows, h j k l   move, as do Tab, Home, End, Page Up and Page Down
    Enter             edit the cell, or just type a number or a capital
    Backspace         clear an amount, a tip or a friend's cell
    a, x              add a receipt, or remove this one
    f, c              add friends, or change the home currency
    u, r              undo, or redo
    p, q              see the repayments, or quit

  In a friend's column
    2                 two shares of what the fixed amounts leave
    =12.50            a fixed amount in the row's currency, before the tip
    Space, e          join or leave the row, for this friend or for everyone
    n, X              rename this friend, or remove them

  On the repayments page, where the arrows, u and r also work
    Enter             record a line that's still to pay, or correct a payment
    a, x              record any payment, or remove this one

  A tip can be an amount or a percentage, and follows what each person had.
  A rate is what 1 of the row's currency costs in the home currency.
  """

pub fn show() {
  ui.column(padding: (margin, 0), () => ui.scroll("help", () => ui.text(text)))
}
