// Draws the grid of receipts against friends.
import extra/term_ui as ui
import extra/tui { Run, Style }
import ./app { App }
import ./field { Field }
import ./sheet { Column }

pub const min_rows = 2  // The headings, and the cursor's row.

pub fn heading_style(is_current: Bool) -> Style {
  Style { bold: true, color: if is_current { :cyan } else { :usual } }
}

pub fn show(edit app: App) {
  ui.canvas((edit frame) => {
    room = max(frame.rows - 1, 0)
    rows = app.grid_scroll.follow_row(app.cursor.row, app.trip.receipts.size, room)
    columns = app.fields().map(field => Column {
      cells: [Run { text: heading(app, field), style: heading_style(field == app.field()) }]
        + rows.map(row => cell(app, row, field)),
      align: if field is :title | :payer { :left } else { :right },
    })

    sheet.draw(
      edit frame,
      columns[0],
      columns[1..],
      max(app.cursor.column - 1, 0),
      edit app.grid_scroll,
    )
  })
}

fn heading(app: App, field: Field) -> Text {
  match field {
    :title => "Receipt"
    :payer => "Payer"
    :amount => "Amount"
    :tip => "Tip"
    :currency => "Cur"
    :rate => "Rate"
    :friend(person) => app.short_names.value[person]
  }
}

fn cell(app: App, row: Size, field: Field) -> Run {
  entered = field.text_in(app.trip.value, row)
  is_left_out = app.ledger.outcomes[row] is :left_out(_)
  text = match field {
    :title => {
      number = "{row + 1}".pad_start("{app.trip.receipts.size}".size)
      if is_left_out { "{number}!{entered}" } else { "{number} {entered}" }
    }
    :payer => app.short_names.value[app.trip.receipts[row].payer]
    _ if entered.is_empty() => "·"
    else => entered
  }

  is_selected = row == app.cursor.row and field == app.field()
  is_home = field is :currency | :rate and app.trip.receipts[row].currency == app.trip.home
  Run {
    text,
    style: Style {
      color: if is_left_out { :yellow } else { :usual },
      dim: (entered.is_empty() or is_home) and not is_selected,
      reverse: is_selected,
    },
  }
}
