// How the screen is laid out, and what each key does.
import extra/term_ui as ui
import extra/tui { Key, Run, Style }
import ./app { App, Entry, Page }
import ./footer
import ./grid
import ./help
import ./money
import ./payment_form { Form }
import ./prompt
import ./repayment_lists
import ./trip { Refusal }

const rows_per_page = 10

// This runs several times for each key, so it changes the trip only inside a handler.
pub fn show(edit app: App) {
  ui.intercept_keys(_ => {
    app.refusal = none
    false
  })

  ui.with_size(height: :fixed(1), (columns, _) => header(app, columns))
  ui.separator()
  match app.page {
    :receipts => receipts_page(edit app)
    :repayments => repayments_page(edit app)
    :help => {
      help.show()
      page_keys(edit app)
    }
  }
}

// On a narrow screen, the parts are left out one by one, so that the total is never cut.
fn header(app: App, columns: Size) {
  count = "{app.trip.receipts.size.with_noun("receipt", "receipts")}, "
  total = "{money.show_cents(app.ledger.value.total())} {app.trip.home}"
  tabs = Page.all.map(page => Run {
    text: "{page.title}  ",
    style: if page == app.page { Style { color: :cyan, bold: true } } else { Style { dim: true } },
  })

  warning = uncounted_warning(app, columns - total.size)
  spare = columns - warning.size - total.size
  ui.row(() => {
    if spare >= count.size + tabs.sum(tab => tab.text.size) {
      for tab in tabs { ui.label(tab.text, style: tab.style) }
    }

    ui.spacer()
    if spare >= 0 { ui.label(warning, style: Style { color: :yellow }) }
    if spare >= count.size { ui.label(count) }
    ui.label(total)
  })
}

// The grid has no mark for a payment, so the warning says what it counts, if there's room.
fn uncounted_warning(app: App, room: Int) -> Text {
  (receipts, payments) = (app.ledger.value.left_out_count(), app.trip.value.uncounted_payments())
  if receipts + payments == 0 { return "" }

  var named = "{payments.with_noun("payment", "payments")} not counted  "
  if receipts > 0 {
    named = "{receipts.with_noun("receipt", "receipts")} and {named}"
  }

  if payments > 0 and named.size <= room { named } else { "{receipts + payments} not counted  " }
}

// Esc or a page's own key goes back to the grid.
fn page_keys(edit app: App) {
  if app.page is not :receipts and ui.is_pressed(:escape, help: "back") { app.page = :receipts }
  if ui.is_pressed(:char('p'), help: if app.page is :repayments { "" } else { "repayments" }) {
    app.page = if app.page is :repayments { :receipts } else { :repayments }
  }

  if ui.is_pressed(:char('?'), help: if app.page is :help { "" } else { "help" }) {
    app.page = if app.page is :help { :receipts } else { :help }
  }

  if ui.is_pressed(:char('q'), help: "quit") { ui.quit() }
  ui.key_help()
}

fn receipts_page(edit app: App) {
  // The bottom lines get their room first, then the cursor's row, and then the footer.
  ui.with_size((columns, rows) => {
    grid.show(edit app)
    footer.show(edit app, columns, rows - grid.min_rows)
  })

  report_lines(app)
  if app.prompt is none { command_lines(edit app) } else { prompt_lines(edit app) }
}

fn report_lines(app: App) {
  ui.separator()
  if app.report is some(report) { ui.text(report, style: Style { color: :cyan }) }
}

fn repayments_page(edit app: App) {
  lines = app.repayments()
  repayment_lists.show(edit app, lines)
  report_lines(app)
  if app.prompt is not none { return prompt_lines(edit app) }

  entry = app.entry_near(app.entry_position(lines.size), lines.size)
  message_line(app, entry_hint(entry))
  entry_movement_keys(edit app, lines.size)
  if entry is some(selected) { entry_keys(edit app, selected) }
  if ui.is_pressed(:char('a'), help: "add payment") {
    if app.trip.friends.size >= 2 {
      prompt.ask(edit app, :payment(Form {}))
    } else {
      app.refusal = "A payment needs two friends. Add them in the grid."
    }
  }

  history_keys(edit app)
  page_keys(edit app)
  if entry is some(:line(index)) {
    // x is one of this page's commands, though it does nothing on a line.
    other_text(ignored: 'x', start => {
      app.move_to_entry(:line(index))
      prompt.pay_line(edit app, index, start)
    })
  }
}

fn entry_hint(entry: Entry?) -> Str {
  match entry {
    some(:line(_)) => "Arrows move. Enter records that this was paid, in whole or in part."
    some(:payment(_)) => "Arrows move. Enter corrects this payment, and x removes it."
    none => ""
  }
}

// The cursor may only be here because its own entry has gone, so a key first settles it here.
fn entry_keys(edit app: App, entry: Entry) {
  if ui.is_pressed(:enter) {
    app.move_to_entry(entry)
    match entry {
      :line(index) => prompt.pay_line(edit app, index)
      :payment(index) => prompt.ask(edit app, :payment(Form { correcting: index }))
    }
  }

  if entry is :payment(index) and ui.is_pressed(:char('x')) {
    app.move_to_entry(entry)
    app.remove_payment(index)
  }
}

fn entry_movement_keys(edit app: App, line_count: Size) {
  var position: Int? = none
  current = app.entry_position(line_count)
  if is_either_pressed(:down, :char('j')) { position = current + 1 }
  if is_either_pressed(:up, :char('k')) { position = current - 1 }
  if ui.is_pressed(:page_up) { position = current - rows_per_page }
  if ui.is_pressed(:page_down) { position = current + rows_per_page }
  if ui.is_pressed(:home) { position = 0 }
  if ui.is_pressed(:end) { position = Int.max_value() }
  if position is some(wanted) and app.entry_near(wanted, line_count) is some(entry) {
    app.move_to_entry(entry)
  }
}

// Makes a change, or shows why it was refused.
fn attempt(edit app: App, change: fn(edit App) fails Refusal) {
  change(edit app) catch refusal { app.refusal = refusal.message }
}

// Shows the refusal, or else the hint.
fn message_line(app: App, hint: Str) {
  match app.refusal {
    some(message) => ui.text(message, style: Style { color: :red, bold: true })
    none => ui.label(hint)
  }
}

fn prompt_lines(edit app: App) {
  question = app.prompt?.question else panic("a prompt is open")
  wording = prompt.wording(app, question)
  placeholder = wording.placeholder(app.trip.value)
  var is_submitted = false
  ui.row(gap: 1, () => {
    ui.label("{wording.label}:", style: Style { color: :cyan, bold: true }, width: :at_most(24))
    if edit app.prompt is some(open) {
      is_submitted = ui.text_input("answer", edit open.draft, placeholder: placeholder)
    }
  })

  message_line(app, "{wording.hint} Esc closes.")

  if ui.is_pressed(:tab) or is_submitted {
    attempt(edit app, current => prompt.submit(edit current))
  }

  if question is :cell | :new_amount {
    if ui.is_pressed(:up) {
      attempt(edit app, current => prompt.submit_and_move(edit current, -1))
    }

    if ui.is_pressed(:down) {
      attempt(edit app, current => prompt.submit_and_move(edit current, 1))
    }
  }

  if ui.is_pressed(:escape) { app.prompt = none }
}

fn command_lines(edit app: App) {
  message_line(app, cell_hint(app))
  movement_keys(edit app)
  if app.has_receipts() { cell_keys(edit app) }
  trip_keys(edit app)
  page_keys(edit app)
  if app.has_receipts() {
    other_text(ignored: ' ', start => prompt.edit_cell(edit app, start))
  }
}

// A paste starts an answer, and so does any character that no command has taken. If that were
// dropped, the rest of "$5" would be taken for 5, and the rest of "Alex" for commands.
fn other_text(ignored: Char, start_answer: fn(Str)) {
  ui.on_event(event => {
    match event {
      :key(:char(char), :plain) => if char != ignored { start_answer("{char}") }
      :paste(_) => start_answer(pasted_line(event))
      else => return false
    }

    true
  })
}

// What an empty `ui.text_input` would hold after this paste.
fn pasted_line(paste: tui.Event) -> Text {
  var editor = tui.Editor.new([])
  _ = editor.handle_event(paste)
  editor.text().trim_end_chars("\n").replace("\n", " ")
}

fn cell_hint(app: App) -> Str {
  if not app.has_receipts() { return "" }
  match app.field() {
    :title | :currency => "Arrows move. Enter edits."
    :payer => "Space picks the next payer. Enter takes a name."
    :amount | :tip | :rate => "Type a number, or press Enter to edit."
    :friend(_) => "Type 2 for shares or =12.50 for a fixed amount. Space joins or leaves."
  }
}

fn trip_keys(edit app: App) {
  if not app.trip.friends.is_empty() and ui.is_pressed(:char('a'), help: "add receipt") {
    prompt.ask(edit app, :new_title)
  }

  if app.has_receipts() and ui.is_pressed(:char('x')) { app.remove_receipt() }
  if ui.is_pressed(:char('f'), help: "add friend") { prompt.ask(edit app, :new_friend) }
  history_keys(edit app)
  if app.report is not none and ui.is_pressed(:escape, help: "OK") { app.report = none }
  if ui.is_pressed(:char('c')) { prompt.ask(edit app, :home_currency) }
  if app.friend() is some(person) {
    if ui.is_pressed(:char('n')) { prompt.ask(edit app, :rename(person)) }
    if ui.is_pressed(:char('X')) { attempt(edit app, current => current.remove_friend(person)) }
  }
}

fn history_keys(edit app: App) {
  if ui.is_pressed(:char('u'), help: "undo") { app.undo() }
  if ui.is_pressed(:char('r'), help: if app.page is :repayments { "redo" } else { "" }) {
    app.redo()
  }
}

fn cell_keys(edit app: App) {
  field = app.field()
  if ui.is_pressed(:enter) { prompt.edit_cell(edit app) }
  if field is :amount | :tip | :friend(_) and is_either_pressed(:backspace, :delete) {
    attempt(edit app, current => current.enter(""))
  }

  if field is :payer and ui.is_pressed(:char(' ')) { app.next_payer() }
  if field is :friend(person) {
    if ui.is_pressed(:char(' ')) { app.toggle_friend(person) }
    if ui.is_pressed(:char('e')) { app.toggle_everyone() }
  }
}

fn is_either_pressed(key: Key, other: Key) -> Bool { ui.is_pressed(key) or ui.is_pressed(other) }

fn movement_keys(edit app: App) {
  if is_either_pressed(:left, :char('h')) { app.move_by(0, -1) }
  if is_either_pressed(:down, :char('j')) { app.move_by(1, 0) }
  if is_either_pressed(:up, :char('k')) { app.move_by(-1, 0) }
  if is_either_pressed(:right, :char('l')) { app.move_by(0, 1) }
  if ui.is_pressed(:tab) { app.move_by(0, 1) }
  if ui.is_pressed(:tab, mods: :shift) { app.move_by(0, -1) }
  if ui.is_pressed(:page_up) { app.move_by(-rows_per_page, 0) }
  if ui.is_pressed(:page_down) { app.move_by(rows_per_page, 0) }
  if ui.is_pressed(:home) { app.move_to(app.cursor.row, 0) }
  if ui.is_pressed(:end) { app.move_to(app.cursor.row, Int.max_value()) }
}
