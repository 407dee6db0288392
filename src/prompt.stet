// The questions that are asked on the bottom line, and what their answers do.
import unicode
import ./answer { Answer, Wording, ask_for_currency, ask_for_friend, ask_for_rate }
import ./app { App }
import ./field
import ./money { Currency, Money }
import ./payment { Payment }
import ./payment_form { Form }
import ./repayments { LineToPay }

pub type Question =
  | cell  // The one at the cursor, which stays there until the prompt closes.
  | new_title
  | new_payer
  | new_amount
  | new_friend
  | rename(Size)
  | home_currency
  | confirm_home(Currency)
  | pay_line(LineToPay)
  | payment(Form)

pub data Prompt { question: Question, draft: Text = "" }

pub fn wording(app: App, question: Question) -> Wording {
  match question {
    :cell | :new_payer | :new_amount => cell_wording(app)
    :new_title => Wording { label: "New receipt", hint: "What was it for?" }
    :new_friend => Wording {
      label: "New friend",
      hint: "One name at a time. An empty one ends the list.",
    }
    :rename(person) => Wording {
      label: "New name",
      hint: "Their cells stay as they are.",
      offer: :text(app.trip.friends[person]),
    }
    :home_currency => Wording {
      label: "Home currency",
      hint: if app.has_receipts_or_payments() {
        "Changing this clears the rates, for you to enter again."
      } else {
        "Three letters, like EUR. You'll repay each other in this."
      },
      offer: :text(app.trip.home),
    }
    :confirm_home(home) => Wording {
      label: "Change {app.trip.home} to {home}",
      hint: "The rates will be cleared. Type yes to go ahead.",
    }
    :pay_line(line) => Wording {
      label: "Amount paid in {app.trip.home}",
      hint: "An empty answer means all of it.",
      offer: :text(Money.units(line.cents).text()),
    }
    :payment(form) => form.wording(app.trip.value)
  }
}

fn cell_wording(app: App) -> Wording {
  receipt = app.trip.receipts[app.cursor.row]
  currency = receipt.currency
  match app.field() {
    :title => Wording { label: "Receipt", hint: "What was it for?" }
    :payer => ask_for_friend("Paid by", receipt.payer)
    :amount => Wording { label: "Amount in {currency}", hint: "Leave out the tip." }
    :tip => Wording { label: "Tip in {currency}", hint: "An amount like 4.50, or 10%." }
    :currency => ask_for_currency(currency)
    :rate => ask_for_rate(currency, app.trip.home, none)
    :friend(person) => Wording {
      label: app.trip.friends[person],
      hint: "Shares like 2, a fixed amount of {currency} like =12.50, or nothing.",
    }
  }
}

pub fn ask(edit app: App, question: Question) { app.prompt = Prompt { question } }

// Starts to edit the cursor's cell, from its own text unless `start` is to replace that.
pub fn edit_cell(edit app: App, start: Str? = none) {
  require app.has_receipts()

  // A payer or a currency is replaced and not corrected, so there's nothing to start from.
  field = app.field()
  current = if field is :payer | :currency {
    ""
  } else {
    field.text_in(app.trip.value, app.cursor.row)
  }

  app.prompt = Prompt { question: :cell, draft: start else current }
}

// Asks how much was paid of the line at this position on the repayments page.
pub fn pay_line(edit app: App, index: Size, start: Str = "") {
  // I'm never asked about another line than the one that the page has there.
  claim if (old app).repayments() returns shown {
    app.prompt?.question is some(:pay_line(line))
      and shown[index].payer == app.trip.friends[line.from]
      and shown[index].receiver == app.trip.friends[line.to]
      and shown[index].cents == line.cents
  }

  lines = repayments.in_name_order(app.still_to_pay(), app.trip.friends)
  app.prompt = Prompt { question: :pay_line(lines[index]), draft: start }
}

// After a Refusal, the prompt stays open so that the answer can be corrected.
pub fn submit(edit app: App) {
  prompt = app.prompt else panic("a prompt is open")
  answer = Answer(unicode.trim(prompt.draft), wording(app, prompt.question).offer)
  next = apply(edit app, prompt.question, answer)
  app.prompt = next.map(question => Prompt { question })
}

// Submits a cell's answer, and moves within its column unless another question follows.
pub fn submit_and_move(edit app: App, rows: Int) {
  start = app.cursor
  submit(edit app)
  if app.prompt is none { app.move_to(start.row + rows, start.column) }
}

// The only friend that a cell offers is its own payer, so taking that offer changes nothing.
fn enter_in_cell(edit app: App, answer: Answer) {
  if answer is not :friend(_) { app.enter(answer.as_text()) }
}

spec fn is_yes(answer: Answer) -> Bool { answer is :text(text) and text.lower_ascii() == "yes" }

// Returns the question that follows, if any.
fn apply(edit app: App, question: Question, answer: Answer) -> Question? {
  // Once there are receipts or payments, the home currency changes only on a yes to a question that
  // names it.
  claim if old app.trip.receipts.size + old app.trip.payments.size > 0
      and app.trip.home != old app.trip.home {
    question == :confirm_home(app.trip.home) and is_yes(answer)
  }

  // The first answer costs me no rate, and nor does a second that isn't yes.
  claim if question is :home_currency {
    app.trip.receipts == old app.trip.receipts and app.trip.payments == old app.trip.payments
  }

  claim if question is :confirm_home(home) {
    if is_yes(answer) { app.trip.home == home } else { app.trip == old app.trip }
  }

  // Only a payment's last answer touches the trip, so Esc has nothing to take back.
  claim if question is :payment(_) | :pay_line(_) and (fails or result is not none) {
    app.trip == old app.trip
  }

  match question {
    :cell => {
      enter_in_cell(edit app, answer)
      needs_rate = app.field() is :currency and app.trip.receipts[app.cursor.row].rate is none
      app.move_by(0, 1)
      if needs_rate { return :cell }
    }
    :new_title => {
      app.add_receipt(answer.as_text())
      return :new_payer
    }
    :new_payer | :new_amount => {
      enter_in_cell(edit app, answer)
      app.move_by(0, 1)
      if question is :new_payer { return :new_amount }
    }
    :new_friend => if not answer.as_text().is_empty() {
      app.add_friend(answer.as_text())
      return :new_friend
    }
    :rename(person) => app.rename_friend(person, answer.as_text())
    :home_currency => {
      home = field.read_currency(answer.as_text())
      if app.has_receipts_or_payments() and home != app.trip.home { return :confirm_home(home) }
      app.set_home(home)
      if app.trip.friends.is_empty() { return :new_friend }
    }
    :confirm_home(home) => if answer.as_text().lower_ascii() == "yes" { app.set_home(home) }
    :pay_line(line) => {
      amount = field.read_amount_paid(answer.as_text())
      app.record_payment(Payment {
        from: line.from,
        to: line.to,
        amount,
        currency: app.trip.home,
        rate: 1,
      })
    }
    :payment(form) => match form.answer(app.trip.value, answer) {
      :next(step) => return :payment(Form { ..form, step })
      :done(payment) => if form.correcting is some(index) {
        app.correct_payment(index, payment)
      } else {
        app.record_payment(payment)
        app.move_to_entry(:payment(app.trip.payments.size - 1))
      }
    }
  }

  none
}
