import ./model
import ./money { Money }
import ./samples { dollars, hotel }

fn App.lines(self) -> List<Text> {
  @repayments().map(line => "{line.payer} {line.receiver} {Money.units(line.cents)}")
}

fn App.reopened(self) -> App { App.new(Trip.from_json(@trip.value.to_json())) }

// Two payments could square everyone after this one.
fn hotel_after_30() -> App {
  var app = App.new(hotel())
  app.record_payment(dollars(3, 0, 30))
  app
}

const list_after_30: List<Text> = ["Cat Ann 10.00", "Cat Ben 60.00", "Dan Ann 60.00"]

test "a part payment shrinks its line, even if a shorter list is then possible" {
  var app = hotel_after_30()
  expect app.lines() == list_after_30 and app.reopened().lines() == list_after_30
  expect repayments.plan(app.ledger.value.balances()).size == 2
  app.undo()
  expect app.trip.value == hotel()
}

test "a payment that's worth nothing, or isn't counted, leaves the list alone" {
  var app = hotel_after_30()
  (from, to) = each((3, 0), (0, 1))
  (amount, rate) = each((Money.units(1), money.Rate(0.1)), (money.max_amount, money.Rate(2)))
  app.record_payment(Payment { from, to, amount, currency: "EUR", rate })
  expect app.lines() == list_after_30
}

test "a payment that fits no line gives the shortest list, until it's removed" {
  var app = hotel_after_30()
  app.record_payment(dollars(1, 0, 10))
  expect app.lines() == ["Cat Ben 70.00", "Dan Ann 60.00"]
  app.remove_payment(1)
  expect app.lines() == list_after_30
}

test "a trip with no payments has its own list, whatever was kept" {
  var app = hotel_after_30()
  app.remove_payment(0)
  app.change(trip => {
    trip.add_receipt("Cash")
    trip.replace_receipt(2, Receipt {
      ..trip.receipts[2].value,
      payer: 3,
      amount: 30,
      cells: [:shares(1), :blank, :blank, :blank],
    })
  })

  expect app.lines() == ["Cat Ann 70.00", "Dan Ben 60.00"]
}

test "removing a friend doesn't bring back an old list that had them" {
  var app = App.new(hotel())
  app.add_friend("Eve")
  app.change(
    trip => trip.add_payment(
      dollars(3, 0, 30),
      [LineToPay { from: 4, to: 0, cents: 500 }] + hotel_after_30().trip.kept_list,
    )
  )

  before = app.lines()
  app.remove_friend(4)
  expect app.lines() == before and before.size == 2
}

test "a list in a file is ignored if it's wrong, or has a loop" {
  text = hotel_after_30().trip.value.to_json()
  kept_list = each(
    `[]`,
    `[{"from":2,"to":0,"cents":7000}]`,
    `[{"from":2,"to":0,"cents":7000},{"from":3,"to":9,"cents":6000}]`,
    `[{"from":2,"to":0,"cents":9223372036854775807},{"from":2,"to":0,"cents":1}]`,
    `[{"from":2,"to":3,"cents":7000},{"from":3,"to":0,"cents":7000},{"from":3,"to":1,"cents":6000}]`,
    `[{"from":2,"to":0,"cents":3500},{"from":2,"to":1,"cents":3500},`
      + `{"from":3,"to":0,"cents":3500},{"from":3,"to":1,"cents":2500}]`,
  )
  edited = text.cut_text(`"kept_list"`).0 + `"kept_list":` + kept_list + "}"
  expect App.new(Trip.from_json(edited)).lines() == ["Cat Ann 70.00", "Dan Ben 60.00"]
}

type Step =
  | pay_part(line: u8, cents: u16)
  | pay_all(line: u8)
  | pay_abroad(line: u8, cents: u16)
  | hand_over(model.Handover)
  | remove_payment(u8)
  | change_amount(u16)
  | retitle
  | add_friend
  | rename(u8)
  | remove_friend(u8)
  | reopen

// Pays this line, and returns what the list should then be.
fn App.pay(edit self, index: Size, cents: Int, is_abroad: Bool) -> List<NamedLine> {
  var lines = @repayments()
  from = @trip.friends.find(lines[index].payer) else panic("the payer is a friend")
  to = @trip.friends.find(lines[index].receiver) else panic("the receiver is a friend")
  @record_payment(
    if is_abroad {
      Payment { from, to, amount: Money.units(2 * cents - 1), currency: "CHF", rate: 0.5 }
    } else {
      dollars(from, to, Money.units(cents))
    }
  )

  lines[index].cents -= cents
  lines.filter(line => line.cents != 0)
}

// Returns what the list should be after the step, or none if it may be a new one.
fn App.take_step(edit self, step: Step, new_name: Str) -> List<NamedLine>? {
  var lines = @repayments()
  match step {
    :pay_part(line, cents) | :pay_abroad(line, cents) => if not lines.is_empty() {
      index = line % lines.size
      return @pay(index, 1 + cents % lines[index].cents, step is :pay_abroad(_, _))
    }
    :pay_all(line) => if not lines.is_empty() {
      return @pay(line % lines.size, lines[line % lines.size].cents, false)
    }
    :hand_over(handover) => if @trip.friends.size >= 4 {
      @record_payment(handover.payment())
      return none
    }
    :remove_payment(index) => if @has_payments() {
      @remove_payment(index % @trip.payments.size)
      return none
    }
    :change_amount(cents) => {
      @change(trip => Field.amount.enter(edit trip, 0, "{Money.units(cents)}"))
      return none
    }
    :retitle => @change(trip => Field.title.enter(edit trip, 0, new_name))
    :add_friend => @add_friend(new_name)
    :rename(choice) => {
      person = choice % @trip.friends.size
      for edit line in lines {
        if line.payer == @trip.friends[person] { line.payer = new_name }
        if line.receiver == @trip.friends[person] { line.receiver = new_name }
      }

      // These names are plain ASCII, and start with a capital.
      lines.sort_by(line => (line.payer, line.receiver))
      @rename_friend(person, new_name)
    }
    :remove_friend(choice) => @remove_friend(choice % @trip.friends.size) catch _ {}
    :reopen => self = @reopened()
  }

  lines
}

fn App.check_list(self) {
  balances = @ledger.value.balances()
  lines = @repayments()
  expect lines.is_empty() or lines.size < balances.count(balance => balance != 0)
  for person, name in @trip.friends {
    sent = lines.filter(line => line.payer == name).sum(line => line.cents)
    received = lines.filter(line => line.receiver == name).sum(line => line.cents)
    expect sent == max(-balances[person], 0) and received == max(balances[person], 0)
  }
}

// Round amounts often cancel out, so that a new list would differ. Zed and Yan can be removed.
fn crowd(amounts: [u8; 5]) -> Trip {
  samples.trip_of(
    ["Zed", "Ann", "Ben", "Yan", "Cat", "Dan", "Eve", "Fay"],
    [
      "A | Ann | {1 + amounts[0] % 9} | | USD | 1 | | | | | 1 | | |",
      "B | Ben | {1 + amounts[1] % 9} | | USD | 1 | | | | | | 1 | |",
      "C | Ann | {1 + amounts[2] % 9} | | USD | 1 | | | | | | | 1 |",
      "D | Fay | {1 + amounts[3] % 9} | | USD | 1 | | | | | | 1 | 1 |",
      "E | Ben | {1 + amounts[4] % 9} | | USD | 1 | | | | | 1 | | | 1",
    ].map(row => row[..]),
  )
}

test "whatever came before, the list stays put, squares everyone, and comes back on undo" (
  amounts: [u8; 5],
  steps: [Step; 16],
) {
  var app = App.new(crowd(amounts))
  for number, step in steps {
    before = app
    expected = app.take_step(step, "P{number}")
    expect expected is none or expected == app.repayments()
    app.check_list()
    if app.trip != before.trip {
      var undone = copy app
      undone.undo()
      expect undone.repayments() == before.repayments()
    }
  }
}
