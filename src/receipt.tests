fn bill(amount: Amount, cells: [Cell], tip: Amount = 0, rate: Rate? = 1) -> Receipt {
  Receipt { title: "Dinner", payer: 0, amount, tip: :money(tip), currency: "EUR", rate, cells }
}

fn cents(receipt: Receipt) -> List<Size> {
  var turns = Rota.new(receipt.cells.size)
  receipt.split(edit turns).portions.map(portion => portion.cents)
}

test "shares divide what the fixed amounts leave" {
  expect cents(bill(100, [:fixed(40), :shares(2), :blank, :shares(1)])) == [4000, 4000, 0, 2000]
  expect cents(bill(100, [:fixed(40), :fixed(60)])) == [4000, 6000]
  expect cents(bill(100, [:fixed(100), :shares(1)], tip: 5)) == [10500, 0]
}

test "the tip follows what people had, whether that's fixed or shared" {
  expect cents(bill(100, [:fixed(40), :shares(2), :blank, :shares(1)], tip: 15))
    == [4600, 4600, 0, 2300]
}

test "a fixed amount is in the receipt's currency" {
  expect cents(bill(3000, [:fixed(1000), :shares(1)], rate: 0.0066)) == [660, 1320]
}

test "a leftover cent skips a blank, and a fixed amount that's exact" {
  expect cents(bill(22.51, [:blank, :fixed(12.50), :shares(1), :shares(1)])) == [0, 1250, 501, 500]
}

test "a receipt that can't be split says why" {
  expect cents(bill(0, [:shares(1)], tip: 5)) fails :no_amount
  expect cents(bill(10, [:shares(1)], rate: none)) fails :no_rate
  expect cents(bill(10, [:blank, :blank])) fails :nobody_joined
  expect cents(bill(10, [:fixed(12), :shares(1)])) fails :fixed_too_high(200)
  expect cents(bill(10, [:fixed(7), :blank])) fails :fixed_too_low(300)
  expect cents(bill(money.max_amount, [:shares(1)], tip: 0.01)) fails :too_large
}

test "the largest amount is split among a crowd with the most shares" {
  cells = [Cell.fixed(9_000_000_000)] + List.filled(1000, Cell.shares(max_shares))
  expect cents(bill(money.max_amount, cells)).sum() == money.max_amount.units
}
