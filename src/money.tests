test "an amount has at most two places" {
  expect read_amount("12") == 12.00
  expect read_amount("12.5") == 12.50
  expect read_amount(".5") == 0.50
  expect read_amount("9999999999.99") == max_amount
  expect read_amount(each("", "-1", "1.005", "1,250", "ten", "10000000000")) is none
}

// Every text of up to five of these characters.
fn spellings() -> List<Text> {
  var texts: List<Text> = [""]
  for _ in 0..5 {
    texts = texts.flat_map(text => "05.,eE+-".char_list().map(char => "{text}{char}"))
    texts.push("")
  }

  texts
}

// Gives "05.50" and "5.5" the same spelling, and "5" and "5.00" too.
fn without_spare_zeros(text: Str) -> Text {
  pointed = if text.contains(".") { "{text}" } else { "{text}." }
  pointed.trim_chars("0")
}

// What a typed tip comes to, if it can be read and is within the limit.
fn tip_on(typed: Str, bill: Amount) -> Amount? {
  tip = try read_tip(typed)
  if tip.fits(bill) { Amount(Money.units(Int(tip.cents_on(bill)))) } else { none }
}

test "a number that's accepted has the digits that were typed, and no more places than it keeps" {
  for typed in spellings() {
    places = (typed.cut('.').1 else "").size
    for amount in [read_amount(typed), tip_on(typed, 100), tip_on("{typed}%", 100)] {
      if amount is some(accepted) {
        expect without_spare_zeros(accepted.text()) == without_spare_zeros(typed) and places <= 2
      }
    }

    if read_rate(typed) is some(rate) {
      expect without_spare_zeros(rate.text()) == without_spare_zeros(typed)
    }
  }
}

test "any amount can be typed, with or without its last zeros" (amount: Amount) {
  expect read_amount(amount.text()) == amount
  expect read_amount(amount.text().without_trailing_zeros()) == amount
}

test "a rate is above zero" {
  expect read_rate("0.0000391") == 0.0000391
  expect read_rate(each("", "0", "-1", "0.00000000001", "100000001")) is none
}

test "a currency is three letters, in either case" {
  expect read_currency("eur") == "EUR"
  expect read_currency(each("", "EU", "EURO", "E1R", "€")) is none
}

test "a tip is an amount or a percentage" {
  expect tip_on("4", 80.00) == 4.00
  expect tip_on("12.5%", 80.00) == 10.00
  expect tip_on("10 %", 0.05) == 0.01
  expect tip_on(each("%", "-5%", "101%"), max_amount) is none
}

test "a tip that's shown reads back" (tip: Tip) { expect read_tip(show_tip(tip)) == tip }

test "amounts and rates are shown as people write them" {
  expect show_cents(-123456) == "-1,234.56" and show_cents(5) == "0.05"
  expect show_rate(1.085) == "1.085" and show_rate(100) == "100"
}

test "a rate that's shown reads back" (rate: Rate) { expect read_rate(show_rate(rate)) == rate }

test "a conversion rounds to the nearest cent, and half a cent goes up" {
  expect convert(10000, 1.085) == 10850
  expect convert(1, 0.5) == 1 and convert(1, 0.4999999999) == 0
  expect convert(max_amount.units, 1) == max_amount.units
  expect convert(max_amount.units, 100_000_000) is none
}
