// Amounts, tips, currencies and rates: their ranges, and how they're read, shown and converted.

pub type Money = Decimal(2)
pub type Factor = Decimal(10)

// The upper ends are far beyond any receipt. They keep the arithmetic from overflowing.
pub const max_amount: Money = 9_999_999_999.99
pub type Amount = Money where 0 <= it <= max_amount

// A percentage has the same range and places as an amount.
pub type Tip = money(Amount) | percent(Amount)

pub const no_tip: Tip = :money(0)

// What one unit of a receipt's currency costs in the home currency.
pub type Rate = Factor where 0 < it <= 100_000_000

pub type Currency = Text where is_currency_code(it), "must be three capital letters"

fn is_currency_code(text: Str) -> Bool {
  text.size == 3 and text.bytes.all(letter => letter is 'A'..='Z')
}

// Whether there are only digits, and perhaps a point with at most this many of them after it.
fn is_plain_number(text: Str, places: Size) -> Bool {
  (whole, after_point) = text.cut('.')
  fraction = after_point else ""
  fraction.size <= places and (whole + fraction).bytes.all(byte => byte.is_digit())
}

// "1,250" and "1.250" are refused, since they mean different amounts in different countries.
pub fn read_amount(text: Str) -> Amount? {
  if is_plain_number(text, places: 2) { Amount.of(try Money.read(text)) } else { none }
}

pub fn read_rate(text: Str) -> Rate? {
  if is_plain_number(text, places: 10) { Rate.of(try Factor.read(text)) } else { none }
}

pub fn read_currency(text: Str) -> Currency? { Currency.of(text.upper_ascii()) }

// Reads an amount, or a percentage such as "12.5%".
pub fn read_tip(text: Str) -> Tip? {
  digits = text.strip_suffix("%") else return Tip.money(try read_amount(text))
  Tip.percent(try read_amount(digits.trim()))
}

pub fn show_cents(cents: Int) -> Text { Money.units(cents).text().with_commas() }

pub fn show_rate(rate: Rate) -> Text { rate.text().without_trailing_zeros() }

pub fn show_tip(tip: Tip) -> Text {
  match tip {
    :money(amount) => amount.text()
    :percent(percent) => "{percent.text().without_trailing_zeros()}%"
  }
}

// Whether the tip comes to `cents`. A percentage is to the nearest cent, with half a cent going up.
pub spec fn comes_to(tip: Tip, bill: Amount, cents: Int) -> Bool {
  match tip {
    :money(amount) => cents == amount.units
    :percent(percent) =>
      (2 * cents - 1) * 100 * 100 <= 2 * bill.units * percent.units < (2 * cents + 1) * 100 * 100
  }
}

// The result may be more than an amount can be.
pub fn Tip.cents_on(self, bill: Amount) -> i128 {
  claim comes_to(self, bill, result)

  match self {
    :money(amount) => amount.units
    :percent(percent) => (i128(bill.units) * percent.units + 5_000) / 10_000
  }
}

pub fn Tip.fits(self, bill: Amount) -> Bool { @cents_on(bill) <= max_amount.units }

const rate_scale = 10_000_000_000

// Whether `home` is `cents` times the rate, to the nearest cent, with half a cent going up.
pub spec fn is_converted(cents: Int, rate: Rate, home: Int) -> Bool {
  (2 * home - 1) * rate_scale <= 2 * cents * rate.units < (2 * home + 1) * rate_scale
}

pub spec fn can_convert(cents: Int, rate: Rate) -> Bool {
  2 * cents * rate.units < (2 * max_amount.units + 1) * rate_scale
}

// Returns none if the result would be more than `max_amount`.
pub fn convert(cents: Size, rate: Rate) -> Size? {
  claim if result is some(home) { is_converted(cents, rate, home) }
  claim (result is not none) == can_convert(cents, rate)

  // The claims above share `rate_scale` with the code, so this one pins it down.
  claim if rate == 1 and result is some(home) { home == cents }

  home = (i128(cents) * rate.units + rate_scale / 2) / rate_scale
  if home <= max_amount.units { Size(home) } else { none }
}
