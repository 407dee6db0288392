// One row of the grid, and how its total is split.
import json { Json }
import ./money { Amount, Currency, Rate, Tip, no_tip }
import ./rota { Portion, Rota, Weight }

pub const max_shares = 999
pub type Shares = Int where 1 <= it <= max_shares

// A fixed amount is in the receipt's currency, before the tip.
pub type Cell = blank | shares(Shares) | fixed(Amount)

pub data Receipt {
  title: Text,
  payer: Size,     // A position among the friends, as in `cells`.
  amount: Amount,  // Before the tip.
  tip: Tip = no_tip,
  currency: Currency,
  rate: Rate?,  // None until someone enters it.
  cells: List<Cell>,
} where tip.fits(amount), "has a tip that's too large"

pub Receipt is Json {
  version = 2

  fn upgrade(take old: ReceiptV1) -> Receipt {
    ReceiptV1 { title, payer, amount, tip, currency, rate, cells } = take old
    Receipt { title, payer, amount, tip: :money(tip), currency, rate, cells }
  }
}

// A receipt in a file that was saved when every tip was money.
data ReceiptV1 {
  title: Text,
  payer: Size,
  amount: Amount,
  tip: Amount = 0,
  currency: Currency,
  rate: Rate?,
  cells: List<Cell>,
}

pub ReceiptV1 is Json

// Why a receipt can't be split yet. A difference is in cents of the receipt's currency.
pub type Problem =
  | no_amount
  | no_rate
  | nobody_joined
  | fixed_too_high(Int)
  | fixed_too_low(Int)
  | too_large

// In cents of the home currency, with the tip.
pub data Split { total: Size, portions: List<Portion> }

// In the receipt's own currency.
pub fn Receipt.tip_cents(self) -> Size {
  claim money.comes_to(@tip, @amount, result) and result <= money.max_amount.units

  Size(@tip.cents_on(@amount))
}

fn Cell.share_count(self) -> Size {
  if self is :shares(count) { count } else { 0 }
}

fn Cell.fixed_cents(self) -> Size {
  if self is :fixed(amount) { amount.units } else { 0 }
}

spec fn all_shares(receipt: Receipt) -> Int {
  receipt.cells.sum(cell => if cell is :shares(count) { count } else { 0 })
}

// What remains of the amount once the fixed amounts have come off.
spec fn remainder(receipt: Receipt) -> Int {
  receipt.amount.units
    - receipt.cells.sum(cell => if cell is :fixed(amount) { amount.units } else { 0 })
}

// What someone had is `had(receipt, cell) / parts(receipt)` cents of the receipt's currency.
pub spec fn parts(receipt: Receipt) -> Int { max(all_shares(receipt), 1) }

pub spec fn had(receipt: Receipt, cell: Cell) -> Int {
  match cell {
    :blank => 0
    :shares(count) => remainder(receipt) * count
    :fixed(amount) => amount.units * parts(receipt)
  }
}

spec fn is_accounted_for(receipt: Receipt) -> Bool {
  receipt.amount > 0
    and (remainder(receipt) == 0 or (remainder(receipt) > 0 and all_shares(receipt) > 0))
}

// Returns a weight for each person, in proportion to what they had.
fn Receipt.weights(self) -> List<Weight> {
  claim succeeds == is_accounted_for(self)
  claim if succeeds {
    result.size == @cells.size
      and result.sum() == @amount.units * parts(self)
      and every person, cell in @cells { result[person] == had(self, cell) }
  }

  if @amount == 0 { fail Problem.no_amount }
  shares = @cells.sum(cell => cell.share_count())
  fixed = @cells.sum(cell => cell.fixed_cents())
  rest = @amount.units - fixed
  if shares == 0 and fixed == 0 { fail Problem.nobody_joined }
  if rest < 0 { fail Problem.fixed_too_high(-rest) }
  if rest > 0 and shares == 0 { fail Problem.fixed_too_low(rest) }

  // One share is `rest / shares`. Scaling everything by `shares` keeps that exact.
  scale = max(shares, 1)
  var weights = List<Weight>()
  for person, cell in @cells {
    invariant weights.sum()
      == rest * @cells[..person].sum(done => done.share_count())
        + scale * @cells[..person].sum(done => done.fixed_cents())

    weights.push(i128(rest) * cell.share_count() + i128(scale) * cell.fixed_cents())
  }

  weights
}

// Whether the receipt has all that it needs to be split.
pub spec fn is_complete(receipt: Receipt) -> Bool {
  is_accounted_for(receipt)
    and receipt.rate is some(rate)
    and money.can_convert(receipt.amount.units + receipt.tip_cents(), rate)
}

// The total is the amount and the tip at the receipt's rate, and the portions add up to it.
pub spec fn adds_up(receipt: Receipt, split: Split) -> Bool {
  receipt.rate is some(rate)
    and money.is_converted(receipt.amount.units + receipt.tip_cents(), rate, split.total)
    and split.portions.sum(portion => portion.cents) == split.total
}

pub spec fn spares_blanks(receipt: Receipt, split: Split) -> Bool {
  split.portions.size == receipt.cells.size and every person, cell in receipt.cells {
    if cell is :blank { split.portions[person].cents == 0 }
  }
}

// Each person's part of the total, and so of the tip, is their part of the amount.
pub spec fn is_proportional(receipt: Receipt, split: Split) -> Bool {
  split.portions.size == receipt.cells.size and every person, cell in receipt.cells {
    rota.is_within_a_cent(
      split.portions[person].cents,
      split.total,
      had(receipt, cell),
      receipt.amount.units * parts(receipt),
    )
  }
}

// Above zero if someone pays more than their exact part of the total, and below if they pay less.
pub spec fn rounding(receipt: Receipt, split: Split, person: Int) -> Int {
  cell = receipt.cells.get(person) else return 0
  portion = split.portions.get(person) else return 0
  portion.cents * (receipt.amount.units * parts(receipt)) - split.total * had(receipt, cell)
}

// A leftover cent is marked on just those who pay more than their exact part.
pub spec fn marks_leftovers(receipt: Receipt, split: Split) -> Bool {
  every person, portion in split.portions {
    portion.has_leftover == (rounding(receipt, split, person) > 0)
  }
}

// The tip and the conversion go into one total, so that each portion is rounded only once.
pub fn Receipt.split(self, edit turns: Rota) -> Split {
  require turns.last_turns.size == @cells.size

  claim succeeds == is_complete(self)
  claim if succeeds { adds_up(self, result) }
  claim if succeeds { spares_blanks(self, result) }
  claim if succeeds { is_proportional(self, result) }
  claim if succeeds { marks_leftovers(self, result) }

  // Leftover cents go by the line that's passed in, which then moves on for the next receipt.
  claim if succeeds {
    every person, portion in result.portions {
      every other in 0..@cells.size {
        if portion.has_leftover and rounding(self, result, other) < 0 {
          (old turns).is_ahead(person, other)
        }
      }
    }
  }

  claim if succeeds {
    every person, portion in result.portions {
      every other in 0..@cells.size {
        turns.is_ahead(person, other) == rota.is_ahead_after(
          (old turns).is_ahead(person, other),
          portion.has_leftover,
          result.portions[other].has_leftover,
        )
      }
    }
  }

  claim if fails { turns == old turns }
  claim turns.last_turns.size == @cells.size

  weights = @weights()
  rate = @rate else fail Problem.no_rate
  total = money.convert(@amount.units + @tip_cents(), rate) else fail Problem.too_large
  Split { total, portions: turns.divide(total, weights) }
}
