// Divides a total into whole cents, and remembers whose turn it is to take a cent that's left over.

pub type Weight = i128 where it >= 0

// `cents` includes the leftover cent, if there is one.
pub data Portion { cents: Size, has_leftover: Bool = false }

// Leftover cents are numbered from 1 as they're handed out. `last_turns` has the number of each
// person's latest, or 0 if they've had none.
pub type Rota { pub readonly last_turns: List<Int>, pub readonly turns: Int }
  claim every turn in @last_turns { turn <= @turns }

// Whether `person` comes before `other` in the line.
pub spec fn Rota.is_ahead(self, person: Int, other: Int) -> Bool {
  0 <= person < @last_turns.size
    and 0 <= other < @last_turns.size
    and (@last_turns[person] < @last_turns[other]
      or (@last_turns[person] == @last_turns[other] and person < other))
}

// Whether one person is ahead of another after a row. Someone who took a cent goes behind someone
// who didn't. If both took one, or neither did, they stay in the order that they were in.
pub spec fn is_ahead_after(was_ahead: Bool, took_one: Bool, other_took_one: Bool) -> Bool {
  if took_one == other_took_one { was_ahead } else { other_took_one }
}

pub fn Rota.new(people: Size) -> Rota {
  // The line starts in the order that the friends were added.
  claim result.last_turns.size == people
  claim every person in 0..people {
    every other in 0..people { result.is_ahead(person, other) == (person < other) }
  }

  Rota { last_turns: List.filled(people, 0), turns: 0 }
}

// Chooses `count` of the candidates, and sends them to the back of the line.
fn Rota.take_turns(edit self, is_candidate: [Bool], count: Size) -> List<Bool> {
  require is_candidate.size == @last_turns.size
  proved require count <= is_candidate.count(it => it)

  claim result.size == is_candidate.size and @last_turns.size == is_candidate.size
  claim result.count(it => it) == count
  claim every person, is_chosen in result {
    if is_chosen {
      is_candidate[person] and @last_turns[person] > old @turns
    } else {
      @last_turns[person] == (old @last_turns)[person]
    }
  }

  claim every person, is_chosen in result {
    every other in 0..result.size {
      if is_chosen and is_candidate[other] and not result[other] {
        (old self).is_ahead(person, other)
      }
    }
  }

  claim every person, is_chosen in result {
    every other in 0..result.size {
      @is_ahead(person, other)
        == is_ahead_after((old self).is_ahead(person, other), is_chosen, result[other])
    }
  }

  var is_chosen = List.filled(is_candidate.size, false)
  people = List.filled_by(is_candidate.size, person => person)
  for _ in 0..count {
    waiting = people.filter(person => is_candidate[person] and not is_chosen[person])
    next = waiting.min_by(person => @last_turns[person]) else panic("there are enough candidates")
    is_chosen[next] = true
    @turns += 1
    @last_turns[next] = @turns
  }

  is_chosen
}

// Whether `cents` is less than a cent away from the exact part `total * weight / whole`.
pub spec fn is_within_a_cent(cents: Int, total: Int, weight: Int, whole: Int) -> Bool {
  (cents - 1) * whole < total * weight < (cents + 1) * whole
}

spec fn is_rounded_down(quotient: Int, has_fraction: Bool, dividend: Int, divisor: Int) -> Bool {
  quotient * divisor <= dividend < quotient * divisor + divisor
    and has_fraction == (quotient * divisor < dividend)
}

// Gives each person their exact part of the total, rounded down. The cents that are left go to
// those who were rounded down, starting with whoever has gone longest without one.
pub fn Rota.divide(edit self, total: Size, weights: [Weight]) -> List<Portion> {
  require weights.size == @last_turns.size
  proved require weights.sum() > 0

  claim result.size == weights.size and @last_turns.size == weights.size
  claim result.sum(portion => portion.cents) == total
  claim every person, portion in result {
    is_within_a_cent(portion.cents, total, weights[person], weights.sum())
  }

  // A leftover cent is marked on just those who pay more than their exact part.
  claim every person, portion in result {
    portion.has_leftover == (portion.cents * weights.sum() > total * weights[person])
  }

  // They go to the back of the line, and everyone else keeps their place.
  claim every person, portion in result {
    if portion.has_leftover {
      @last_turns[person] > old @turns
    } else {
      @last_turns[person] == (old @last_turns)[person]
    }
  }

  // Two who take a cent together rejoin the line in the order that they left it.
  claim every person, portion in result {
    every other in 0..result.size {
      @is_ahead(person, other) == is_ahead_after(
        (old self).is_ahead(person, other),
        portion.has_leftover,
        result[other].has_leftover,
      )
    }
  }

  // They were ahead of everyone who pays less than their exact part.
  claim every person, portion in result {
    every other in 0..result.size {
      if portion.has_leftover and result[other].cents * weights.sum() < total * weights[other] {
        (old self).is_ahead(person, other)
      }
    }
  }

  whole: i128 = weights.sum()
  var rounded_down = List<Size>(), has_fraction = List<Bool>()
  for person, weight in weights {
    // Each fraction is under a cent, so there are never more cents left than people to take them.
    invariant rounded_down.sum() * whole <= total * weights[..person].sum()
    invariant total * weights[..person].sum()
      <= (rounded_down.sum() + has_fraction.count(it => it)) * whole
    invariant every done in 0..person {
      is_rounded_down(rounded_down[done], has_fraction[done], total * weights[done], whole)
    }

    rounded_down.push(Size(total * weight / whole))
    has_fraction.push(total * weight % whole != 0)
  }

  is_chosen = @take_turns(has_fraction, total - rounded_down.sum())
  var portions = List<Portion>()
  for person, has_leftover in is_chosen {
    invariant portions.sum(portion => portion.cents)
      == rounded_down[..person].sum() + is_chosen[..person].count(it => it)
    invariant every done in 0..person {
      portions[done].has_leftover == is_chosen[done]
        and portions[done].cents == rounded_down[done] + if is_chosen[done] { 1 } else { 0 }
    }

    cents = if has_leftover { rounded_down[person] + 1 } else { rounded_down[person] }
    portions.push(Portion { cents, has_leftover })
  }

  portions
}
