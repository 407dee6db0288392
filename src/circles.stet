// Finds circles: groups of friends whose balances cancel out, so that they can settle among
// themselves. A circle takes one line fewer than it has members, so more circles make a shorter
// list.

// The search looks at every subset of those who aren't square, so each person doubles its time.
const max_searched = 16

// Returns a circle's number for each person, with as many circles as there can be. If there are too
// many people to search, they're all in one.
pub fn find(balances: [Int]) -> List<Int> {
  claim result.size == balances.size

  var circles = List.filled(balances.size, 0)
  people = List.filled_by(balances.size, person => person).filter(person => balances[person] != 0)
  if people.size > max_searched { return circles }

  // Take people away in the best order. Whenever those who remain cancel out, a new circle begins.
  subsets = search(people.map(person => balances[person]))
  var remaining = subsets.size - 1, circle = 0
  for _ in people {
    subset = subsets[remaining]
    if subset.sum == 0 { circle += 1 }
    circles[people[subset.first_to_go]] = circle
    remaining -= 1 << subset.first_to_go
  }

  circles
}

// `circles` is the most that can be made from a subset's members, starting with `first_to_go`.
type Subset { sum: Int = 0, circles: Int = 0, first_to_go: Size = 0 }

// A subset's position in the result has a bit set for each of its members.
fn search(balances: [Int]) -> List<Subset> {
  require balances.size <= max_searched

  var subsets = List.filled(1 << balances.size, Subset {})
  for members in 1..subsets.size {
    for member, balance in balances {
      if (members & (1 << member)) == 0 { continue }
      others = subsets[members - (1 << member)]
      sum = others.sum + balance
      circles = if sum == 0 { others.circles + 1 } else { others.circles }
      if circles >= subsets[members].circles {
        subsets[members] = Subset { sum, circles, first_to_go: member }
      }
    }
  }

  subsets
}
