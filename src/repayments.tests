fn planned(balances: [Int]) -> List<(Size, Size, Int)> {
  if balances.sum() != 0 { panic("a test's balances have to add up to zero") }
  plan(balances).map(line => (line.from, line.to, line.cents)).sorted()
}

test "friends who are square pay nothing" {
  expect planned([]).is_empty() and planned([0, 0]).is_empty()
}

test "everyone repays a single payer" {
  expect planned([-100, 600, 0, -500]) == [(0, 1, 100), (3, 1, 500)]
}

test "a debt is divided when no one person is owed that much" {
  expect planned([-900, -100, 500, 500]) == [(0, 2, 500), (0, 3, 400), (1, 3, 100)]
}

test "friends whose balances cancel out settle among themselves" {
  // Starting with the largest debt and the largest credit would take four lines.
  expect planned([-400, -300, -300, 600, 400]) == [(0, 4, 400), (1, 3, 300), (2, 3, 300)]
}

test "the lines are shown by payer, and then by receiver" {
  lines = [(0, 1), (2, 3), (0, 3), (2, 1)].map(((from, to)) => LineToPay { from, to, cents: 1 })
  sorted = in_name_order(lines, ["Eve", "Zoe", "Émile", "ben"])
  expect sorted.map(line => (line.from, line.to)) == [(2, 3), (2, 1), (0, 3), (0, 1)]
}

// Tries every way to pass the first person's whole balance on to someone else.
fn fewest_lines(balances: [Int]) -> Int {
  first = balances.first() else return 0
  if first == 0 { return fewest_lines(balances[1..]) }
  var fewest = balances.size
  for other in 1..balances.size {
    var rest = copy balances[1..]
    rest[other - 1] += first
    fewest = min(fewest, 1 + fewest_lines(rest))
  }

  fewest
}

// Small balances often cancel out.
type Small = Int where -6 <= it <= 6

test "no list could be shorter" (others: [Small; 6]) {
  var balances: List<Int> = others.map(balance => Int(balance))
  balances.push(-balances.sum())
  expect planned(balances).size == fewest_lines(balances)
}

test "the search covers sixteen people, and a larger crowd is still squared" {
  // These are two circles of three, and five pairs.
  sixteen: List<Int> = [-30, -30, 60, -29, -29, 58, -40, 40, -41, 41, -42, 42, -43, 43, -44, 44]
  expect planned(sixteen + [0]).size == 9
  expect planned(List.filled(200, -1) + [200]).size == 200
}
