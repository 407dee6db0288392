fn planned(balances: [Int]) -> List<(Size, Size, Int)> {
  if balances.sum() != 0 { panic("a test's balances have to add up to zero") }
  plan(balances).map(payment => (payment.from, payment.to, payment.cents))
}

test "friends who are square pay nothing" {
  expect planned([]).is_empty() and planned([0, 0]).is_empty()
}

test "everyone repays a single payer, in the order of the columns" {
  expect planned([-100, 600, 0, -500]) == [(0, 1, 100), (3, 1, 500)]
}

test "a debt is divided when no one person is owed that much" {
  expect planned([-900, -100, 500, 500]) == [(0, 2, 500), (0, 3, 400), (1, 3, 100)]
}
