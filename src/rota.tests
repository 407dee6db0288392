fn Rota.cents(edit self, total: Size, weights: [Weight]) -> List<Size> {
  if weights.sum() == 0 { panic("a test's weights can't all be zero") }
  @divide(total, weights).map(portion => portion.cents)
}

test "a leftover cent goes to each person in turn" {
  var rota = Rota.new(3)
  expect rota.cents(1000, [1, 1, 1]) == [334, 333, 333]
  expect rota.cents(1000, [1, 1, 1]) == [333, 334, 333]
  expect rota.cents(1001, [1, 1, 1]) == [334, 333, 334]
  expect rota.cents(1000, [1, 1, 1]) == [333, 334, 333]
}

test "two who take a cent together keep their order, even if the one who was added later is ahead" {
  var rota = Rota.new(3)
  expect rota.cents(2, [1, 1, 1]) == [1, 1, 0]
  expect rota.cents(2, [1, 1, 1]) == [1, 0, 1]
  expect rota.cents(1, [1, 0, 1]) == [0, 0, 1]
}

test "two pairs whose receipts alternate each take turns" {
  var rota = Rota.new(4)
  expect rota.cents(1, [1, 1, 0, 0]) == [1, 0, 0, 0]
  expect rota.cents(1, [0, 0, 1, 1]) == [0, 0, 1, 0]
  expect rota.cents(1, [1, 1, 0, 0]) == [0, 1, 0, 0]
  expect rota.cents(1, [0, 0, 1, 1]) == [0, 0, 0, 1]
}

test "someone whose part is exact takes no leftover cent, and keeps their turn" {
  var rota = Rota.new(3)
  expect rota.cents(10, [2, 1, 1]) == [5, 3, 2]
  expect rota.cents(10, [1, 1, 1]) == [4, 3, 3]
}

test "friends who share everything equally are never more than a cent apart" (totals: List<u16>) {
  var rota = Rota.new(6), charged = List.filled(6, 0)
  for total in totals {
    for person, cents in rota.cents(total, [1, 1, 1, 1, 1, 1]) { charged[person] += cents }
    expect charged.all(one => charged.all(other => one - other <= 1))
  }
}
