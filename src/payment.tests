fn worth(amount: Amount, rate: Rate?) -> Size? {
  Payment { from: 0, to: 1, amount, currency: "EUR", rate }.worth()
}

test "a payment is converted to the nearest cent, with half a cent going up" {
  expect worth(20.05, 1.1) == 2206 and worth(20.05, 0.9) == 1805 and worth(20.04, 1.1) == 2204
  expect worth(0.01, 0.4) == 0
}

test "a payment isn't counted without a rate, or over a receipt's limit" {
  expect worth(20, none) is none
  expect worth(9_999_999_999.99, 1) == 999_999_999_999 and worth(5_000_000_000, 2) is none
}
