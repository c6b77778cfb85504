const rates = Rates { per_page: 0.15, per_hour: 25.00 }

test "review is charged by the minute, and rounded down to a cent" {
  expect rates.charge(12, 7, is_released: false) == Charge { copying: 180, review: 291 }
  expect rates.charge(1, 0, is_released: false).total() == 15
}

test "a released document costs only its copying" {
  expect rates.charge(12, 7, is_released: true) == Charge { copying: 180, review: 0 }
}

test "the largest document can be priced at the highest rates" {
  highest = Rates { per_page: 1000.00, per_hour: 1000.00 }
  expect highest.charge(100_000, 100_000, is_released: false).total() == 10_166_666_666
}
