test "the allowance grows with the root of the length, and is rounded down" {
  tolerance = Tolerance { amount: 12, growth: :root_of_length }
  expect tolerance.allowance(:meters, 10_000) == 120
  expect tolerance.allowance(:meters, 40_000) == 240
  expect tolerance.allowance(:meters, 9_999) == 119
  expect tolerance.allowance(:meters, 5_000) == 84  // 12 × √0.5 is 8.485.
  expect tolerance.allowance(:feet, 52_800) == 120
}

test "a fixed tolerance doesn't grow" {
  expect Tolerance { amount: 5, growth: :fixed }.allowance(:meters, each(4, 900_000)) == 50
}
