import ./helpers { setup_of }

const five_mm = Tolerance { amount: 5, growth: :fixed }

// These rise by 1.000 in all, over 20, 60 and 120 m.
fn climb() -> List<Setup> {
  [setup_of(1500, 1000, 100), setup_of(2000, 1200, 300), setup_of(1100, 1400, 600)]
}

test "an error is spread by distance, with the opposite sign" {
  high = close(climb(), 996, five_mm, :meters, 3)
  expect high.error == 4 and high.corrections == [-4, -12, -24]
  low = close(climb(), 1003, five_mm, :meters, 3)
  expect low.error == -3 and low.corrections == [3, 9, 18]
}

test "a perfect run needs no correction, even with no tolerance" {
  expect close(climb(), 1000, Tolerance { amount: 0, growth: :fixed }, :meters, 3).corrections
    == [0, 0, 0]
}

test "an error at the tolerance passes, and one just past it gets no corrections" {
  expect close(climb(), each(995, 1005), five_mm, :meters, 3).passes()
  expect close(climb(), each(994, 1006), five_mm, :meters, 3).corrections is none
}

test "thirds still add up" {
  even = List.filled(3, setup_of(1500, 1500, 300))
  expect close(even, 1, five_mm, :meters, 3).corrections == [3, 4, 3]
}

test "every point is corrected to the nearest step" (first: Setup, rest: List<Setup>, total: i16) {
  setups = [first] + rest
  shares = spread(total, setups)
  for count in 0..=setups.size {
    exact = F64(total) * F64(route.length(setups[..count])) / F64(route.length(setups))
    expect (F64(shares[..count].sum()) - exact).abs() <= 0.500001
  }
}
