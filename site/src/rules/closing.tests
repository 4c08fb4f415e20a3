import ./helpers { setup_of }

const five_mm = Tolerance { amount: 5, growth: :fixed }

// These rise by 1.000 in all, over 20, 60 and 120 m.
fn climb() -> List<Setup> {
  [setup_of(1500, 1000, 100), setup_of(2000, 1200, 300), setup_of(1100, 1400, 600)]
}

test "an error is spread by distance, with the opposite sign" {
  high = close(climb(), 996, five_mm, :meters, 3, :fine)
  expect high.error == 4 and high.corrections == [-4, -12, -24]
  low = close(climb(), 1003, five_mm, :meters, 3, :fine)
  expect low.error == -3 and low.corrections == [3, 9, 18]
}

test "a perfect run needs no correction, even with no tolerance" {
  expect close(
    climb(),
    1000,
    Tolerance { amount: 0, growth: :fixed },
    :meters,
    3,
    :fine,
  ).corrections == [0, 0, 0]
}

test "an error at the tolerance passes, and one just past it gets no corrections" {
  precision = each(Precision.fine, Precision.coarse)
  expect close(climb(), each(995, 1005), five_mm, :meters, 3, precision).passes()
  expect close(climb(), each(994, 1006), five_mm, :meters, 3, precision).corrections is none
}

test "thirds still add up" {
  even = List.filled(3, setup_of(1500, 1500, 300))
  expect close(even, 1, five_mm, :meters, 3, :fine).corrections == [3, 4, 3]
}

// Each of these shares is 0.4 mm, so rounding them one by one would correct nothing.
test "whole millimeters add up too, when there are fewer of them than setups" {
  even = List.filled(5, setup_of(1500, 1500, 300))
  expect close(even, 2, five_mm, :meters, 3, :coarse).corrections == [0, 1, 0, 1, 0]
}

test "half a millimeter goes to the higher height, whichever way the error is" {
  even = List.filled(2, setup_of(1500, 1500, 300))
  expect close(even, 3, five_mm, :meters, 3, :coarse).corrections == [2, 1]
  expect close(even, -3, five_mm, :meters, 3, :coarse).corrections == [-1, -2]
}

test "every point is corrected to the nearest step" (first: Setup, rest: List<Setup>, total: i16) {
  setups = [first] + rest
  shares = spread(total, setups)
  for count in 0..=setups.size {
    exact = F64(total) * F64(route.length(setups[..count])) / F64(route.length(setups))
    expect (F64(shares[..count].sum()) - exact).abs() <= 0.500001
  }
}
