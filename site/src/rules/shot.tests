import ./helpers { middle_only, three_wires }

test "wires fall on an upright rod and rise on an inverted one, and equal ones do neither" {
  is_inverted = each(true, false)
  expect (Shot.from_wires(2090, 2150, 2210, is_inverted) is not none) == is_inverted
  expect (Shot.from_wires(2210, 2150, 2090, is_inverted) is none) == is_inverted
  expect Shot.from_wires(2150, 2150, each(2090, 2210), is_inverted) is none
}

test "a shot is below the line of sight, or above it if it's inverted" {
  expect middle_only(2150).height(101_500) == 99_350
  expect middle_only(2150, is_inverted: true).height(101_500) == 103_650
  expect three_wires(2090, 2150, 2210).height(102_500) == 104_650
}

test "only three wires give a distance" {
  expect three_wires(1890, 1850, 1810).distance() == 80
  expect three_wires(2090, 2150, 2210).distance() == 120
  expect middle_only(420).distance() is none
}
