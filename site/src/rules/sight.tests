test "the outer wires give the distance, and check the middle one" {
  sight = Sight { upper: 1742, middle: 1523, lower: 1306 }
  expect sight.distance() == 436
  expect (sight.upper_half(), sight.lower_half(), sight.wire_gap()) == (219, 217, 2)
}

test "wires that are out of order, or equal, aren't a sight" {
  expect Sight.from_wires(1306, 1523, 1742) is none
  expect Sight.from_wires(1523, 1523, 1306) is none
  expect Sight.from_wires(2, 1, 0) is not none
}
