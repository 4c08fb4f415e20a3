import ./helpers { setup_of, sight_at }

test "the ground rises when the backsight reads more than the foresight" {
  setups = [setup_of(2000, 500, 300), setup_of(800, 2900, 450)]
  expect heights(100, setups) == [100, 1600, -500]
  expect (back_total(setups), fore_total(setups), length(setups)) == (2800, 3400, 1500)
}

test "a long foresight makes up for a long backsight" {
  first = Setup { back: sight_at(1500, 440), fore: sight_at(1500, 400) }
  second = Setup { back: sight_at(1500, 300), fore: sight_at(1500, 325) }
  expect imbalance([first, second]) == 15
}

expect heights(7, []) == [7]
