import ./helpers { middle_only, sight_at, three_wires }

const usual = Limits.usual(:meters)

fn wires(upper: Reading, middle: Reading, lower: Reading) -> List<Concern> {
  of_sight(Sight { upper, middle, lower }, usual)
}

fn balance(back: Int, fore: Int, before: Int) -> List<Concern> {
  of_balance(Setup { back: sight_at(1500, back), fore: sight_at(1500, fore) }, before, usual)
}

test "a sight at each limit passes, and one just past it doesn't" {
  expect wires(1703, 1500, 1300) == [] and wires(1704, 1500, 1300) == [:wires_disagree(4)]
  expect wires(5000, 4800, 4600) == [] and wires(5001, 4800, 4600) == [:off_the_rod(5001)]
  expect wires(700, 500, 300) == [] and wires(700, 500, 299) == [:too_low(299)]
  expect wires(1850, 1500, 1150) == [] and wires(1851, 1500, 1150) == [:too_far(701)]
}

test "a setup may be uneven up to its limit, either way" {
  expect balance(400, 300, 0) == [] and balance(300, 400, 0) == []
  expect balance(300, 401, 50) == [:setup_uneven(-101)]
}

test "small imbalances that add up are caught" {
  expect balance(400, 350, 50) == [] and balance(400, 350, 51) == [:run_uneven(101)]
  expect balance(350, 400, -51) == [:run_uneven(-101)]
}

test "a setup that begins to mend a lopsided run isn't blamed for it" {
  expect balance(300, 350, 400) == []
}

test "an upright shot with three wires is checked as a sight is" (sight: Sight, limits: Limits) {
  shot = three_wires(sight.upper, sight.middle, sight.lower)
  expect of_shot(shot, limits) == of_sight(sight, limits)
}

test "an inverted shot is never too near the ground, and its lower wire has to be on the rod" {
  expect of_shot(three_wires(0, 50, 100), usual) == []
  expect of_shot(three_wires(4900, 4950, 5000), usual) == []
  expect of_shot(three_wires(4900, 4960, 5020), usual) == [:off_the_rod(5020)]
  expect of_shot(three_wires(1140, 1502, 1860), usual) == [:wires_disagree(4), :too_far(720)]
}

test "a middle alone is checked only against the rod's length and the ground" {
  expect of_shot(middle_only(each(300, 5000)), usual) == []
  expect of_shot(middle_only(5001, each(true, false)), usual) == [:off_the_rod(5001)]
  expect of_shot(middle_only(299), usual) == [:too_low(299)]
  expect of_shot(middle_only(299, is_inverted: true), usual) == []
}
