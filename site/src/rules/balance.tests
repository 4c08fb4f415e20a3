import ./helpers { sight_at }

fn advice(back: Int, imbalance: Int) -> Int {
  best_foresight(sight_at(1500, back), imbalance, Limits.usual(:meters))
}

test "the foresight makes up what the run is short of" {
  expect advice(400, 0) == 400 and advice(400, 32) == 432 and advice(400, -32) == 368
}

test "a large imbalance is mended a setup's worth at a time" {
  expect advice(400, 250) == 500 and advice(400, -250) == 300
}

test "the rod isn't sent too far, or called in too close" {
  expect advice(680, 90) == 700 and advice(900, 0) == 700
  expect advice(80, -100) == 40
}
