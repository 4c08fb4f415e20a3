import ./helpers { run_of, setup_of, sight_at }
import ./plan { Mark }

// It rises by 1.000 in all, over 20, 60 and 120 m.
fn climb() -> Run {
  run_of([setup_of(1500, 1000, 100), setup_of(2000, 1200, 300), setup_of(1100, 1400, 600)])
}

fn climb_to(height: Int) -> Run {
  var run = climb()
  run.close(:at_mark(Mark { name: "BM 2", height }))
  run
}

test "an acceptable run is adjusted onto its mark, and keeps its measured heights" {
  points = of(climb_to(100_996))
  expect points.map(point => point.distance) == [0, 200, 800, 2000]
  expect points.map(point => point.height) == [100_000, 100_500, 101_300, 101_000]
  expect points.filter_map(point => point.adjusted?.height)
    == [1_000_000, 1_004_996, 1_012_984, 1_009_960]
}

test "no point of an open run or a failed one is adjusted" {
  expect of(each(climb(), climb_to(100_994))).all(point => point.adjusted is none)
}

test "a point has the concerns of the setup that led to it" {
  leaning = Setup { back: sight_at(1500, 380), fore: sight_at(1500, 300) }
  points = of(run_of([leaning, leaning, setup_of(400, 4900, 300)]))
  expect points.map(point => point.concerns)
    == [[], [], [:run_uneven(160)], [:too_low(250), :off_the_rod(5050)]]
}
