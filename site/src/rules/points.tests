import ./helpers { run_of, setup_of, sight_at }
import ./plan { Mark, Plan, max_height }
import ./sight { Sight, max_reading }
import ./tolerance { Tolerance, max_tolerance }

// It rises by 1.000 in all, over 20, 60 and 120 m.
fn climb() -> Run {
  run_of([setup_of(1500, 1000, 100), setup_of(2000, 1200, 300), setup_of(1100, 1400, 600)])
}

fn climb_to(height: Int) -> Run {
  var run = climb()
  run.close(:at_mark(Mark { name: "BM 2", height }))
  run
}

test "an acceptable run is adjusted onto its mark, and keeps its measured heights" {
  points = of(climb_to(100_996))
  expect points.map(point => point.distance) == [0, 200, 800, 2000]
  expect points.map(point => point.height) == [100_000, 100_500, 101_300, 101_000]
  expect points.filter_map(point => point.adjusted?.height)
    == [1_000_000, 1_004_996, 1_012_984, 1_009_960]
}

// TP 1 is due 0.4 mm, and TP 2 is due 1.6 mm.
test "on the coarser choice, points are adjusted by whole millimeters" {
  var run = climb_to(100_996)
  run.revise(Plan { ..run.plan, precision: :coarse })
  points = of(run).filter_map(point => point.adjusted)
  expect points.map(point => point.correction) == [0, 0, -2, -2]
  expect points.map(point => point.height) == [100_000, 100_500, 101_298, 100_996]
}

test "no point of an open run or a failed one is adjusted" {
  expect of(each(climb(), climb_to(100_994))).all(point => point.adjusted is none)
}

test "a point has the concerns of the setup that led to it" {
  leaning = Setup { back: sight_at(1500, 380), fore: sight_at(1500, 300) }
  points = of(run_of([leaning, leaning, setup_of(400, 4900, 300)]))
  expect points.map(point => point.concerns)
    == [[], [], [:run_uneven(160)], [:too_low(250), :off_the_rod(5050)]]
}

// The claims say nothing about a sum that overflows. These 19,999.8 km allow 141.2792 m.
test "a thousand of the longest setups are adjusted, at the greatest height and tolerance" {
  longest = Sight { upper: max_reading, middle: 50_000, lower: 0 }
  var run = run_of(List.filled(1000, Setup { back: longest, fore: longest }))
  run.revise(Plan {
    ..run.plan,
    start: Mark { name: "BM 1", height: max_height },
    tolerance: Tolerance { amount: max_tolerance, growth: :root_of_length },
  })

  run.close(:at_mark(Mark { name: "BM 2", height: max_height - 141_279 }))
  expect run.closure()?.allowance == 1_412_792
  expect of(run)[500].adjusted?.height == 999_999_990 - 706_395
  run.revise(Plan { ..run.plan, precision: :coarse })
  expect of(run)[500].adjusted?.height == 99_999_999 - 70_639
}
