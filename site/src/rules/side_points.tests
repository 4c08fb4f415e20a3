import ./helpers { middle_only, run_of, sight_at, three_wires }
import ./plan { Mark, Plan, max_height }
import ./sight { max_reading }
import ./tolerance { Tolerance, max_tolerance }

// It rises by 1.000 over 200 m. Its levels stand 22, 71 and 153 m along.
fn job() -> Run {
  var run = run_of([])
  run.book_sight(sight_at(1500, 220))
  run.book_shot(three_wires(1890, 1850, 1810), "")
  run.book_shot(middle_only(420), " ")
  for sight in [sight_at(1000, 200), sight_at(2000, 290)] { run.book_sight(sight) }
  run.book_shot(three_wires(2090, 2150, 2210), " Soffit ")
  for sight in [sight_at(1200, 310), sight_at(1100, 510)] { run.book_sight(sight) }
  run.book_shot(middle_only(3275), "")
  run.book_sight(sight_at(1400, 470))
  run
}

fn adjusted_at(height: Int) -> List<Int> {
  var run = job()
  run.close(:at_mark(Mark { name: "BM 2", height }))
  of(run).filter_map(point => point.adjusted)
}

test "a shot's height is from its own setup's line of sight, even before the foresight" {
  var run = job()
  if each(true, false) { _ = run.take_back_sight() }
  expect of(run).map(point => point.name) == ["SS 1", "SS 2", "Soffit", "SS 4"]
  expect of(run).map(point => point.line_of_sight) == [101_500, 101_500, 102_500, 102_400]
  expect of(run).map(point => point.height) == [99_650, 101_080, 104_650, 99_125]
}

// The first setup's share of 5 mm is 0.55 mm.
test "half a last digit goes to the higher height, whichever way the error is" {
  expect adjusted_at(100_995) == [996_495, 1_010_795, 1_046_482, 991_212]
  expect adjusted_at(101_005) == [996_506, 1_010_806, 1_046_518, 991_288]
}

fn adjusted_to_millimeters_at(height: Int) -> List<Int> {
  var run = job()
  tolerance = Tolerance { amount: 50, growth: :fixed }
  run.revise(Plan { ..run.plan, tolerance, precision: :coarse })
  run.close(:at_mark(Mark { name: "BM 2", height }))
  of(run).filter_map(point => point.adjusted)
}

// The first setup's share of 50 mm is 5.5 mm.
test "on the coarser choice, half a millimeter goes to the higher height" {
  expect adjusted_to_millimeters_at(100_950) == [99_645, 101_075, 104_632, 99_087]
  expect adjusted_to_millimeters_at(101_050) == [99_656, 101_086, 104_668, 99_163]
}

// Soffit's share of 7 mm is 2.485 mm, which would become 3 by way of 2.5.
test "a shot's correction is rounded only once" {
  expect adjusted_to_millimeters_at(101_007)[2] == 104_652
}

test "no shot of an open run or a failed one is adjusted" {
  expect of(job()).all(point => point.adjusted is none) and adjusted_at(100_994) == []
}

// The claims say nothing about a sum that overflows. The last level is 9,999.9 m from the end.
test "shots from a thousand of the longest setups are adjusted, at the greatest height and tolerance" {
  longest = Sight { upper: max_reading, middle: 50_000, lower: 0 }
  var run = run_of([])
  for _ in 0..1000 {
    run.book_sight(longest)
    run.book_shot(middle_only(max_reading, is_inverted: true), "")
    run.book_sight(longest)
  }

  run.revise(Plan {
    ..run.plan,
    start: Mark { name: "BM 1", height: max_height },
    tolerance: Tolerance { amount: max_tolerance, growth: :root_of_length },
  })

  run.close(:at_mark(Mark { name: "BM 2", height: max_height - 141_279 }))
  expect of(run)[999].adjusted == 999_999_990 + 1_499_990 - 1_412_084
  run.revise(Plan { ..run.plan, precision: :coarse })
  expect of(run)[999].adjusted == 99_999_999 + 149_999 - 141_208
}
