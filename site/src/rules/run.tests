import ./helpers { run_of, setup_of, sight_at }

test "taking a sight back undoes booking it" (sights: List<Sight>, last: Sight) {
  var run = run_of([])
  for sight in sights { run.book(sight) }
  before = copy run
  run.book(last)
  expect run.sight_count() == sights.size + 1
  taken = run.take_back()
  expect taken == last and run == before
}

test "a run can't close before its first setup, or halfway through one" {
  var run = run_of([])
  for _ in 0..each(0, 1, 3) { run.book(sight_at(1500, 300)) }
  run.close(:at_start)
  expect run.closure() is none
}

test "a closed run's readings can't change until it's reopened" {
  var run = run_of([setup_of(1500, 1498, 300)])
  run.close(:at_start)
  closed = copy run
  run.book(sight_at(1500, 300))
  _ = run.take_back()
  expect run == closed
  run.reopen()
  expect run.can_close()
}

test "correcting a loop's starting height leaves its error alone" {
  var run = run_of([setup_of(1500, 1498, 300)])
  run.close(:at_start)
  run.revise(Plan { ..run.plan, units: :feet, start: Mark { name: "BM 1", height: 7 } })
  expect run.closure()?.error == 2 and run.plan.units == :meters
}

test "only a foresight is checked for balance, against the whole run" {
  var run = run_of([Setup { back: sight_at(1500, 380), fore: sight_at(1500, 300) }])
  expect run.concerns(sight_at(1500, 350)) == []
  run.book(sight_at(1500, 400))
  expect run.concerns(sight_at(1500, 350)) == [:run_uneven(130)]
}

test "points are numbered unless they're named" {
  var run = run_of(List.filled(3, setup_of(1500, 1500, 300)))
  run.name_point(2, " Culvert ")
  run.close(:at_mark(Mark { name: "BM 2", height: 0 }))
  expect [0, 1, 2, 3].map(point => run.point_name(point)) == ["BM 1", "TP 1", "Culvert", "BM 2"]
}

test "a run is saved whole" (run: Run) { expect json.try_decode<Run>(json.encode(run)) == run }
