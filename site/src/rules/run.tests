import ./helpers { middle_only, run_of, setup_of, sight_at }

test "taking a sight back undoes booking it" (sights: List<Sight>, last: Sight) {
  var run = run_of([])
  for sight in sights { run.book_sight(sight) }
  before = copy run
  run.book_sight(last)
  expect run.sight_count() == sights.size + 1
  taken = run.take_back_sight()
  expect taken == last and run == before
}

test "a run can't close before its first setup, or halfway through one" {
  var run = run_of([])
  for _ in 0..each(0, 1, 3) { run.book_sight(sight_at(1500, 300)) }
  run.close(:at_start)
  expect run.closure() is none
}

test "a closed run's readings can't change until it's reopened" {
  var run = run_of([setup_of(1500, 1498, 300)])
  run.close(:at_start)
  closed = copy run
  run.book_sight(sight_at(1500, 300))
  _ = run.take_back_sight()
  expect run == closed
  run.reopen()
  expect run.can_close()
}

test "correcting a loop's starting height leaves its error alone" {
  var run = run_of([setup_of(1500, 1498, 300)])
  run.close(:at_start)
  run.revise(Plan { ..run.plan, units: :feet, start: Mark { name: "BM 1", height: 7 } })
  expect run.closure()?.error == 2 and run.plan.units == :meters
}

test "only a foresight is checked for balance, against the whole run" {
  var run = run_of([Setup { back: sight_at(1500, 380), fore: sight_at(1500, 300) }])
  expect run.concerns(sight_at(1500, 350)) == []
  run.book_sight(sight_at(1500, 400))
  expect run.concerns(sight_at(1500, 350)) == [:run_uneven(130)]
}

test "points are numbered unless they're named" {
  var run = run_of(List.filled(3, setup_of(1500, 1500, 300)))
  run.name_point(2, " Culvert ")
  run.close(:at_mark(Mark { name: "BM 2", height: 0 }))
  expect [0, 1, 2, 3].map(point => run.point_name(point)) == ["BM 1", "TP 1", "Culvert", "BM 2"]
}

test "a run is saved whole" (run: Run) { expect json.try_decode<Run>(json.encode(run)) == run }

// Two whole setups, with shots of 0.401 and 0.402 from the first and 0.403 from the second.
fn run_with_shots() -> Run {
  var run = run_of([])
  run.book_sight(sight_at(1500, 300))
  for middle in [401, 402] { run.book_shot(middle_only(middle), "") }
  for _ in 0..2 { run.book_sight(sight_at(1500, 300)) }
  run.book_shot(middle_only(403), "Sill")
  run.book_sight(sight_at(1500, 300))
  run
}

test "a shot is booked only between a backsight and its foresight" {
  var run = run_with_shots()
  if each(true, false) { run.close(:at_start) }
  run.book_shot(middle_only(404), "")
  expect run.shots.map(booked => (booked.setup, booked.shot.middle))
    == [(0, 401), (0, 402), (1, 403)]
}

test "a shot can't be taken back before its foresight, nor a backsight before its shots" {
  var run = run_with_shots(), taken = List<Int>()
  while run.sight_count() > 0 {
    var other_way = copy run
    (sight, booked) = (run.take_back_sight(), other_way.take_back_shot())
    expect (sight is none) != (booked is none)
    if sight is none { run = other_way }
    taken.push(sight?.middle else (booked?.shot.middle else 0))
  }

  expect taken == [1500, 403, 1500, 1500, 402, 401, 1500] and run == run_of([])
}

test "a shot is renamed only if it's still the one that was seen" {
  var run = run_with_shots()
  seen = copy run.shots[2]
  _ = run.take_back_sight()
  _ = run.take_back_shot()
  was_named_when_gone = run.name_shot_if_unchanged(2, seen, "Step")
  run.book_shot(middle_only(404), "")
  was_named_when_replaced = run.name_shot_if_unchanged(2, seen, "Step")
  expect not was_named_when_gone and not was_named_when_replaced
  _ = run.name_shot_if_unchanged(1, copy run.shots[1], "Drain")
  expect run.shots.map(booked => booked.name) == ["", "Drain", ""]
}

test "a run closes on what was seen if a shot has been renamed since, but not if one was rekeyed" {
  seen = run_with_shots()
  var run = copy seen
  middle = each(403, 404)
  foresight = run.take_back_sight() else panic("there's a foresight")
  _ = run.take_back_shot()
  run.book_shot(middle_only(middle), "Step")
  run.book_sight(foresight)
  closed = run.close_if_unchanged(seen.setups, seen.shots, :at_start)
  expect closed == (middle == 403) and run.is_closed() == closed
}

test "a saved run is refused if a shot has no setup, is out of turn, or has its wires out of order" {
  saved = json.encode(run_with_shots())
  (sound, spoiled) = each(
    (`"setup":1`, `"setup":2`),
    (`"setup":0`, `"setup":-1`),
    (`"setup":0,"shot":{"middle":401`, `"setup":1,"shot":{"middle":401`),
    (`"middle":401`, `"middle":401,"outer":{"upper":301,"lower":501}`),
  )

  expect json.try_decode<Run>(saved) is not none
  expect json.try_decode<Run>(saved.replace(sound, spoiled)) is none
}
