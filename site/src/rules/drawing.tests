import ./helpers { run_of, setup_of }

test "any run fits the picture, with each line of sight above its rods' feet" (run: Run) {
  drawn = lay_out(run, points.of(run), 400.0)
  for station in drawn.stations { expect is_inside(station.at) }
  for stand in drawn.stands {
    expect is_inside(stand.eye) and stand.eye.y < min(stand.back.y, stand.fore?.y else bottom)
  }

  expect 1 <= drawn.grid.size <= 6
}

fn is_inside(at: Spot) -> Bool {
  left <= at.x <= 400.0 - right_margin and top <= at.y <= bottom
}

test "a crowded run labels its ends, and only some of the points between" {
  run = run_of(List.filled(40, setup_of(1500, 1400, 300)))
  labeled = lay_out(run, points.of(run), 400.0).stations.filter(station => station.has_label)
  expect labeled.map(station => station.number) == [0, 11, 22, 40]
}
