import ./helpers { middle_only, run_of, sight_at }

type Step = sight | shot

fn describe(line: Line) -> Text {
  match line {
    :point(point) => "point {point.number}, {line.name()}"
    :half_setup(setup) => "half setup {setup.number}, {line.name()}"
    :shot(at, _) => "shot {at}, {line.name()}"
  }
}

test "each point and each shot has one line, in the order that the rod stood on them" (
  steps: List<Step>,
) {
  var run = run_of([]), expected: List<Text> = ["point 0, BM 1"]
  for step in steps {
    is_looking_ahead = run.stage is :foresight(_)
    if step == :sight {
      run.book_sight(sight_at(1500, 300))
      if is_looking_ahead {
        expected.push("point {run.setups.size}, TP {run.setups.size}")
      }
    } else if is_looking_ahead {
      expected.push("shot {run.shots.size}, SS {run.shots.size + 1}")
      run.book_shot(middle_only(420), "")
    }
  }

  next = run.setups.size + 1
  if run.stage is :foresight(_) { expected.push("half setup {next}, TP {next}") }
  lines = of(run, points.of(run))
  expect lines.map(describe) == expected
  expect Set.of(lines.map(line => line.id())).size == lines.size
}
