import ./helpers { middle_only, run_of, sight_at }

type Step = sight | shot

test "each point and each shot has one line, in the order that the rod stood on them" (
  steps: List<Step>,
) {
  var run = run_of([]), expected: List<Line> = [Line { number: 0 }]
  for step in steps {
    is_looking_ahead = run.stage is :foresight(_)
    if step == :sight {
      run.book(sight_at(1500, 300))
      if is_looking_ahead { expected.push(Line { number: run.setups.size }) }
    } else if is_looking_ahead {
      expected.push(Line { number: run.shots.size, is_shot: true })
      run.book_shot(middle_only(420), "")
    }
  }

  if run.stage is :foresight(_) { expected.push(Line { number: run.setups.size + 1 }) }
  expect of(run) == expected
}
