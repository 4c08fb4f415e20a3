// The record of each time that a run stood closed and outside tolerance.
part of run

// Each way that the run has stood closed and outside tolerance, oldest first.
pub fn Run.all_fails(self) -> List<Fail> {
  claim if @present_fail() is some(present) { result.has(present) }
  claim if @older_fail is some(first) { result.has(first) }

  var found = copy @kept_fails
  if @older_fail is some(first) and not found.has(first) { found.insert(0, first) }
  if @present_fail() is some(present) and not found.has(present) { found.push(present) }
  found
}

fn Run.present_fail(self) -> Fail? {
  claim (result is not none) == (@closure() is some(judged) and not judged.passes())

  :closed(ending) = @stage else return none
  closure = try @closure()
  if closure.passes() { return none }
  Fail {
    start_height: @plan.start.height,
    mark: @mark_at(ending),
    error: closure.error,
    allowance: closure.allowance,
  }
}

// Makes a change that may alter the verdict, and writes down the fails on both sides of it.
fn keeping_fails(edit run: Run, make_change: pure fn(edit Run)) {
  // The change may end a fail that an older page never wrote down.
  run.kept_fails = run.all_fails()
  make_change(edit run)

  // It may also begin one, which has to be saved even if a later page would judge the run
  // otherwise.
  run.kept_fails = run.all_fails()
}
