// The record of each time that a run stood closed and outside tolerance.
part of run

fn Run.present_fail(self) -> Fail? {
  claim (result is not none) == (@closure() is some(judged) and not judged.passes())

  :closed(ending) = @stage else return none
  closure = try @closure()
  if closure.passes() { return none }
  Fail {
    start_height: @plan.start.height,
    mark: @mark_at(ending),
    error: closure.error,
    allowance: closure.allowance,
  }
}

// Each way that the run has stood closed and outside tolerance, oldest first. An older page may not
// have recorded the present one, so a method keeps these before it changes a closed run, as well as
// after.
pub fn Run.all_fails(self) -> List<Fail> {
  claim if @present_fail() is some(present) { result.has(present) }
  claim if @older_fail is some(first) { result.has(first) }

  var found = copy @kept_fails
  if @older_fail is some(first) and not found.has(first) { found.insert(0, first) }
  if @present_fail() is some(present) and not found.has(present) { found.push(present) }
  found
}
