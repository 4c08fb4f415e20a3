// A run's verdict, and the three changes that can alter it: closing, reopening and revising.
part of run

pub fn Run.mark_at(self, ending: Ending) -> Mark {
  match ending {
    :at_start => @plan.start
    :at_mark(mark) => mark
  }
}

pub fn Run.closure(self) -> Closure? {
  :closed(ending) = @stage else return none
  known_rise = @mark_at(ending).height - @plan.start.height
  max_gap = @plan.limits.wire_gap
  closing.close(@setups, known_rise, @plan.tolerance, @plan.units, max_gap, @plan.precision)
}

pub fn Run.close(edit self, take ending: Ending) {
  // Closing never touches a reading, or the tolerance.
  claim identical(
    self,
    if old @stage is :backsight and old @setups.size > 0 {
      Run {
        ..old self,
        stage: :closed(ending),
        first_tolerance: old @first_tolerance else old @plan.tolerance,
        kept_fails: @kept_fails,
      }
    } else {
      old self
    },
  )

  if not @can_close() { return }
  if @first_tolerance is none { @first_tolerance = @plan.tolerance }
  keeping_fails(edit self, run => run.stage = :closed(ending))
}

// Closes the run only if its readings are still just these. Another tab may have changed them since
// the crew was asked for the mark, which would then go to the wrong point.
pub fn Run.close_if_unchanged(
  edit self,
  seen: [Setup],
  seen_shots: [BookedShot],
  take ending: Ending,
) -> Bool {
  spec has_same_shots = readings(old @shots) == readings(seen_shots)
  claim result
    == (old @stage is :backsight and old @setups == seen and seen.size > 0 and has_same_shots)
  claim if result {
    @stage == :closed(ending) and @setups == seen
  } else {
    identical(self, old self)
  }

  if not @can_close() or @setups != seen or readings(@shots) != readings(seen_shots) {
    return false
  }

  @close(ending)
  true
}

pub fn Run.reopen(edit self) {
  claim identical(self, Run {
    ..old self,
    stage: @stage,
    reopened: @reopened,
    kept_fails: @kept_fails,
  })

  claim if old @stage is :closed(ending) {
    @stage == :backsight and @former_ending() == ending
  } else {
    identical(self, old self)
  }

  :closed(ending) = @stage else return
  @reopened = (@setups.size, ending)
  keeping_fails(edit self, run => run.stage = :backsight)
}

// The mark that the run was closed on before, if it's still at that same point.
pub fn Run.former_ending(self) -> Ending? {
  (point, ending) = try @reopened
  if point == @setups.size { ending } else { none }
}

// The units stay, since the readings are in them.
pub fn Run.revise(edit self, take plan: Plan) {
  claim identical(self, Run {
    ..old self,
    plan: Plan { ..plan, units: old @plan.units },
    kept_fails: @kept_fails,
  })

  // Changing only the precision leaves no mark on the report.
  claim if plan == Plan { ..old @plan, precision: plan.precision } {
    @all_fails() == old @all_fails() and @replaced_tolerance() == old @replaced_tolerance()
  }

  keeping_fails(edit self, run => run.plan = Plan { ..plan, units: run.plan.units })
}

// The tolerance that the run was first judged by, if it has been changed since.
pub fn Run.replaced_tolerance(self) -> Tolerance? {
  if @first_tolerance == @plan.tolerance { none } else { @first_tolerance }
}
