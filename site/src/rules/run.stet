// A run of levels. It holds what the crew entered, and its fails. Heights, verdicts and
// corrections are worked out afresh, so none of them can go stale or be saved wrongly.
//
// Points and setups both count from 0. Point 0 is the starting mark, and setup n looks back at
// point n and ahead to point n + 1. The screen calls that one "Setup n + 1".
//
// This file has the type, the rules that every change has to keep, and the totals. Each kind of
// change has its own part, in run/.
import json { Json }
import time
import ./checks { Concern, fits_balance, fits_sight }
import ./closing { Closure, length_that_counts }
import ./plan { Height, Mark, Plan }
import ./route { total_lean }
import ./shot { BookedShot, Shot, readings }
import ./sight { Setup, Sight }
import ./tolerance { Tolerance }

part run/sights, run/shots, run/names, run/verdict, run/fails

// A loop refers to its starting mark, so it follows if that mark's height is corrected.
pub type Ending = at_start | at_mark(Mark)

// What the run is waiting for.
pub type Stage = backsight | foresight(back: Sight) | closed(Ending)

// How a run stood when it was closed and outside tolerance. `mark` is the one that it closed on,
// and the last two are as in a Closure.
pub data Fail { start_height: Height, mark: Mark, error: Int, allowance: Int }

pub type Run {
  pub readonly plan: Plan,
  pub readonly date: time.Date,
  pub readonly setups: List<Setup> = [],
  pub readonly stage: Stage = :backsight,
  pub readonly names: Map<Int, Text> = Map(),  // What the crew calls some of its turning points.

  // The tolerance when the run was first closed, so that a report can tell if it was changed after
  // the error had been seen.
  pub readonly first_tolerance: Tolerance? = none,

  // The number of the point at which the run was last reopened, and the mark that was there.
  reopened: (Int, Ending)? = none,

  // Only run/fails.stet reads or sets these two, and all other code asks it for `all_fails()`.
  kept_fails: List<Fail> = [],
  older_fail: Fail? = none,

  // The side shots are kept apart from the setups, so nothing about the route can depend on them.
  pub readonly shots: List<BookedShot> = [],
}
  claim if @stage is :closed(_) { @setups.size > 0 }

  // Each shot is from a setup whose backsight is booked, and they're in the order of their setups.
  claim every booked in @shots {
    booked.setup < @setups.size or (booked.setup == @setups.size and @stage is :foresight(_))
  }
  claim every i in 1..@shots.size { @shots[i - 1].setup <= @shots[i].setup }

  // These hold for any method that's added later, too. A closed run's readings can't change, no
  // reading changes its unit, and the tolerance at the first closing is never forgotten.
  claim every method {
    if old @stage is :closed(_) {
      @setups == old @setups and readings(@shots) == readings(old @shots)
    }
  }
  claim every method { @plan.units == old @plan.units }
  claim every method {
    old @first_tolerance is none or @first_tolerance == old @first_tolerance
  }

  // Nothing alters, reorders or forgets a fail. The only one that's ever added is the run's present
  // one, and only if it's new.
  claim every method {
    if @present_fail() is some(present) and not (old @all_fails()).has(present) {
      @all_fails() == old @all_fails() + [present]
    } else {
      @all_fails() == old @all_fails()
    }
  }

  // A booked shot keeps its place, its setup and its readings, until it's taken back.
  claim every method except [take_back_shot] {
    every i, booked in old @shots { @shots.get(i)?.reading() == booked.reading() }
  }

  // A name never passes to another point. Each point comes into the book without one, and only
  // naming it changes that for as long as it's there.
  claim every method {
    every point: Int {
      if last_point(old self) < point <= last_point(self) { not @names.has(point) }
    }
  }
  claim every method except [name_point, name_point_if_unchanged] {
    every point: Int {
      if point <= last_point(old self) and point <= last_point(self) {
        @names.get(point) == (old @names).get(point)
      }
    }
  }

// A point is in the book from when the backsight of the setup that leads to it is booked.
spec fn last_point(run: Run) -> Int {
  if run.stage is :foresight(_) { run.setups.size + 1 } else { run.setups.size }
}

// An older page kept only a run's first fail, as "kept_fail". Nothing sets `older_fail` now, but a
// run that was saved with a field that isn't known would count as damaged.
pub Run is Json { older_fail as "kept_fail" }

pub fn Run.new(take plan: Plan, date: time.Date) -> Run { Run { plan, date } }

pub fn Run.is_closed(self) -> Bool { @stage is :closed(_) }
pub fn Run.can_close(self) -> Bool { @stage is :backsight and @setups.size > 0 }

pub fn Run.sight_count(self) -> Int {
  2 * @setups.size + if @stage is :foresight(_) { 1 } else { 0 }
}

// A setup's backsight, if that has been booked. The last setup may be waiting for its foresight.
pub fn Run.backsight(self, setup: Int) -> Sight? {
  claim (result is not none) == (0 <= setup < last_point(self))
  claim if result is some(back) {
    @setups.get(setup)?.back == back or (setup == @setups.size and @stage == :foresight(back))
  }

  if setup == @setups.size and @stage is :foresight(back) { return back }
  @setups.get(setup)?.back
}

pub fn Run.length(self) -> Int { route.length(@setups) }

pub fn Run.counted_length(self) -> Int {
  claim result == length_that_counts(@setups, @plan.limits.wire_gap)

  route.counted_length(@setups, @plan.limits.wire_gap)
}

// The error that would be allowed if the run closed now, as a fine number.
pub fn Run.allowance(self) -> Int {
  claim if @closure() is some(closure) { result == closure.allowance }

  @plan.tolerance.allowance(@plan.units, @counted_length())
}

pub fn Run.imbalance(self) -> Int {
  claim result == total_lean(@setups)

  route.imbalance(@setups)
}
