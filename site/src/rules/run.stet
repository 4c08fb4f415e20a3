// A run of levels. It holds only what the crew entered. Heights, verdicts and corrections are
// worked out afresh from that, so none of them can go stale or be saved wrongly.
import json { Json }
import time
import ./checks { Concern }
import ./closing { Closure }
import ./plan { Mark, Plan }
import ./route
import ./sight { Setup, Sight }
import ./tolerance { Tolerance }

// A loop refers to its starting mark, so it follows if that mark's height is corrected.
pub type Ending = at_start | at_mark(Mark)

// What the run is waiting for.
pub type Stage = backsight | foresight(back: Sight) | closed(Ending)

pub type Run {
  pub readonly plan: Plan,
  pub readonly date: time.Date,
  pub readonly setups: List<Setup> = [],
  pub readonly stage: Stage = :backsight,
  pub readonly names: Map<Int, Text> = Map(),  // What the crew calls some of its turning points.

  // The tolerance when the run was first closed, so that a report can tell if it was changed after
  // the error had been seen.
  pub readonly first_tolerance: Tolerance? = none,

  // The number of the point at which the run was last reopened, and the mark that was there.
  reopened: (Int, Ending)? = none,
}
  claim if @stage is :closed(_) { @setups.size > 0 }

pub Run is Json

pub fn Run.new(take plan: Plan, date: time.Date) -> Run { Run { plan, date } }

pub fn Run.is_closed(self) -> Bool { @stage is :closed(_) }
pub fn Run.can_close(self) -> Bool { @stage is :backsight and @setups.size > 0 }

pub fn Run.sight_count(self) -> Int {
  2 * @setups.size + if @stage is :foresight(_) { 1 } else { 0 }
}

pub fn Run.length(self) -> Int { route.length(@setups) }
pub fn Run.imbalance(self) -> Int { route.imbalance(@setups) }

// What would be wrong with `sight` as the next one.
pub fn Run.concerns(self, sight: Sight) -> List<Concern> {
  alone = checks.of_sight(sight, @plan.limits)
  :foresight(back) = @stage else return alone
  alone + checks.of_balance(Setup { back, fore: sight }, @imbalance(), @plan.limits)
}

// Books the next sight. A closed run takes none.
pub fn Run.book(edit self, sight: Sight) {
  claim @setups == match old @stage {
    :foresight(back) => old @setups + [Setup { back, fore: sight }]
    else => old @setups
  }

  match @stage {
    :backsight => @stage = :foresight(sight)
    :foresight(back) => {
      @setups.push(Setup { back, fore: sight })
      @stage = :backsight
    }
    :closed(_) => {}
  }
}

// Removes the last sight of an open run, and returns it.
pub fn Run.take_back(edit self) -> Sight? {
  match @stage {
    :backsight => {
      setup = try @setups.pop()
      @stage = :foresight(setup.back)
      setup.fore
    }
    :foresight(back) => {
      @stage = :backsight
      back
    }
    :closed(_) => none
  }
}

pub fn Run.close(edit self, take ending: Ending) {
  // Closing never touches a reading, or the tolerance.
  claim @setups == old @setups and @plan == old @plan

  if not @can_close() { return }
  @stage = :closed(ending)
  if @first_tolerance is none { @first_tolerance = @plan.tolerance }
}

pub fn Run.reopen(edit self) {
  :closed(ending) = @stage else return
  @reopened = (@setups.size, ending)
  @stage = :backsight
}

// The mark that the run was closed on before, if it's still at that same point.
pub fn Run.former_ending(self) -> Ending? {
  (point, ending) = try @reopened
  if point == @setups.size { ending } else { none }
}

// The units stay, since the readings are in them.
pub fn Run.revise(edit self, take plan: Plan) { @plan = Plan { ..plan, units: @plan.units } }

// Point 0 is the starting mark, and point 1 is the one ahead of the first setup.
pub fn Run.name_point(edit self, point: Int, name: Str) {
  if name.is_blank() { @names.swap_remove(point) } else { @names[point] = name.trim() }
}

pub fn Run.point_name(self, point: Int) -> Text {
  if point == 0 { return @plan.start.name }
  if point == @setups.size and @stage is :closed(ending) { return @mark_at(ending).name }
  @names.get(point) else "TP {point}"
}

pub fn Run.mark_at(self, ending: Ending) -> Mark {
  match ending {
    :at_start => @plan.start
    :at_mark(mark) => mark
  }
}

pub fn Run.closure(self) -> Closure? {
  :closed(ending) = @stage else return none
  known_rise = @mark_at(ending).height - @plan.start.height
  closing.close(@setups, known_rise, @plan.tolerance, @plan.units)
}

// The tolerance that the run was first judged by, if it has been changed since.
pub fn Run.replaced_tolerance(self) -> Tolerance? {
  if @first_tolerance == @plan.tolerance { none } else { @first_tolerance }
}
