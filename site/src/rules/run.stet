// A run of levels. It holds what the crew entered, and its fails. Heights, verdicts and
// corrections are worked out afresh, so none of them can go stale or be saved wrongly.
import json { Json }
import time
import ./checks { Concern, fits_balance, fits_sight }
import ./closing { Closure, length_that_counts }
import ./plan { Height, Mark, Plan }
import ./route { total_lean }
import ./shot { BookedShot, Shot, readings }
import ./sight { Setup, Sight }
import ./tolerance { Tolerance }

// A loop refers to its starting mark, so it follows if that mark's height is corrected.
pub type Ending = at_start | at_mark(Mark)

// What the run is waiting for.
pub type Stage = backsight | foresight(back: Sight) | closed(Ending)

// How a run stood when it was closed and outside tolerance. `mark` is the one that it closed on,
// and the last two are as in a Closure.
pub data Fail { start_height: Height, mark: Mark, error: Int, allowance: Int }

pub type Run {
  pub readonly plan: Plan,
  pub readonly date: time.Date,
  pub readonly setups: List<Setup> = [],
  pub readonly stage: Stage = :backsight,
  pub readonly names: Map<Int, Text> = Map(),  // What the crew calls some of its turning points.

  // The tolerance when the run was first closed, so that a report can tell if it was changed after
  // the error had been seen.
  pub readonly first_tolerance: Tolerance? = none,

  // The number of the point at which the run was last reopened, and the mark that was there.
  reopened: (Int, Ending)? = none,

  // Read these through `all_fails`. Only an older page, which kept a run's first fail and no other,
  // sets `older_fail`.
  kept_fails: List<Fail> = [],
  older_fail: Fail? = none,

  // The side shots are kept apart from the setups, so nothing about the route can depend on them.
  pub readonly shots: List<BookedShot> = [],
}
  claim if @stage is :closed(_) { @setups.size > 0 }

  // Each shot is from a setup whose backsight is booked, and they're in the order of their setups.
  claim every booked in @shots {
    booked.setup < @setups.size or (booked.setup == @setups.size and @stage is :foresight(_))
  }
  claim every i in 1..@shots.size { @shots[i - 1].setup <= @shots[i].setup }

  // These hold for any method that's added later, too. A closed run's readings can't change, no
  // reading changes its unit, and the tolerance at the first closing is never forgotten.
  claim every method {
    if old @stage is :closed(_) {
      @setups == old @setups and readings(@shots) == readings(old @shots)
    }
  }
  claim every method { @plan.units == old @plan.units }
  claim every method {
    old @first_tolerance is none or @first_tolerance == old @first_tolerance
  }

  // Nothing alters, reorders or forgets a fail. The only one that's ever added is the run's present
  // one, and only if it's new.
  claim every method {
    if @present_fail() is some(present) and not (old @all_fails()).has(present) {
      @all_fails() == old @all_fails() + [present]
    } else {
      @all_fails() == old @all_fails()
    }
  }

  // A booked shot keeps its place, its setup and its readings, until it's taken back.
  claim every method except [take_back_shot] {
    every i, booked in old @shots { @shots.get(i)?.reading() == booked.reading() }
  }

  // A name never passes to another point. Each point comes into the book without one, and only
  // naming it changes that for as long as it's there.
  claim every method {
    every point: Int {
      if last_point(old self) < point <= last_point(self) { not @names.has(point) }
    }
  }
  claim every method except [name_point, name_point_if_unchanged] {
    every point: Int {
      if point <= last_point(old self) and point <= last_point(self) {
        @names.get(point) == (old @names).get(point)
      }
    }
  }

// A point is in the book from when the backsight of the setup that leads to it is booked.
spec fn last_point(run: Run) -> Int {
  if run.stage is :foresight(_) { run.setups.size + 1 } else { run.setups.size }
}

pub Run is Json { older_fail as "kept_fail" }

pub fn Run.new(take plan: Plan, date: time.Date) -> Run { Run { plan, date } }

pub fn Run.is_closed(self) -> Bool { @stage is :closed(_) }
pub fn Run.can_close(self) -> Bool { @stage is :backsight and @setups.size > 0 }

pub fn Run.sight_count(self) -> Int {
  2 * @setups.size + if @stage is :foresight(_) { 1 } else { 0 }
}

pub fn Run.length(self) -> Int { route.length(@setups) }

pub fn Run.counted_length(self) -> Int {
  claim result == length_that_counts(@setups, @plan.limits.wire_gap)

  route.counted_length(@setups, @plan.limits.wire_gap)
}

// The error that would be allowed if the run closed now, as a fine number.
pub fn Run.allowance(self) -> Int {
  claim if @closure() is some(closure) { result == closure.allowance }

  @plan.tolerance.allowance(@plan.units, @counted_length())
}

pub fn Run.imbalance(self) -> Int {
  claim result == total_lean(@setups)

  route.imbalance(@setups)
}

// What would be wrong with `sight` as the next one.
pub fn Run.concerns(self, sight: Sight) -> List<Concern> {
  // Every sight gets its own checks, and a foresight is also weighed against the whole run.
  claim every concern: Concern {
    result.has(concern)
      == (fits_sight(concern, sight, @plan.limits)
        or (@stage is :foresight(back)
          and fits_balance(
            concern,
            Setup { back, fore: sight },
            total_lean(@setups),
            @plan.limits,
          )))
  }

  alone = checks.of_sight(sight, @plan.limits)
  :foresight(back) = @stage else return alone
  alone + checks.of_balance(Setup { back, fore: sight }, @imbalance(), @plan.limits)
}

// The flags of a backsight that's waiting for its foresight.
pub fn Run.backsight_concerns(self) -> List<Concern> {
  claim every concern: Concern {
    result.has(concern) == (@stage is :foresight(back) and fits_sight(concern, back, @plan.limits))
  }

  :foresight(back) = @stage else return []
  checks.of_sight(back, @plan.limits)
}

// `after` is `before` with `sight` as its next one. It's the same in every other way, except for
// the name of the point that a backsight brings into the book.
pub spec fn adds_sight(before: Run, sight: Sight, after: Run) -> Bool {
  identical(after, Run { ..before, setups: after.setups, stage: after.stage, names: after.names })
    and match before.stage {
      :backsight => after.setups == before.setups
        and after.stage == :foresight(sight)
        and every point: Int {
          point == last_point(after) or after.names.get(point) == before.names.get(point)
        }
      :foresight(back) => after.setups == before.setups + [Setup { back, fore: sight }]
        and after.stage == :backsight
        and identical(after.names, before.names)
      :closed(_) => false
    }
}

// Books the next sight. A closed run takes none.
pub fn Run.book(edit self, sight: Sight) {
  claim if old @stage is :closed(_) {
    identical(self, old self)
  } else {
    adds_sight(old self, sight, self)
  }

  match @stage {
    :backsight => {
      @names.swap_remove(@setups.size + 1)  // An older page may have left a name here.
      @stage = :foresight(sight)
    }
    :foresight(back) => {
      @setups.push(Setup { back, fore: sight })
      @stage = :backsight
    }
    :closed(_) => {}
  }
}

pub spec fn has_sight_to_take(run: Run) -> Bool {
  (run.stage is :foresight(_) and not has_shot_to_take(run))
    or (run.stage is :backsight and run.setups.size > 0)
}

// Removes the last sight of an open run, and returns it. A backsight stays while it has shots.
pub fn Run.take_back(edit self) -> Sight? {
  claim (result is not none) == has_sight_to_take(old self)
  claim if result is some(sight) {
    adds_sight(self, sight, old self)
  } else {
    identical(self, old self)
  }

  // A point that leaves the book loses its name.
  claim last_point(self) == last_point(old self) or not @names.has(last_point(old self))

  match @stage {
    :backsight => {
      setup = try @setups.pop()
      @stage = :foresight(setup.back)
      setup.fore
    }
    :foresight(back) => {
      if @ends_with_shot() { return none }
      @names.swap_remove(@setups.size + 1)
      @stage = :backsight
      back
    }
    :closed(_) => none
  }
}

// `after` is `before` with one more shot, from the setup that's waiting for its foresight.
pub spec fn adds_shot(before: Run, shot: Shot, name: Str, after: Run) -> Bool {
  last = after.shots.last() else return false
  before.stage is :foresight(_)
    and identical(after, Run { ..before, shots: after.shots })
    and after.shots == before.shots + [last]
    and last.setup == before.setups.size
    and last.shot == shot
    and last.name == name
}

// Books a side shot, if the run is between a backsight and its foresight.
pub fn Run.book_shot(edit self, shot: Shot, name: Str) {
  claim if old @stage is :foresight(_) {
    adds_shot(old self, shot, name, self)
  } else {
    identical(self, old self)
  }

  if @stage is :foresight(_) { @shots.push(BookedShot { setup: @setups.size, shot, name }) }
}

// Whether any shot has been booked since the last sight.
pub spec fn has_shot_to_take(run: Run) -> Bool {
  run.shots.any(booked => booked.setup == run.setups.size)
}

fn Run.ends_with_shot(self) -> Bool {
  claim result == has_shot_to_take(self)

  @shots.last()?.setup == @setups.size
}

// Removes the last shot and returns it, unless a sight has been booked since.
pub fn Run.take_back_shot(edit self) -> BookedShot? {
  claim (result is not none) == has_shot_to_take(old self)
  claim if result is some(booked) {
    adds_shot(self, booked.shot, booked.name, old self)
  } else {
    identical(self, old self)
  }

  if @ends_with_shot() { @shots.pop() } else { none }
}

pub fn Run.close(edit self, take ending: Ending) {
  // Closing never touches a reading, or the tolerance.
  claim identical(
    self,
    if old @stage is :backsight and old @setups.size > 0 {
      Run {
        ..old self,
        stage: :closed(ending),
        first_tolerance: old @first_tolerance else old @plan.tolerance,
        kept_fails: @kept_fails,
      }
    } else {
      old self
    },
  )

  if not @can_close() { return }
  @stage = :closed(ending)
  if @first_tolerance is none { @first_tolerance = @plan.tolerance }
  @kept_fails = @all_fails()
}

// Closes the run only if its readings are still just these. Another tab may have changed them since
// the crew was asked for the mark, which would then go to the wrong point.
pub fn Run.close_if_unchanged(
  edit self,
  seen: [Setup],
  seen_shots: [BookedShot],
  take ending: Ending,
) -> Bool {
  spec has_same_shots = readings(old @shots) == readings(seen_shots)
  claim result
    == (old @stage is :backsight and old @setups == seen and seen.size > 0 and has_same_shots)
  claim if result {
    @stage == :closed(ending) and @setups == seen
  } else {
    identical(self, old self)
  }

  if not @can_close() or @setups != seen or readings(@shots) != readings(seen_shots) {
    return false
  }

  @close(ending)
  true
}

pub fn Run.reopen(edit self) {
  claim identical(self, Run {
    ..old self,
    stage: @stage,
    reopened: @reopened,
    kept_fails: @kept_fails,
  })

  claim if old @stage is :closed(ending) {
    @stage == :backsight and @former_ending() == ending
  } else {
    identical(self, old self)
  }

  :closed(ending) = @stage else return
  @kept_fails = @all_fails()
  @reopened = (@setups.size, ending)
  @stage = :backsight
}

// The mark that the run was closed on before, if it's still at that same point.
pub fn Run.former_ending(self) -> Ending? {
  (point, ending) = try @reopened
  if point == @setups.size { ending } else { none }
}

// The units stay, since the readings are in them.
pub fn Run.revise(edit self, take plan: Plan) {
  claim identical(self, Run {
    ..old self,
    plan: Plan { ..plan, units: old @plan.units },
    kept_fails: @kept_fails,
  })

  // Changing only the precision leaves no mark on the report.
  claim if plan == Plan { ..old @plan, precision: plan.precision } {
    @all_fails() == old @all_fails() and @replaced_tolerance() == old @replaced_tolerance()
  }

  @kept_fails = @all_fails()
  @plan = Plan { ..plan, units: @plan.units }
  @kept_fails = @all_fails()
}

// Point 0 is the starting mark, and point 1 is the one ahead of the first setup.
pub fn Run.name_point(edit self, point: Int, name: Str) {
  claim identical(self, Run { ..old self, names: @names })
  claim if name.is_blank() { not @names.has(point) } else { @names.get(point) == name.trim() }
  claim every other: Int {
    other == point or @names.get(other) == (old @names).get(other)
  }

  if name.is_blank() { @names.swap_remove(point) } else { @names[point] = name.trim() }
}

// The backsight of the setup that leads to a point, if that point is in the book.
pub fn Run.backsight_before(self, point: Int) -> Sight? {
  claim (result is not none) == (1 <= point <= last_point(self))

  if point == @setups.size + 1 and @stage is :foresight(back) { return back }
  @setups.get(point - 1)?.back
}

// Names a point only if the backsight that was `seen` still leads to it. Another tab may have taken
// that back, and gone another way.
pub fn Run.name_point_if_unchanged(edit self, point: Int, seen: Sight, name: Str) -> Bool {
  claim result == (old @backsight_before(point) == seen)
  claim identical(self, Run { ..old self, names: @names })
  claim every other: Int {
    (result and other == point) or @names.get(other) == (old @names).get(other)
  }

  if @backsight_before(point) != seen { return false }
  @name_point(point, name)
  true
}

pub fn Run.point_name(self, point: Int) -> Text {
  if point == 0 { return @plan.start.name }
  if point == @setups.size and @stage is :closed(ending) { return @mark_at(ending).name }
  @names.get(point) else "TP {point}"
}

// Names the shot at this position, if it's still the one that was `seen` there. Another tab may
// have taken that one back, and booked another.
pub fn Run.name_shot(edit self, at: Int, seen: BookedShot, name: Str) -> Bool {
  claim result == ((old @shots).get(at)?.reading() == seen.reading())
  claim identical(self, Run { ..old self, shots: @shots }) and @shots.size == old @shots.size
  claim every i, booked in old @shots {
    @shots[i].name == if result and i == at { name } else { booked.name[..] }
  }

  if @shots.get(at)?.reading() != seen.reading() { return false }
  @shots[at].name = name
  true
}

pub fn Run.mark_at(self, ending: Ending) -> Mark {
  match ending {
    :at_start => @plan.start
    :at_mark(mark) => mark
  }
}

pub fn Run.closure(self) -> Closure? {
  :closed(ending) = @stage else return none
  known_rise = @mark_at(ending).height - @plan.start.height
  max_gap = @plan.limits.wire_gap
  closing.close(@setups, known_rise, @plan.tolerance, @plan.units, max_gap, @plan.precision)
}

fn Run.present_fail(self) -> Fail? {
  claim (result is not none) == (@closure() is some(judged) and not judged.passes())

  :closed(ending) = @stage else return none
  closure = try @closure()
  if closure.passes() { return none }
  Fail {
    start_height: @plan.start.height,
    mark: @mark_at(ending),
    error: closure.error,
    allowance: closure.allowance,
  }
}

// Each way that the run has stood closed and outside tolerance, oldest first. An older page may not
// have recorded the present one, so a method keeps these before it changes a closed run, as well as
// after.
pub fn Run.all_fails(self) -> List<Fail> {
  claim if @present_fail() is some(present) { result.has(present) }
  claim if @older_fail is some(first) { result.has(first) }

  var found = copy @kept_fails
  if @older_fail is some(first) and not found.has(first) { found.insert(0, first) }
  if @present_fail() is some(present) and not found.has(present) { found.push(present) }
  found
}

// The tolerance that the run was first judged by, if it has been changed since.
pub fn Run.replaced_tolerance(self) -> Tolerance? {
  if @first_tolerance == @plan.tolerance { none } else { @first_tolerance }
}
