// A run's side shots, as the book and the spreadsheet show them.
import ./checks { Concern, fits_shot }
import ./closing { distance_along, is_rounded_share }
import ./points { Point, closing_error, is_acceptable, is_adjusted_at, measured_height, moved_by }
import ./run { Run }
import ./shot { Shot, title }
import ./sight { Sight }
import ./units { in_steps }

// `adjusted` is the height with its correction, in steps of the run's precision.
pub data SidePoint {
  name: Text,
  setup: Size,
  shot: Shot,
  line_of_sight: Int,
  height: Int,
  adjusted: Int?,
  concerns: List<Concern>,
}

// The line of sight of a setup that's waiting for its foresight.
pub fn present_line_of_sight(run: Run) -> Int? {
  claim (result is not none) == (run.stage is :foresight(_))
  claim if run.stage is :foresight(back) {
    result == measured_height(run, run.setups.size) + back.middle
  }

  :foresight(back) = run.stage else return none
  points.heights(run)[run.setups.size] + back.middle
}

fn share(total: Int, along: Int, whole: Int) -> Int {
  require whole > 0
  claim is_rounded_share(result, total, along, whole)

  (2 * total * along + whole).floor_div(2 * whole)
}

// How far along the route the level stood, for a whole setup.
spec fn distance_to_level(run: Run, setup: Size) -> Int {
  require setup < run.setups.size

  back = run.setups[setup].back
  distance_along(run.setups[..setup]) + back.upper - back.lower
}

pub fn of(run: Run) -> List<SidePoint> {
  // Every shot is there, with its own name, setup and readings, and just the flags that it
  // deserves.
  claim result.size == run.shots.size
  claim every i, booked in run.shots {
    result[i].name == title(i, booked.name)
      and result[i].setup == booked.setup
      and result[i].shot == booked.shot
  }

  claim every point in result {
    every concern: Concern {
      point.concerns.has(concern) == fits_shot(concern, point.shot, run.plan.limits)
    }
  }

  // Its height is its setup's line of sight less the middle reading, or plus it if it's inverted.
  claim every point in result {
    run.backsight(point.setup) is some(back)
      and point.line_of_sight == measured_height(run, point.setup) + back.middle
      and point.height - point.line_of_sight
        == if point.shot.is_inverted { point.shot.middle } else { -point.shot.middle }
  }

  // It's adjusted exactly when the run passes, by the correction that's due where its level stood.
  claim every point in result { (point.adjusted is not none) == is_acceptable(run) }
  claim every point in result {
    if point.adjusted is some(adjusted) {
      is_adjusted_at(distance_to_level(run, point.setup), point.height, adjusted, run)
    }
  }

  if run.shots.is_empty() { return [] }
  (route_points, whole) = (points.of(run), run.length())
  per_thousandth = run.plan.precision.per_thousandth
  total: Int? = if run.closure() is some(closure) and closure.passes() {
    -closure.error * per_thousandth
  } else {
    none
  }

  var found = List<SidePoint>()
  for at, booked in run.shots {
    behind = route_points[booked.setup]
    back = run.backsight(booked.setup) else never  // A shot is booked after its backsight.
    line_of_sight = behind.height + back.middle
    height = booked.shot.height(line_of_sight)
    correction = total.map(it => share(it, behind.distance + back.distance(), whole))
    found.push(SidePoint {
      name: title(at, booked.name),
      setup: booked.setup,
      shot: booked.shot,
      line_of_sight,
      height,
      adjusted: correction.map(it => height * per_thousandth + it),
      concerns: checks.of_shot(booked.shot, run.plan.limits),
    })
  }

  found
}

// Rounding never pulls two shots from one setup apart, so the difference between them is kept.
pub proof fn shots_from_one_setup_move_together(run: Run) {
  claim every one in of(run) {
    every other in of(run) {
      if one.setup == other.setup and (one.adjusted, other.adjusted) is (some(a), some(b)) {
        moved_by(one.height, a, run) == moved_by(other.height, b, run)
      }
    }
  }
}

// A shot is never corrected by more, or by less, than both of its setup's points.
pub proof fn a_shot_moves_between_its_points(
  run: Run,
  point: SidePoint,
  behind: Point,
  ahead: Point,
) {
  require of(run).has(point) and point.adjusted is not none
  require points.of(run).get(point.setup) == behind and points.of(run).get(point.setup + 1) == ahead
  claim (behind.adjusted, point.adjusted, ahead.adjusted) is (some(from), some(own), some(to))
    and is_between(
      moved_by(point.height, own, run),
      moved_by(behind.height, from.height, run),
      moved_by(ahead.height, to.height, run),
    )

  if (behind.adjusted, point.adjusted, ahead.adjusted) is (some(from), some(own), some(to))
      and closing_error(run) is some(error) {
    total = in_steps(-error, run.plan.precision)
    (at, whole) = (point.setup, distance_along(run.setups))
    (start, end) = (distance_along(run.setups[..at]), distance_along(run.setups[..at + 1]))
    level = distance_to_level(run, at)
    correction = moved_by(point.height, own, run)
    before = moved_by(behind.height, from.height, run)
    after = moved_by(ahead.height, to.height, run)
    rounding_keeps_order(before, correction, start, level, total, whole)
    rounding_keeps_order(correction, after, level, end, total, whole)
  }
}

spec fn is_between(amount: Int, one: Int, other: Int) -> Bool {
  min(one, other) <= amount <= max(one, other)
}

// Of two shares that are rounded to the nearest, the one for farther along is never the smaller.
proof fn rounding_keeps_order(
  first: Int,
  second: Int,
  near: Int,
  far: Int,
  total: Int,
  whole: Int,
) {
  require whole > 0 and near < far
  require is_rounded_share(first, total, near, whole)
    and is_rounded_share(second, total, far, whole)
  claim if total < 0 { first >= second } else { first <= second }
}

// Two runs that differ only in their side shots have the same route. The advice is worked out from
// the backsight, the imbalance and the limits.
pub proof fn shots_never_change_the_route(one: Run, other: Run, next: Sight) {
  require (one.plan, one.setups, one.stage) == (other.plan, other.setups, other.stage)

  claim one.closure() == other.closure() and one.allowance() == other.allowance()
  claim one.imbalance() == other.imbalance() and one.concerns(next) == other.concerns(next)
  claim one.backsight_concerns() == other.backsight_concerns()
  claim points.of(one).size == points.of(other).size
  claim every i, point in points.of(one) {
    twin = points.of(other)[i]
    (point.height, point.distance, point.adjusted) == (twin.height, twin.distance, twin.adjusted)
      and every concern: Concern { point.concerns.has(concern) == twin.concerns.has(concern) }
  }
}
