// A run's points, as the book, the drawing and the spreadsheet show them. The brief's three rules
// are claimed here, about the very figures that those are given.
import ./checks { Concern, fits_balance, fits_sight }
import ./closing { distance_along, is_rounded_share, length_that_counts }
import ./route { back_minus_fore, total_lean }
import ./run { Run }
import ./sight { Setup }
import ./tolerance { is_within }
import ./units { in_steps }

// Both count steps of the run's precision. `correction` is for the one setup that led to the point,
// and `height` has all the corrections so far.
pub data Adjusted { correction: Int, height: Int }

// The unadjusted height of the point with this number.
pub spec fn measured_height(run: Run, point: Int) -> Int {
  require 0 <= point <= run.setups.size

  run.plan.start.height + back_minus_fore(run.setups[..point])
}

spec fn known_end(run: Run) -> Int? {
  match run.stage {
    :closed(:at_start) => run.plan.start.height
    :closed(:at_mark(mark)) => mark.height
    else => none
  }
}

// The last point's measured height less its known one. An open run has none.
pub spec fn closing_error(run: Run) -> Int? {
  run.plan.start.height + back_minus_fore(run.setups) - (try known_end(run))
}

pub spec fn is_acceptable(run: Run) -> Bool {
  error = closing_error(run) else return false
  length = length_that_counts(run.setups, run.plan.limits.wire_gap)
  is_within(error, run.plan.tolerance, run.plan.units, length)
}

// Whether `adjusted` is the `measured` height with the correction that's due this far along a
// closed run.
pub spec fn is_adjusted_at(along: Int, measured: Int, adjusted: Int, run: Run) -> Bool {
  error = closing_error(run) else return false
  total = in_steps(-error, run.plan.precision)
  is_rounded_share(moved_by(measured, adjusted, run), total, along, distance_along(run.setups))
}

// The correction that turned a measured height into an adjusted one.
pub spec fn moved_by(measured: Int, adjusted: Int, run: Run) -> Int {
  adjusted - in_steps(measured, run.plan.precision)
}

pub fn heights(run: Run) -> List<Int> {
  claim result.size == run.setups.size + 1
  claim every i in 0..result.size {
    result[i] - run.plan.start.height == back_minus_fore(run.setups[..i])
  }

  route.heights(run.plan.start.height, run.setups)
}

// The report and the list of runs take the error and the verdict straight from the closure.
pub proof fn closure_matches_the_readings(run: Run) {
  claim (run.closure() is none) == (known_end(run) is none)
  claim if run.closure() is some(closure) {
    closing_error(run) == closure.error and closure.passes() == is_acceptable(run)
  }
}

pub fn adjusted(run: Run) -> List<Adjusted>? {
  spec precision = run.plan.precision

  // A run is adjusted exactly when it's closed, and within the tolerance that was entered.
  claim (result is not none) == is_acceptable(run)

  // Both marks keep their known heights.
  claim if result is some(points) and known_end(run) is some(known) {
    points.size == run.setups.size + 1
      and points[0].height == in_steps(run.plan.start.height, precision)
      and points[0].correction == 0
      and points[run.setups.size].height == in_steps(known, precision)
  }

  // From one point to the next, the height changes by the measured rise plus a correction, which
  // is that setup's share of the error by distance.
  claim if result is some(points) and closing_error(run) is some(error) {
    whole = distance_along(run.setups)
    every i, setup in run.setups {
      points[i + 1].height - points[i].height
          == in_steps(setup.rise(), precision) + points[i + 1].correction
        and -whole
          < points[i + 1].correction * whole + in_steps(error, precision) * setup.length()
          < whole
    }
  }

  // However long the run is, rounding never builds up. Each point is moved by its share of the
  // error, by its distance from the start, to the nearest step.
  claim if result is some(points) {
    every i in 0..=run.setups.size {
      is_adjusted_at(
        distance_along(run.setups[..i]),
        measured_height(run, i),
        points[i].height,
        run,
      )
    }
  }

  corrections = try (try run.closure()).corrections
  per_thousandth = run.plan.precision.per_thousandth
  start = run.plan.start.height * per_thousandth
  var points: List<Adjusted> = [Adjusted { correction: 0, height: start }]
  for at, setup in run.setups {
    invariant every i in 0..=at {
      points[i].height
        == start + in_steps(back_minus_fore(run.setups[..i]), precision) + corrections[..i].sum()
    }

    invariant every i in 0..at {
      points[i + 1].correction == corrections[i]
        and points[i + 1].height - points[i].height
          == in_steps(run.setups[i].rise(), precision) + corrections[i]
    }

    height = points[at].height + setup.rise() * per_thousandth + corrections[at]
    points.push(Adjusted { correction: corrections[at], height })
  }

  points
}

// `setup` is the one that led here, so the starting mark has none. `concerns` are that setup's.
pub data Point {
  key number: Int,
  name: Text,
  is_mark: Bool,  // Whether the run starts or is closed on it.
  distance: Int,
  height: Int,
  adjusted: Adjusted?,
  setup: Setup?,
  concerns: List<Concern>,
}

// Whether the setup that led to this point deserves a flag, by the run's present limits.
spec fn fits_point(concern: Concern, run: Run, number: Int) -> Bool {
  setup = run.setups.get(number - 1) else return false
  fits_sight(concern, setup.back, run.plan.limits)
    or fits_sight(concern, setup.fore, run.plan.limits)
    or fits_balance(concern, setup, total_lean(run.setups[..number - 1]), run.plan.limits)
}

pub fn of(run: Run) -> List<Point> {
  // Each point has its measured height, and its adjustment exactly when the run passes.
  claim result.size == run.setups.size + 1 and every i, point in result {
    point.height == measured_height(run, i) and (point.adjusted is not none) == is_acceptable(run)
  }

  claim every i, point in result { point.adjusted == (adjusted(run) else []).get(i) }

  // Beside them are the point's own name, setup, distance and flags.
  claim every i, point in result {
    point.number == i
      and point.name == run.point_name(i)
      and point.setup == run.setups.get(i - 1)
      and point.distance == distance_along(run.setups[..i])
  }

  claim every i, point in result {
    every concern: Concern { point.concerns.has(concern) == fits_point(concern, run, i) }
  }

  adjustments = adjusted(run) else []
  limits = run.plan.limits
  var points = List<Point>(), distance = 0, imbalance = 0
  for number, height in heights(run) {
    invariant distance == distance_along(run.setups[..max(number - 1, 0)])
    invariant imbalance == total_lean(run.setups[..max(number - 1, 0)])
    invariant every i, point in points {
      every concern: Concern { point.concerns.has(concern) == fits_point(concern, run, i) }
    }

    setup = run.setups.get(number - 1)
    var concerns = List<Concern>()
    if setup is some(it) {
      concerns = checks.of_sight(it.back, limits)
        + checks.of_sight(it.fore, limits)
        + checks.of_balance(it, imbalance, limits)
      distance += it.length()
      imbalance += it.imbalance()
    }

    name = run.point_name(number)
    points.push(Point {
      number,
      name,
      is_mark: number == 0 or (number == run.setups.size and run.is_closed()),
      distance,
      height,
      adjusted: adjustments.get(number),
      setup,
      concerns,
    })
  }

  points
}

pub fn flagged_setups(run: Run) -> Int { of(run).count(point => not point.concerns.is_empty()) }
