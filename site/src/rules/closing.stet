// Closing a run on a known mark: its error, whether that's acceptable, and the corrections.
import ./route { back_minus_fore }
import ./sight { Reading, Setup, Sight }
import ./tolerance { Tolerance, is_within }
import ./units { Precision, Units, fine_per_thousandth, in_steps }

// `error` is the measured height less the known one, in thousandths, and `allowance` is a fine
// number. The corrections, one for each setup, count steps of `precision`. A run that fails has no
// corrections at all.
pub type Closure {
  pub readonly error: Int,
  pub readonly allowance: Int,
  pub readonly precision: Precision,
  pub readonly corrections: List<Int>?,
}
  claim (@corrections is not none) == (-@allowance <= @error * 10 <= @allowance)
  claim if @corrections is some(corrections) {
    corrections.sum() + in_steps(@error, @precision) == 0
  }

pub fn Closure.passes(self) -> Bool { @corrections is not none }

// The distance along the route, from its upper and lower wires.
pub spec fn distance_along(setups: [Setup]) -> Int {
  setups.sum(s => s.back.upper - s.back.lower + s.fore.upper - s.fore.lower)
}

// How much of a sight counts toward the error allowed. Twice a half interval in thousandths is 200
// times it in tenths.
spec fn part_that_counts(sight: Sight, max_gap: Int) -> Int {
  (above, below) = (sight.upper - sight.middle, sight.middle - sight.lower)
  if -max_gap <= above - below <= max_gap { above + below } else { 2 * min(above, below) }
}

pub spec fn length_that_counts(setups: [Setup], max_gap: Int) -> Int {
  setups.sum(s => part_that_counts(s.back, max_gap) + part_that_counts(s.fore, max_gap))
}

spec fn is_good_but_for_one_wire(called: Sight, keyed: Sight, max_gap: Int) -> Bool {
  (upper, middle, lower) =
    (keyed.upper == called.upper, keyed.middle == called.middle, keyed.lower == called.lower)
  -max_gap <= called.upper + called.lower - 2 * called.middle <= max_gap
    and ((upper and middle) or (upper and lower) or (middle and lower))
}

// However far one wire of a good sight is miskeyed, anywhere in a run, the length that counts grows
// by at most 200 times the wires' limit.
pub proof fn one_wrong_wire_adds_little(
  before: [Setup],
  called: Setup,
  keyed: Setup,
  after: [Setup],
  max_gap: Reading,
) {
  require (keyed.fore == called.fore and is_good_but_for_one_wire(called.back, keyed.back, max_gap))
    or (keyed.back == called.back and is_good_but_for_one_wire(called.fore, keyed.fore, max_gap))

  claim length_that_counts(before + [keyed] + after, max_gap)
    <= length_that_counts(before + [called] + after, max_gap) + 2 * max_gap
}

// Each setup's share is less than one step from its exact part of the total.
pub spec fn is_in_proportion(shares: [Int], total: Int, setups: [Setup]) -> Bool {
  whole = distance_along(setups)
  shares.size == setups.size and every i in 0..setups.size {
    -whole < shares[i] * whole - total * setups[i].length() < whole
  }
}

// The one rule of rounding, for points and side shots alike. At `along` of the `whole` distance,
// the correction so far is the whole number nearest to that part of the `total`, and a half goes
// up.
pub spec fn is_rounded_share(correction: Int, total: Int, along: Int, whole: Int) -> Bool {
  -whole < 2 * (correction * whole - total * along) <= whole
}

// Judges a route that should have risen by `known_rise`. `max_gap` is the wires' limit.
pub fn close(
  setups: [Setup],
  known_rise: Int,
  tolerance: Tolerance,
  units: Units,
  max_gap: Int,
  precision: Precision,
) -> Closure {
  require setups.size > 0
  claim result.error == back_minus_fore(setups) - known_rise and result.precision == precision
  claim result.passes()
    == is_within(result.error, tolerance, units, length_that_counts(setups, max_gap))
  claim if result.corrections is some(shares) {
    is_in_proportion(shares, in_steps(-result.error, precision), setups)
  }

  claim if result.corrections is some(shares) {
    (total, whole) = (in_steps(-result.error, precision), distance_along(setups))
    every i in 0..=setups.size {
      is_rounded_share(shares[..i].sum(), total, distance_along(setups[..i]), whole)
    }
  }

  error = route.back_total(setups) - route.fore_total(setups) - known_rise
  allowance = tolerance.allowance(units, route.counted_length(setups, max_gap))
  if error.abs() * fine_per_thousandth > allowance {
    return Closure { error, allowance, precision, corrections: none }
  }

  corrections = spread(-error * precision.per_thousandth, setups)
  Closure { error, allowance, precision, corrections }
}

// Shares out `total` by distance. What's rounded off one share is carried into the next, so
// rounding never builds up along the route.
fn spread(total: Int, setups: [Setup]) -> List<Int> {
  require setups.size > 0
  claim result.sum() == total
  claim is_in_proportion(result, total, setups)
  claim every i in 0..=setups.size {
    is_rounded_share(result[..i].sum(), total, distance_along(setups[..i]), distance_along(setups))
  }

  // No setup is corrected the wrong way, or by more than the whole error.
  claim every share in result { min(total, 0) <= share <= max(total, 0) }

  whole = route.length(setups)
  var shares = List<Int>(), carry = whole / 2  // Starting at a half rounds to the nearest.
  for at, setup in setups {
    invariant 0 <= carry < whole and shares.size == at
    invariant shares.sum() * whole + carry == total * distance_along(setups[..at]) + whole / 2
    invariant every i in 0..=at {
      is_rounded_share(shares[..i].sum(), total, distance_along(setups[..i]), whole)
    }

    invariant every i in 0..at {
      -whole < shares[i] * whole - total * setups[i].length() < whole
    }

    due = total * setup.length() + carry
    shares.push(due.floor_div(whole))
    carry = due.floor_mod(whole)
  }

  shares
}
