// What's checked while the level still stands, when a mistake costs only another look.
import json { Json }
import ./shot { Shot }
import ./sight { Reading, Setup, Sight }
import ./units { Units }

// A distance comes from two readings, so it has the same range.
pub type Distance = Reading

pub data Limits {
  wire_gap: Reading,
  rod_length: Reading,
  lowest_reading: Reading,  // Warm air near the ground bends a line of sight.
  longest_sight: Distance,
  setup_imbalance: Distance,
  run_imbalance: Distance,
}

pub Limits is Json

pub fn Limits.usual(units: Units) -> Limits {
  match units {
    :meters => Limits {
      wire_gap: 3,
      rod_length: 5_000,
      lowest_reading: 300,
      longest_sight: 700,
      setup_imbalance: 100,
      run_imbalance: 100,
    }
    :feet => Limits {
      wire_gap: 10,
      rod_length: 16_000,
      lowest_reading: 1_000,
      longest_sight: 2_300,
      setup_imbalance: 330,
      run_imbalance: 330,
    }
  }
}

// Each holds the figure that broke its limit.
pub type Concern =
  | wires_disagree(gap: Int)
  | off_the_rod(upper: Int)
  | too_low(lower: Int)
  | too_far(distance: Int)
  | setup_uneven(imbalance: Int)
  | run_uneven(imbalance: Int)

// Whether a sight deserves this concern, with this figure. It reads just the wires, so that a slip
// in one of Sight's methods isn't in the claims too.
pub spec fn fits_sight(concern: Concern, sight: Sight, limits: Limits) -> Bool {
  match concern {
    :wires_disagree(gap) =>
      gap == (sight.upper + sight.lower - 2 * sight.middle).abs() and gap > limits.wire_gap
    :off_the_rod(upper) => upper == sight.upper and upper > limits.rod_length
    :too_low(lower) => lower == sight.lower and lower < limits.lowest_reading
    :too_far(distance) => distance == sight.upper - sight.lower and distance > limits.longest_sight
    :setup_uneven(_) | :run_uneven(_) => false
  }
}

pub fn of_sight(sight: Sight, limits: Limits) -> List<Concern> {
  claim every concern: Concern { result.has(concern) == fits_sight(concern, sight, limits) }
  claim result.is_empty()
    == (-limits.wire_gap <= sight.upper + sight.lower - 2 * sight.middle <= limits.wire_gap
      and limits.lowest_reading <= sight.lower
      and sight.upper <= limits.rod_length
      and sight.upper - sight.lower <= limits.longest_sight)

  var found = List<Concern>()
  if sight.wire_gap() > limits.wire_gap { found.push(:wires_disagree(sight.wire_gap())) }
  if sight.upper > limits.rod_length { found.push(:off_the_rod(sight.upper)) }
  if sight.lower < limits.lowest_reading { found.push(:too_low(sight.lower)) }
  if sight.distance() > limits.longest_sight { found.push(:too_far(sight.distance())) }
  found
}

// If one wire of a sound sight is keyed wrongly, by more than twice the wires' limit, it's caught.
pub proof fn one_wrong_wire_is_caught(called: Sight, keyed: Sight, limits: Limits) {
  spec upper = keyed.upper - called.upper
  spec middle = keyed.middle - called.middle
  spec lower = keyed.lower - called.lower

  require called.wire_gap() <= limits.wire_gap
  require (upper, middle) == (0, 0) or (upper, lower) == (0, 0) or (middle, lower) == (0, 0)
  require (upper + middle + lower).abs() > 2 * limits.wire_gap

  claim not of_sight(keyed, limits).is_empty()
}

// Whether a side shot deserves this concern, with this figure. It's never one about balance.
pub spec fn fits_shot(concern: Concern, shot: Shot, limits: Limits) -> Bool {
  (upper, lower) = (shot.outer?.upper else shot.middle, shot.outer?.lower else shot.middle)
  match concern {
    :wires_disagree(gap) => gap == (upper + lower - 2 * shot.middle).abs() and gap > limits.wire_gap
    :off_the_rod(largest) => largest == max(upper, lower) and largest > limits.rod_length
    :too_low(lowest) => not shot.is_inverted and lowest == lower and lowest < limits.lowest_reading
    :too_far(distance) => distance == (upper - lower).abs() and distance > limits.longest_sight
    :setup_uneven(_) | :run_uneven(_) => false
  }
}

pub fn of_shot(shot: Shot, limits: Limits) -> List<Concern> {
  claim every concern: Concern { result.has(concern) == fits_shot(concern, shot, limits) }

  // An inverted rod's small readings are at its top, far from the ground.
  lowest_reading = if shot.is_inverted { 0 } else { limits.lowest_reading }
  if shot.upright() is some(sight) { return of_sight(sight, Limits { ..limits, lowest_reading }) }

  var found = List<Concern>()
  if shot.middle > limits.rod_length { found.push(:off_the_rod(shot.middle)) }
  if shot.middle < lowest_reading { found.push(:too_low(shot.middle)) }
  found
}

// How much farther a setup looked back than ahead, from its wires.
pub spec fn lean(setup: Setup) -> Int {
  (setup.back.upper - setup.back.lower) - (setup.fore.upper - setup.fore.lower)
}

// Whether a setup's distances deserve this concern. A setup that leaves a lopsided run no worse
// than it found it isn't blamed for it.
pub spec fn fits_balance(concern: Concern, setup: Setup, before: Int, limits: Limits) -> Bool {
  match concern {
    :setup_uneven(own) => own == lean(setup) and own.abs() > limits.setup_imbalance
    :run_uneven(after) => after == before + lean(setup)
      and after.abs() > limits.run_imbalance
      and after.abs() > before.abs()
    else => false
  }
}

// `before` is the imbalance of the run up to this setup.
pub fn of_balance(setup: Setup, before: Int, limits: Limits) -> List<Concern> {
  claim every concern: Concern {
    result.has(concern) == fits_balance(concern, setup, before, limits)
  }

  // A run never drifts past its limit without a warning.
  claim if result.is_empty() and before.abs() <= limits.run_imbalance {
    (before + lean(setup)).abs() <= limits.run_imbalance
  }

  var found = List<Concern>()
  if setup.imbalance().abs() > limits.setup_imbalance {
    found.push(:setup_uneven(setup.imbalance()))
  }

  after = before + setup.imbalance()
  if after.abs() > max(limits.run_imbalance, before.abs()) { found.push(:run_uneven(after)) }
  found
}
