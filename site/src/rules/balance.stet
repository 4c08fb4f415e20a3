// Evening out the distances. A level that's slightly out of true errs by the same amount for each
// meter that it looks, so equal totals back and ahead cancel that error.
import ./checks { Limits }
import ./sight { Setup, Sight }

// How much longer the next foresight should be than its backsight, or shorter if it's negative.
// `imbalance` is the run's so far. One that's too large for a single setup is mended over several.
pub fn next_difference(imbalance: Int, limits: Limits) -> Int {
  claim result.abs() <= limits.setup_imbalance

  // No other difference that a setup may have would leave the run more even.
  claim every other: Int {
    if other.abs() <= limits.setup_imbalance {
      (imbalance - result).abs() <= (imbalance - other).abs()
    }
  }

  imbalance.clamp(-limits.setup_imbalance, limits.setup_imbalance)
}

// The rod is never sent beyond the longest sight, or called in to less than half the backsight,
// which after a short one could put it too close to focus on.
spec fn is_allowed(fore: Int, back: Int, limits: Limits) -> Bool {
  fore <= limits.longest_sight
    and 2 * fore >= back
    and -limits.setup_imbalance <= back - fore <= limits.setup_imbalance
}

// How far ahead of the level the rod should stand, now that the backsight is known.
pub fn best_foresight(back: Sight, imbalance: Int, limits: Limits) -> Int {
  spec owed = imbalance + back.distance()
  claim 0 <= result <= limits.longest_sight
  claim if back.distance() <= limits.longest_sight {
    is_allowed(result, back.distance(), limits) and (owed - result).abs() <= imbalance.abs()
  }

  // No other distance that's allowed would leave the run more even.
  claim every other: Int {
    if is_allowed(other, back.distance(), limits) { (owed - result).abs() <= (owed - other).abs() }
  }

  wanted = back.distance() + next_difference(imbalance, limits)
  min(max(wanted, back.distance().ceil_div(2)), limits.longest_sight)
}

// A crew that does as it's told isn't then warned about its balance.
pub proof fn advice_passes_the_check(setup: Setup, imbalance: i32, limits: Limits) {
  require setup.back.distance() <= limits.longest_sight
  require setup.fore.distance() == best_foresight(setup.back, imbalance, limits)
  claim checks.of_balance(setup, imbalance, limits).is_empty()
}
