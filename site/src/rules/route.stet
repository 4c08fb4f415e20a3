// Carrying a height along a route of setups.
import ./checks
import ./sight { Setup }

pub fn back_total(setups: [Setup]) -> Int { setups.sum(setup => setup.back.middle) }
pub fn fore_total(setups: [Setup]) -> Int { setups.sum(setup => setup.fore.middle) }
pub fn length(setups: [Setup]) -> Int { setups.sum(setup => setup.length()) }
pub fn imbalance(setups: [Setup]) -> Int { setups.sum(setup => setup.imbalance()) }

pub fn counted_length(setups: [Setup], max_gap: Int) -> Int {
  setups.sum(setup => setup.back.counted_distance(max_gap) + setup.fore.counted_distance(max_gap))
}

// The backward readings minus the forward readings.
pub spec fn back_minus_fore(setups: [Setup]) -> Int {
  setups.sum(setup => setup.back.middle) - setups.sum(setup => setup.fore.middle)
}

// The backward distances minus the forward distances, from the wires.
pub spec fn total_lean(setups: [Setup]) -> Int { setups.sum(checks.lean) }

// The unadjusted height of the start, and then of the point ahead of each setup.
pub fn heights(start: Int, setups: [Setup]) -> List<Int> {
  claim result.size == setups.size + 1
  claim every i in 0..=setups.size { result[i] - start == back_minus_fore(setups[..i]) }

  var carried: List<Int> = [start]
  for at, setup in setups { carried.push(carried[at] + setup.rise()) }

  carried
}
