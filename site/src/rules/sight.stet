// What the observer reads through the level. Nothing here is a float, so sums are exact. Readings
// and heights count thousandths of a meter or a foot, and distances count tenths.
import json { Json }

// The keypad takes two digits before the point, which is more than any rod needs.
pub const max_reading = 99_999

pub type Reading = Int where 0 <= it <= max_reading

// One look at the rod. The middle wire carries the height.
pub data Sight { upper: Reading, middle: Reading, lower: Reading } where lower < middle < upper
pub Sight is Json

pub fn Sight.from_wires(upper: Reading, middle: Reading, lower: Reading) -> Sight? {
  claim (result is not none) == (lower < middle < upper)
  claim if result is some(s) { (s.upper, s.middle, s.lower) == (upper, middle, lower) }

  if lower < middle < upper { Sight { upper, middle, lower } } else { none }
}

// The rod is 100 times as far away as the outer wires are apart, so each thousandth between them
// is a tenth of distance.
pub fn Sight.distance(self) -> Int { @upper - @lower }

pub fn Sight.upper_half(self) -> Int { @upper - @middle }
pub fn Sight.lower_half(self) -> Int { @middle - @lower }

// The middle wire is halfway between the others, so a perfect sight has no gap.
pub fn Sight.wire_gap(self) -> Int { (@upper_half() - @lower_half()).abs() }

// The distance that counts toward the error allowed. If the wires disagree, one of them is wrong,
// so only the smaller half is trusted.
pub fn Sight.counted_distance(self, max_gap: Int) -> Int {
  if @wire_gap() > max_gap { 2 * min(@upper_half(), @lower_half()) } else { @distance() }
}

// One stand of the level.
pub data Setup { back: Sight, fore: Sight }
pub Setup is Json

pub fn Setup.rise(self) -> Int { @back.middle - @fore.middle }
pub fn Setup.length(self) -> Int { @back.distance() + @fore.distance() }

// How much farther the level looked back than ahead.
pub fn Setup.imbalance(self) -> Int { @back.distance() - @fore.distance() }
