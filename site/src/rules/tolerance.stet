// How large a closing error may be.
import json { Json }
import ./units { Units, fine_per_thousandth }

pub const max_tolerance = 999

// In thousandths, so it's millimeters on a metric run.
pub type Amount = Int where 0 <= it <= max_tolerance

// A tolerance is usually its amount times the square root of the run's kilometers or miles.
pub type Growth = root_of_length | fixed
pub data Tolerance { amount: Amount, growth: Growth }
pub Tolerance is Json

// Whether an error, in thousandths, is acceptable after `length` tenths. Squaring both sides
// leaves nothing to round.
pub spec fn is_within(error: Int, tolerance: Tolerance, units: Units, length: Int) -> Bool {
  per_long_unit = if units == :meters { 1000 * 10 } else { 5280 * 10 }
  match tolerance.growth {
    :fixed => -tolerance.amount <= error <= tolerance.amount
    :root_of_length => error * error * per_long_unit <= tolerance.amount * tolerance.amount * length
  }
}

// The largest error that's acceptable, as a fine number. It's rounded down, so the figure on the
// page never seems to disagree with the verdict.
pub fn Tolerance.allowance(self, units: Units, length: Int) -> Int {
  require length >= 0
  claim every error: Int {
    is_within(error, self, units, length) == (-result <= error * 10 <= result)
  }

  fine = @amount * fine_per_thousandth
  match @growth {
    :fixed => fine
    :root_of_length => (fine * fine * length / units.long_tenths).isqrt()
  }
}

pub fn Tolerance.describe(self, units: Units) -> Text {
  amount = units.error().text(@amount)
  match @growth {
    :fixed => "{amount} in all"
    :root_of_length => "{amount} × √{units.long_symbol}"
  }
}
