// What the crew enters before the first reading.
import json { Json }
import ./checks { Limits }
import ./tolerance { Tolerance }
import ./units { Precision, Units }

// Five digits before the point cover any place on Earth, in feet too.
pub const max_height = 99_999_999

pub type Height = Int where -max_height <= it <= max_height

// A point whose height is already known.
pub data Mark { name: Text, height: Height }
pub Mark is Json

pub data Plan {
  title: Text,
  units: Units,
  start: Mark,
  tolerance: Tolerance,
  limits: Limits,
  precision: Precision = :fine,
}

pub Plan is Json

// Makes just the changes that turned `shown` into `entered`. Another tab may have revised this plan
// since a form was filled in from it, and the fields that were left alone mustn't undo that.
pub fn Plan.with_changes(self, shown: Plan, entered: Plan) -> Plan {
  claim if self == shown { result == entered }
  claim if entered == shown { result == self }

  // A run is never judged by one form's amount, applied in another form's way.
  claim result.tolerance == entered.tolerance or result.tolerance == @tolerance

  // A form that left the precision alone keeps whatever another tab has chosen.
  claim result.precision
    == if entered.precision == shown.precision { @precision } else { entered.precision }

  (now, before, after) = (@limits, shown.limits, entered.limits)
  Plan {
    title: latest(@title, shown.title, entered.title),
    units: latest(@units, shown.units, entered.units),
    start: Mark {
      name: latest(@start.name, shown.start.name, entered.start.name),
      height: latest(@start.height, shown.start.height, entered.start.height),
    },
    tolerance: latest(@tolerance, shown.tolerance, entered.tolerance),
    limits: Limits {
      wire_gap: latest(now.wire_gap, before.wire_gap, after.wire_gap),
      rod_length: latest(now.rod_length, before.rod_length, after.rod_length),
      lowest_reading: latest(now.lowest_reading, before.lowest_reading, after.lowest_reading),
      longest_sight: latest(now.longest_sight, before.longest_sight, after.longest_sight),
      setup_imbalance: latest(now.setup_imbalance, before.setup_imbalance, after.setup_imbalance),
      run_imbalance: latest(now.run_imbalance, before.run_imbalance, after.run_imbalance),
    },
    precision: latest(@precision, shown.precision, entered.precision),
  }
}

fn latest<T: Equal + Copy>(saved: T, shown: T, entered: T) -> T {
  if entered == shown { saved } else { entered }
}
