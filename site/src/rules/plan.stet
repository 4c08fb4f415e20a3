// What the crew enters before the first reading.
import json { Json }
import ./checks { Limits }
import ./tolerance { Tolerance }
import ./units { Units }

// Five digits before the point cover any place on Earth, in feet too.
pub const max_height = 99_999_999

pub type Height = Int where -max_height <= it <= max_height

// A point whose height is already known.
pub data Mark { name: Text, height: Height }
pub Mark is Json

pub data Plan { title: Text, units: Units, start: Mark, tolerance: Tolerance, limits: Limits }
pub Plan is Json
