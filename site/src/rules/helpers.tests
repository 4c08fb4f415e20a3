import time
import ./checks { Limits }
import ./plan { Mark, Plan }
import ./run { Run }
import ./sight { Setup, Sight }
import ./tolerance { Tolerance }

// A sight whose wires agree as well as its distance, in tenths, allows.
pub fn sight_at(middle: Int, distance: Int) -> Sight {
  lower = middle - distance / 2
  Sight { upper: lower + distance, middle, lower }
}

// A balanced setup, whose two sights are each `distance` long.
pub fn setup_of(back: Int, fore: Int, distance: Int) -> Setup {
  Setup { back: sight_at(back, distance), fore: sight_at(fore, distance) }
}

// An open run from BM 1, at 100 m, that may be out by 5 mm.
pub fn run_of(setups: [Setup]) -> Run {
  plan = Plan {
    title: "Test",
    units: :meters,
    start: Mark { name: "BM 1", height: 100_000 },
    tolerance: Tolerance { amount: 5, growth: :fixed },
    limits: Limits.usual(:meters),
  }

  var run = Run(plan, time.Date.of(2027, 1, 8) else panic("that's a date"))
  for setup in setups {
    run.book(setup.back)
    run.book(setup.fore)
  }

  run
}
