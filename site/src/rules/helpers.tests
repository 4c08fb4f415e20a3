import json
import time
import ./checks { Limits }
import ./plan { Mark, Plan }
import ./run { Run }
import ./sheet { Sheet }
import ./shot { Shot }
import ./sight { Setup, Sight }
import ./tolerance { Tolerance }
import ./units { Precision }

// A sight whose wires agree as well as its distance, in tenths, allows.
pub fn sight_at(middle: Int, distance: Int) -> Sight {
  lower = middle - distance / 2
  Sight { upper: lower + distance, middle, lower }
}

// A balanced setup, whose two sights are each `distance` long.
pub fn setup_of(back: Int, fore: Int, distance: Int) -> Setup {
  Setup { back: sight_at(back, distance), fore: sight_at(fore, distance) }
}

// It's inverted if its wires rise.
pub fn three_wires(upper: Int, middle: Int, lower: Int) -> Shot {
  Shot.from_wires(upper, middle, lower, upper < lower) else panic("the wires are in order")
}

pub fn middle_only(middle: Int, is_inverted: Bool = false) -> Shot {
  Shot { middle, outer: none, is_inverted }
}

// An open run from BM 1, at 100 m, that may be out by 5 mm.
pub fn run_of(setups: [Setup]) -> Run {
  plan = Plan {
    title: "Test",
    units: :meters,
    start: Mark { name: "BM 1", height: 100_000 },
    tolerance: Tolerance { amount: 5, growth: :fixed },
    limits: Limits.usual(:meters),
  }

  var run = Run(plan, time.Date.of(2027, 1, 8) else panic("that's a date"))
  for setup in setups {
    run.book_sight(setup.back)
    run.book_sight(setup.fore)
  }

  run
}

// The saved text of a sheet whose run has one setup, and has failed and been mended.
pub fn saved_sheet(id: Int, title: Str) -> Text {
  var run = run_of([setup_of(1500, 1000, 300)])
  run.close(:at_mark(Mark { name: "BM 2", height: 100_506 }))
  run.revise(Plan { ..run.plan, title, start: Mark { name: "BM 1", height: 100_004 } })
  json.encode(Sheet { id, run })
}

// The saved text of a sheet with a shot from a whole setup, and one from a setup that's half done.
pub fn saved_sheet_with_shots(id: Int) -> Text {
  var run = run_of([])
  run.book_sight(sight_at(1500, 300))
  run.book_shot(three_wires(2090, 2150, 2210), "Soffit")
  for _ in 0..2 { run.book_sight(sight_at(1500, 300)) }
  run.book_shot(middle_only(420), "")
  json.encode(Sheet { id, run })
}

// These make other numbers, other names, other types and broken JSON.
pub const stray_characters: List<Text> = ["1", "9", "x", "-", "\"", " "]

pub fn spoil(text: Str, at: Int, stray: Str) -> Text { "{text[..at]}{stray}{text[at + 1..]}" }

pub fn is_well_formed(text: Str) -> Bool { json.RawJson.read_json(text) is not none }

// These are small, so that a run often crosses its tolerance, both ways.
pub type Shift = Int where 0 <= it <= 7

// Something that can change a run's verdict, or that mustn't.
pub type Step =
  | close_on_mark(Shift)
  | close_loop
  | reopen
  | rekey(middle: Shift, upper: Shift)
  | move_start(Shift)
  | set_tolerance(Shift)
  | set_wire_limit(Shift)
  | set_precision(Precision)
  | reload

// `number` goes into the names of the marks, so that each step's can be told apart.
pub fn take_step(edit run: Run, step: Step, number: Int) {
  var plan = run.plan
  match step {
    :close_on_mark(shift) =>
      run.close(:at_mark(Mark { name: "K{number}", height: 100_000 + shift }))
    :close_loop => run.close(:at_start)
    :reopen => run.reopen()
    :rekey(middle, upper) => {
      run.reopen()
      _ = run.take_back_sight()
      run.book_sight(Sight { upper: 1900 + 100 * upper, middle: 1500 + middle, lower: 1100 })
    }
    :move_start(shift) => plan.start = Mark { name: "S{number}", height: 100_000 + shift }
    :set_tolerance(amount) => plan.tolerance.amount = 2 * amount
    :set_wire_limit(limit) => plan.limits.wire_gap = 100 * limit
    :set_precision(precision) => plan.precision = precision
    :reload => run = json.decode<Run>(json.encode(run))
  }

  if plan != run.plan { run.revise(plan) }
}
