// Guesses at what went wrong. They're only ever put to the crew as questions, since a reading
// belongs in the book because it was seen, and not because it fits.
import ./entry { Wire }
import ./run { Run }
import ./shot { Shot }
import ./sight { Reading }
import ./units { fine_per_thousandth }

pub data Slip { wire: Wire, meant: Reading }

// Each common slip that would, by itself, explain why three readings don't agree.
pub fn in_sight(
  upper: Reading,
  middle: Reading,
  lower: Reading,
  max_gap: Int,
  is_inverted: Bool = false,
) -> List<Slip> {
  var found = List<Slip>()
  for wire in Wire.all {
    var wires = [upper, middle, lower]
    for meant in near_misses(wires[Int(wire)]) {
      wires[Int(wire)] = meant
      sight = Shot.from_wires(wires[0], wires[1], wires[2], is_inverted)?.upright() else continue
      if sight.wire_gap() <= max_gap { found.push(Slip { wire, meant }) }
    }
  }

  found
}

// People take the wrong number from the rod, by a tenth or a whole, or swap neighboring digits.
fn near_misses(reading: Reading) -> List<Reading> {
  var changes: List<Int> = [-1000, -100, 100, 1000]
  for place in [1, 10, 100] {
    (high, low) = (reading / (10 * place) % 10, reading / place % 10)
    if high != low { changes.push(9 * place * (low - high)) }
  }

  changes.filter_map(change => Reading.of(reading + change))
}

// A mistake that shifts all three wires alike gets past every check until the run closes.
pub type Blunder = whole_unit | sights_swapped(setup: Int)

// Each such mistake that would, by itself, explain why a run failed, unless it could fit by chance.
pub fn in_run(run: Run) -> List<Blunder> {
  // A narrow fail is never blamed on a swap, and the crew is never offered many to choose from.
  claim result.count(blunder => blunder is :sights_swapped(_)) <= 2
  claim if result.any(blunder => blunder is :sights_swapped(_)) {
    run.closure() is some(judged) and judged.error.abs() * 10 > 3 * judged.allowance
  }

  closure = run.closure() else return []
  if closure.passes() { return [] }

  allowed = closure.allowance / fine_per_thousandth
  var found = List<Blunder>()
  if (closure.error.abs() - 1000).abs() <= allowed { found.push(:whole_unit) }
  if closure.error.abs() * fine_per_thousandth <= 3 * closure.allowance { return found }

  var swaps = List<Blunder>()
  for i, setup in run.setups {
    if (closure.error - 2 * setup.rise()).abs() <= allowed { swaps.push(:sights_swapped(i + 1)) }
  }

  if swaps.size <= 2 { found + swaps } else { found }
}
