// The sentences that tell the crew what a check found.
import ./rules/checks { Concern }
import ./rules/closing { Closure }
import ./rules/plan { Plan }
import ./rules/points
import ./rules/run { Fail, Run }
import ./rules/shot { Shot }
import ./rules/side_points
import ./rules/sight { Reading, Sight }
import ./rules/slips { Blunder }
import ./rules/units { Units }

pub fn halves(sight: Sight, units: Units) -> Text {
  scale = units.error()
  "The wires are {scale.number(sight.upper_half())} and {scale.text(sight.lower_half())} apart."
}

// One of a shot's readings. An inverted one has its minus sign even if it's zero.
pub fn shot_reading(reading: Reading, shot: Shot, units: Units) -> Text {
  "{if shot.is_inverted { "−" } else { "" }}{units.height().number(reading)}"
}

pub fn imbalance(amount: Int, units: Units) -> Text {
  if amount == 0 { return "Even" }
  "{units.distance().text(amount.abs())} longer {if amount > 0 { "back" } else { "ahead" }}"
}

pub fn concern(found: Concern, plan: Plan) -> Text {
  (units, limits) = (plan.units, plan.limits)
  (error, height, distance) = (units.error(), units.height(), units.distance())
  match found {
    :wires_disagree(gap) =>
      "The wires disagree by {error.text(gap)} (limit {error.number(limits.wire_gap)})."
    :off_the_rod(upper) =>
      "{height.number(upper)} is off the top of a {height.text(limits.rod_length)} rod."
    :too_low(lower) => "{height.number(lower)} is too near the ground (limit {height.number(limits.lowest_reading)})."
    :too_far(length) =>
      "The sight is {distance.text(length)} long (limit {distance.number(limits.longest_sight)})."
    :setup_uneven(amount) =>
      "The setup is {imbalance(amount, units)} (limit {distance.number(limits.setup_imbalance)})."
    :run_uneven(amount) =>
      "The run is {imbalance(amount, units)} (limit {distance.number(limits.run_imbalance)})."
  }
}

pub fn longer_side(amount: Int) -> Text {
  if amount == 0 { return "Back and ahead are equal" }
  "{if amount > 0 { "Backsights" } else { "Foresights" }} are longer"
}

// What to ask the observer when three readings don't agree. A long list of guesses wouldn't help.
pub fn what_to_ask(
  readings: (Reading, Reading, Reading),
  plan: Plan,
  is_inverted: Bool = false,
) -> Text {
  (upper, middle, lower) = readings
  guesses = slips.in_sight(upper, middle, lower, plan.limits.wire_gap, is_inverted)
    .map(slip => "the {slip.wire.name} {plan.units.height().number(slip.meant)}")
  if 1 <= guesses.size <= 2 {
    return "Was {guesses.join(", or ")}? Ask for it again, and tap it to rekey."
  }

  "Ask for all three again, and tap one to rekey it."
}

pub fn blunder(found: Blunder, run: Run) -> Text {
  match found {
    :whole_unit => "The error is about 1 {run.plan.units.symbol}. Was a whole number misread, on the rod or in a mark's height?"
    :sights_swapped(setup) => "The error is about twice the rise to {run.point_name(setup)}. Were the two sights of setup {setup} swapped?"
  }
}

fn earlier_fail(earlier: Fail, units: Units) -> Text {
  (error, height) = (units.error(), units.height())
  "This run failed earlier by {error.signed_text(earlier.error)} "
    + "against ±{error.fine().text(earlier.allowance)}, "
    + "from {height.text(earlier.start_height)} to {earlier.mark.name} at {height.text(earlier.mark.height)}."
}

// The cautions that a closed run's report and its CSV file give in the same words, each with its
// label in the file. A changed tolerance isn't one of them. The file gives that beside the present
// tolerance, even for a run that has been reopened, and the report gives `changed_tolerance`.
pub fn cautions(run: Run) -> List<(Text, Text)> {
  var found = List<(Text, Text)>()
  if run.closure()?.passes() == true {
    for earlier in run.all_fails() {
      found.push(("Earlier result", earlier_fail(earlier, run.plan.units)))
    }
  }

  flagged = points.flagged_setups(run)
  if flagged > 0 {
    found.push(("Flags", "{flagged.with_noun("setup is", "setups are")} flagged."))
  }

  if run.plan.tolerance.growth == :root_of_length and run.counted_length() < run.length() {
    counted = run.plan.units.distance().text(run.counted_length())
    why = "a sight whose wires disagree counts as 200 times its smaller half interval"
    found.push(("Length", "Only {counted} counted toward the error allowed, because {why}."))
  }

  shots = side_points.of(run)
  if not shots.is_empty() {
    count = "{if shots.size == 1 { "is" } else { "are" }} {shots.size.with_noun("side shot")}"
    found.push(("Side shots", "There {count}, which closing doesn't check."))
  }

  flagged_shots = shots.count(point => not point.concerns.is_empty())
  if flagged_shots > 0 {
    count = flagged_shots.with_noun("side shot is", "side shots are")
    found.push(("Side shot flags", "{count} flagged."))
  }

  found
}

pub fn changed_tolerance(run: Run) -> Text? {
  first = try run.replaced_tolerance()
  "The tolerance was {first.describe(run.plan.units)} when this run was first closed."
}

pub fn verdict(closure: read Closure?) -> Text {
  closed = closure else return "Open"
  if closed.passes() { "Within tolerance" } else { "Outside tolerance" }
}
