// A side shot: a look at the rod on something that isn't on the route.
import json { Json }
import ./sight { Reading, Sight }

pub data OuterWires { upper: Reading, lower: Reading }

// The wires are kept as they were seen. A shot with the middle only has no outer ones.
pub data Shot { middle: Reading, outer: OuterWires?, is_inverted: Bool }
  where is_in_order(middle, outer, is_inverted)

pub Shot is Json

// An inverted rod counts down from what it's held against, so its readings rise toward the ground.
fn is_in_order(middle: Reading, outer: OuterWires?, is_inverted: Bool) -> Bool {
  wires = outer else return true
  if is_inverted { wires.upper < middle < wires.lower } else { wires.lower < middle < wires.upper }
}

pub fn Shot.from_wires(
  upper: Reading,
  middle: Reading,
  lower: Reading,
  is_inverted: Bool,
) -> Shot? {
  claim (result is not none)
    == if is_inverted { upper < middle < lower } else { upper > middle > lower }

  outer = OuterWires { upper, lower }
  if is_in_order(middle, outer, is_inverted) { Shot { middle, outer, is_inverted } } else { none }
}

// The three readings from the largest down, as an upright rod would give them.
pub fn Shot.upright(self) -> Sight? {
  OuterWires { upper, lower } = try @outer
  Sight { upper: max(upper, lower), middle: @middle, lower: min(upper, lower) }
}

pub fn Shot.distance(self) -> Int? {
  claim result == @outer.map(wires => (wires.upper - wires.lower).abs())

  @upright()?.distance()
}

pub fn Shot.height(self, line_of_sight: Int) -> Int {
  if @is_inverted { line_of_sight + @middle } else { line_of_sight - @middle }
}

// A shot in the book. `setup` counts from 0, and `name` is blank unless the crew gave it one.
pub data BookedShot { setup: Size, shot: Shot, name: Text }
pub BookedShot is Json

// What was read, and from where, whatever it's called.
pub fn BookedShot.reading(self) -> (Size, Shot) { (@setup, @shot) }

pub fn readings(shots: [BookedShot]) -> List<(Size, Shot)> { shots.map(booked => booked.reading()) }

// What the shot at this position in its run is called, given the crew's name for it.
pub fn title(at: Int, name: Str) -> Text {
  if name.is_blank() { "SS {at + 1}" } else { name.trim() }
}
