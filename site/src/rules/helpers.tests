import ./sight { Setup, Sight }

// A sight whose wires agree as well as its distance, in tenths, allows.
pub fn sight_at(middle: Int, distance: Int) -> Sight {
  lower = middle - distance / 2
  Sight { upper: lower + distance, middle, lower }
}

// A balanced setup, whose two sights are each `distance` long.
pub fn setup_of(back: Int, fore: Int, distance: Int) -> Setup {
  Setup { back: sight_at(back, distance), fore: sight_at(fore, distance) }
}
