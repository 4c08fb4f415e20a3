// The lines of a run's book, which are also the rows of its CSV file.
import ./checks { Concern }
import ./points { Point }
import ./run { Run }
import ./side_points { SidePoint }
import ./sight { Sight }

// A setup that's waiting for its foresight. The point that it leads to has a number and a name, but
// no height yet.
pub data HalfSetup { number: Int, name: Text, back: Sight, concerns: List<Concern> }

// `at` is the shot's position in the run's shots.
pub type Line = point(Point) | half_setup(HalfSetup) | shot(at: Int, point: SidePoint)

// A setup's line keeps its id when its foresight is booked.
pub fn Line.id(self) -> Text {
  match self {
    :point(Point { number, .. }) | :half_setup(HalfSetup { number, .. }) => "point-{number}"
    :shot(at, _) => "shot-{at}"
  }
}

pub fn Line.name(self) -> Str {
  match self {
    :point(point) => point.name
    :half_setup(setup) => setup.name
    :shot(_, point) => point.name
  }
}

pub fn Line.concerns(self) -> [Concern] {
  match self {
    :point(point) => point.concerns
    :half_setup(setup) => setup.concerns
    :shot(_, point) => point.concerns
  }
}

// Each shot comes between its setup's two points. `route` is the run's points, which the screen has
// already worked out.
pub fn of(run: Run, route: [Point]) -> List<Line> {
  shots = side_points.of(run)
  var lines = List<Line>(), at = 0
  for point in route {
    lines.push(:point(point))
    while shots.get(at)?.setup == point.number {
      lines.push(:shot(at, shots[at]))
      at += 1
    }
  }

  if run.stage is :foresight(back) {
    number = run.setups.size + 1
    (name, concerns) = (run.point_name(number), run.backsight_concerns())
    lines.push(:half_setup(HalfSetup { number, name, back, concerns }))
  }

  lines
}
