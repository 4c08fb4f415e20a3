// A run's side shots, as the book and the spreadsheet show them.
import ./checks { Concern, fits_shot }
import ./closing { distance_along }
import ./points { is_acceptable, known_end }
import ./route { back_minus_fore }
import ./run { Run }
import ./shot { Shot, title }
import ./sight { Sight }
import ./units { fine_per_thousandth }

// `adjusted` is the height with its correction, as a fine number.
pub data SidePoint {
  name: Text,
  setup: Size,
  shot: Shot,
  line_of_sight: Int,
  height: Int,
  adjusted: Int?,
  concerns: List<Concern>,
}

// The backsight of a setup, which may still be waiting for its foresight.
fn backsight(run: Run, setup: Size) -> Sight {
  require setup < run.setups.size or (setup == run.setups.size and run.stage is :foresight(_))

  if setup < run.setups.size { return run.setups[setup].back }
  :foresight(back) = run.stage else panic("the setup has begun")
  back
}

// The line of sight of a setup that's waiting for its foresight.
pub fn present_line_of_sight(run: Run) -> Int? {
  claim (result is not none) == (run.stage is :foresight(_))
  claim if run.stage is :foresight(back) {
    result == run.plan.start.height + back_minus_fore(run.setups) + back.middle
  }

  :foresight(back) = run.stage else return none
  points.heights(run)[run.setups.size] + back.middle
}

// Whether `correction` is the whole number nearest to `total` × `along` / `whole`, or the higher of
// two that are as near.
spec fn is_rounded_share(correction: Int, total: Int, along: Int, whole: Int) -> Bool {
  -whole < 2 * (correction * whole - total * along) <= whole
}

fn share(total: Int, along: Int, whole: Int) -> Int {
  require whole > 0
  claim is_rounded_share(result, total, along, whole)

  (2 * total * along + whole).floor_div(2 * whole)
}

pub fn of(run: Run) -> List<SidePoint> {
  // Every shot is there, with its own name, setup and readings, and just the flags that it
  // deserves.
  claim result.size == run.shots.size
  claim every i, booked in run.shots {
    result[i].name == title(i, booked.name)
      and result[i].setup == booked.setup
      and result[i].shot == booked.shot
  }

  claim every point in result {
    every concern: Concern {
      point.concerns.has(concern) == fits_shot(concern, point.shot, run.plan.limits)
    }
  }

  // Its height is its setup's line of sight less the middle reading, or plus it if it's inverted.
  claim every point in result {
    behind = run.plan.start.height + back_minus_fore(run.setups[..point.setup])
    point.line_of_sight == behind + backsight(run, point.setup).middle
      and point.height - point.line_of_sight
        == if point.shot.is_inverted { point.shot.middle } else { -point.shot.middle }
  }

  // It's adjusted exactly when the run passes, by the correction that's due where its level stood.
  claim every point in result { (point.adjusted is not none) == is_acceptable(run) }
  claim every point in result {
    if point.adjusted is some(adjusted) and known_end(run) is some(known) {
      error = run.plan.start.height + back_minus_fore(run.setups) - known
      back = run.setups[point.setup].back
      along = distance_along(run.setups[..point.setup]) + back.upper - back.lower
      is_rounded_share(adjusted - point.height * 10, -error * 10, along, distance_along(run.setups))
    }
  }

  if run.shots.is_empty() { return [] }
  (route_points, whole) = (points.of(run), run.length())
  total: Int? = if run.closure() is some(closure) and closure.passes() {
    -closure.error * fine_per_thousandth
  } else {
    none
  }

  var found = List<SidePoint>()
  for at, booked in run.shots {
    (behind, back) = (route_points[booked.setup], backsight(run, booked.setup))
    line_of_sight = behind.height + back.middle
    height = booked.shot.height(line_of_sight)
    correction = total.map(it => share(it, behind.distance + back.distance(), whole))
    found.push(SidePoint {
      name: title(at, booked.name),
      setup: booked.setup,
      shot: booked.shot,
      line_of_sight,
      height,
      adjusted: correction.map(it => height * fine_per_thousandth + it),
      concerns: checks.of_shot(booked.shot, run.plan.limits),
    })
  }

  found
}
