// What the choice of Adjust to must leave alone. The choice itself is a Precision, in units.stet.
import ./checks { Concern }
import ./plan { Plan }
import ./points
import ./run { Run }
import ./side_points
import ./sight { Sight }

// Two runs that differ only in how finely they're adjusted have the same verdict, and the same
// figures and flags apart from the adjusted ones.
pub proof fn precision_changes_only_the_adjustment(one: Run, other: Run, next: Sight) {
  require other.plan == Plan { ..one.plan, precision: other.plan.precision }
  require (one.setups, one.stage, one.shots) == (other.setups, other.stage, other.shots)

  claim one.allowance() == other.allowance()
  claim one.closure()?.error == other.closure()?.error
  claim one.closure()?.passes() == other.closure()?.passes()
  claim one.concerns(next) == other.concerns(next)
  claim one.backsight_concerns() == other.backsight_concerns()
  claim points.of(one).size == points.of(other).size
    and side_points.of(one).size == side_points.of(other).size
  claim every i, point in points.of(one) {
    twin = points.of(other)[i]
    (point.height, point.distance, point.setup) == (twin.height, twin.distance, twin.setup)
      and every concern: Concern { point.concerns.has(concern) == twin.concerns.has(concern) }
  }

  claim every i, point in side_points.of(one) {
    twin = side_points.of(other)[i]
    (point.height, point.line_of_sight, point.shot) == (twin.height, twin.line_of_sight, twin.shot)
      and every concern: Concern { point.concerns.has(concern) == twin.concerns.has(concern) }
  }
}
