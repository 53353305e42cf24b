// The reference values that the curves are further from than the tolerance. The verdict only
// compares the bands with the curves, so it says nothing of these.
import ./amount { to_grains }
import ./plan { Plan }
import ./points { Point }

pub fn is_stray(plan: Plan, value: Point) -> Bool {
  plan.curves.distance_to(value) > plan.study.settings.tolerance.units
}

pub fn warning(plan: Plan) -> Text? {
  // There's a warning unless the curves pass close to every value.
  claim (result is none) == every value in plan.study.references.list { is_followed(plan, value) }

  none
}

// Both curves are within the tolerance of the value, as a share of its own width.
pub spec fn is_followed(plan: Plan, value: Point) -> Bool {
  (limits, settings) = (plan.curves.on(value.age), plan.study.settings)
  lower = to_grains(value.lower, settings.places)
  upper = to_grains(value.upper, settings.places)
  allowed = settings.tolerance.units * (upper - lower)
  (limits.lower - lower).abs() * 1000 <= allowed and (limits.upper - upper).abs() * 1000 <= allowed
}
