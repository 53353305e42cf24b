// The reference values that the curves are further from than the tolerance. The verdict only
// compares the bands with the curves, so it says nothing of these.
import ./age
import ./amount { write_percent }
import ./plan { Plan }
import ./points { Point }

pub spec fn is_followed(plan: Plan, value: Point) -> Bool {
  plan.female.curves.are_close_to(value, plan.study.settings.tolerance.units)
}

pub fn is_stray(plan: Plan, value: Point) -> Bool {
  claim result == not is_followed(plan, value)

  plan.female.curves.distance_to(value) > plan.study.settings.tolerance.units
}

pub fn farthest(plan: Plan, values: [Point]) -> Point? {
  claim (result is none) == values.is_empty()
  claim if result is some(found) {
    values.has(found) and every other in values { not outranks(plan, other, found) }
  }

  values.max_by(value => (plan.female.curves.distance_to(value), -value.age))
}

// The first value is further off the curves, or is as far and younger.
pub spec fn outranks(plan: Plan, first: Point, second: Point) -> Bool {
  further = plan.female.curves.distance_to(first) - plan.female.curves.distance_to(second)
  further > 0 or (further == 0 and first.age < second.age)
}

pub fn describe(plan: Plan, value: Point) -> Text {
  "The value at {age.write(value.age)} is {write_percent(plan.female.curves.distance_to(value))} off the curves."
}

pub fn warning(plan: Plan) -> Text? {
  // There's a warning unless the curves pass close to every value.
  claim (result is none) == every value in plan.study.references.list { is_followed(plan, value) }

  strays = plan.study.references.list.filter(value => is_stray(plan, value))
  worst = try farthest(plan, strays)
  if strays.size == 1 {
    return "1 reference value is outside the tolerance. {describe(plan, worst)}"
  }

  distance = write_percent(plan.female.curves.distance_to(worst))
  "{strays.size} reference values are outside the tolerance. The farthest, at {age.write(worst.age)}, is {distance} off the curves."
}
