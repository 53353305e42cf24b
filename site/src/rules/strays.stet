// The reference values that the curves are further from than the tolerance. The verdict only
// compares the bands with the curves, so it says nothing of these.
import ./age
import ./amount { write_percent }
import ./plan { Plan }
import ./points { Point }

pub spec fn is_followed(plan: Plan, value: Point) -> Bool {
  is_close_for_each(plan, value, plan.study.settings.tolerance.units)
}

spec fn is_close_for_each(plan: Plan, value: Point, tolerance: Int) -> Bool {
  (value.sex is :male or plan.female.curves.are_close_to(value, tolerance))
    and (value.sex is :female or plan.male.curves.are_close_to(value, tolerance))
}

// A value's Off curve figure. One for both sexes takes the worse of its two.
pub fn distance(plan: Plan, value: Point) -> Int {
  claim every tolerance: Int {
    (result <= tolerance) == is_close_for_each(plan, value, tolerance)
  }

  plan.worse_for(value.sex, track => track.curves.distance_to(value))
}

pub fn is_stray(plan: Plan, value: Point) -> Bool {
  claim result == not is_followed(plan, value)

  distance(plan, value) > plan.study.settings.tolerance.units
}

pub fn farthest(plan: Plan, values: [Point]) -> Point? {
  claim (result is none) == values.is_empty()
  claim if result is some(found) {
    values.has(found) and every other in values { not outranks(plan, other, found) }
  }

  values.max_by(value => (distance(plan, value), -value.age, value.sex is :female))
}

// The first value is further off the curves, or is as far and listed first: younger, and then
// female.
pub spec fn outranks(plan: Plan, first: Point, second: Point) -> Bool {
  further = distance(plan, first) - distance(plan, second)
  further > 0 or (further == 0 and first.comes_before(second))
}

pub fn describe(plan: Plan, value: Point) -> Text {
  "The {value.sex.qualify("value")} at {age.write(value.age)} is {write_percent(distance(plan, value))} off the curves."
}

pub fn warning(plan: Plan) -> Text? {
  // There's a warning unless the curves pass close to every value.
  claim (result is none) == every value in plan.study.references.list { is_followed(plan, value) }

  strays = plan.study.references.list.filter(value => is_stray(plan, value))
  worst = try farthest(plan, strays)
  if strays.size == 1 {
    return "1 reference value is outside the tolerance. {describe(plan, worst)}"
  }

  figure = write_percent(distance(plan, worst))
  which = if worst.sex is :both { "at" } else { "the {worst.sex.name} value at" }
  "{strays.size} reference values are outside the tolerance. The farthest, {which} {age.write(worst.age)}, is {figure} off the curves."
}
