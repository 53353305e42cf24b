// Where a handle goes when it's dragged or nudged.
import ../rules/age { Age }
import ../rules/amount { Amount, Exact }
import ../rules/points { Point, Points, Side }
import ../rules/study { Study }
import ./axes { AgeAxis, ValueAxis }

// Handles snap to whole days at first, and to whole months after that.
fn is_stop(day: Int) -> Bool { age.is_early(day) or age.is_month_start(day) }

// The nearest day to `day` that passes a test, from birth to the end of the axis.
fn nearest_day(ages: AgeAxis, day: Int, passes: fn(Int) -> Bool) -> Age? {
  for distance in 0..=ages.last_day {
    for other in [day - distance, day + distance] {
      if 0 <= other <= ages.last_day and passes(other) { return Age(other) }
    }
  }

  none
}

pub fn stop_at(ages: AgeAxis, x: F64) -> Age {
  nearest_day(ages, ages.day_at(x), day => is_stop(day) or day == ages.last_day)
    else panic("birth is a stop")
}

// Moves one of a pair of handles by percentages of the chart. The pair share an age, so a move
// sideways takes both. They stop short of their neighbors, and of each other.
pub fn pulled(
  handles: Points,
  handle: Point,
  side: Side,
  across: F64,
  down: F64,
  ages: AgeAxis,
  values: ValueAxis,
) -> Point {
  day = if across == 0.0 { handle.age } else { stop_at(ages, ages.middle(handle.age) + across) }
  height = values.y(handle.limit(side))
  snapped = values.value_at(height + down)

  // A limit that's between notches keeps its value until it's pulled to another.
  value = if snapped == values.value_at(height) { handle.limit(side) } else { snapped }
  handle.with_limit(side, value, values.snap()).at_age(handles.reachable(handle, day))
}

pub fn raised(handle: Point, side: Side, notches: Int, values: ValueAxis) -> Point {
  value = Amount.of(handle.limit(side) + values.snap() * notches) else return handle
  handle.with_limit(side, value, values.snap())
}

// Moves a pair of handles to the next stop. The direction is 1 for older, or -1 for younger.
pub fn shifted(handles: Points, handle: Point, direction: Int) -> Point {
  var day = handle.age + direction
  while not is_stop(day) { day += direction }
  handle.at_age(handles.reachable(handle, Age.of(day) else handle.age))
}

// Where a dragged edge lands. That's on a day that the spacing allows and that has no pin yet.
pub fn pulled_edge(study: Study, from: Age, across: F64, ages: AgeAxis) -> Age {
  wanted = ages.day_at(ages.edge(from) + across)
  nearest_day(
    ages,
    wanted,
    day => day > 0 and study.settings.spacing.allows(day) and not study.pins.has(day),
  ) else from
}
