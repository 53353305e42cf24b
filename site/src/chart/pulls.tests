import ../rules/helpers { point, points_of }
import ../rules/study { Settings }

// A notch on this chart is 1,000, which is far wider than the range at one year.
test "a narrow range on a tall chart isn't thrown open by a key or a sideways drag" {
  handles = points_of([point(0, 10_000, 100_000), point(365, 3, 7)])
  values = ValueAxis(Study(Settings {}, handles))
  ages = AgeAxis { last_day: 365, is_stretched: false }
  narrow = handles.list[1]
  expect raised(narrow, :lower, 1, values) == narrow
  expect raised(narrow, :upper, -1, values) == narrow
  expect pulled(handles, narrow, each(Side.all), -48.5, 0.0, ages, values) == point(182, 3, 7)
}

test "a dragged limit only goes the way that the pointer did" (
  handle: Point,
  others: List<Point>,
  side: Side,
  across: i8,
  down: i8,
) {
  handles = points_of(others + [handle.with_sex(:both)])
  study = Study(Settings {}, handles)
  ages = AgeAxis { last_day: study.last_day(), is_stretched: true }
  moved = pulled(handles, handle, side, F64(across), F64(down) / 16.0, ages, ValueAxis(study))
  if down >= 0 { expect moved.limit(side) <= handle.limit(side) }
  if down <= 0 { expect moved.limit(side) >= handle.limit(side) }
}
