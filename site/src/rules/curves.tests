import ./helpers { point, points_of, without_sexes }
import ./sexes { Sex }

test "two handles make straight lines, which are level beyond them" {
  curves = Curves([point(10, 10, 20), point(110, 20, 60)], 0)
  expect curves.on(0) == Interval { lower: 10_000, upper: 20_000 }
  expect curves.on(35) == Interval { lower: 12_500, upper: 30_000 }
  expect curves.on(9999) == Interval { lower: 20_000, upper: 60_000 }
  expect curves.handle_on(35) == some(point(35, 12.5, 30))
}

test "a curve is level at a peak, and has no corner at a handle" {
  curves = Curves([point(0, 0, 100), point(100, 10, 200), point(200, 40, 100)], 0)
  expect curves.on(50).upper == 162_500  // The cubic from slope 1 to slope 0, worked by hand.
  expect (curves.on(101).upper - curves.on(99).upper).abs() <= 1

  // The harmonic mean of the slopes 0.1 and 0.3 is 0.15.
  expect (curves.on(100).lower - curves.on(99).lower - 150).abs() <= 5
  expect (curves.on(101).lower - curves.on(100).lower - 150).abs() <= 5
}

// Checks about fifty days between each handle and the next.
fn expect_well_behaved(handles: [Point], places: Places) {
  curves = Curves(handles, places)
  for handle in handles { expect curves.distance_to(handle) == 0 }
  for i in 1..handles.size {
    (first, last) = (handles[i - 1].age, handles[i].age)
    (from, to) = (curves.on(first), curves.on(last))
    for day in first..last by max((last - first) / 50, 1) {
      here = curves.on(day)
      expect min(from.lower, to.lower) <= here.lower <= max(from.lower, to.lower)
      expect min(from.upper, to.upper) <= here.upper <= max(from.upper, to.upper)
      expect here.upper - here.lower >= min(from.upper - from.lower, to.upper - to.lower) / 2 - 1
    }
  }
}

test "the curves pass through every handle, and neither overshoot nor pinch" (
  first: Point,
  more: List<Point>,
  places: Places,
) {
  expect_well_behaved(without_sexes([first] + more).list, places)
}

test "curves that would cross if each went its own way are kept apart" {
  expect_well_behaved([point(0, 0, 60), point(10, 50, 51), point(200, 99, 100)], 0)
}

test "a short table gets a handle on every value" {
  references = points_of([point(0, 1, 2), point(5, 2, 3), point(10, 3, 4)])
  expect fit(references) == references
}

test "a long table gets handles only where the curves need them" {
  flat = List.filled_by(100, i => point(Age(i), 10, if i == 40 { 30 } else { 20 }))
  handles = fit(points_of(flat))
  expect handles.list.map(handle => Int(handle.age)) == [0, 39, 40, 41, 99]
}

test "a noisy table gets no more handles than can be dragged" {
  noisy = List.filled_by(100, i => point(Age(i), 10, if i % 2 == 0 { 30 } else { 20 }))
  expect fit(points_of(noisy)).list.size == most_fitted
}

test "a fit gives each sex the handles that its values would get by themselves" (
  values: List<Point>,
  shared: u8,
) {
  noisy =
    List.filled_by(shared % 40, i => point(Age(i * 900), 10, if i % 2 == 0 { 30 } else { 20 }))
  references = points_of(noisy + values)
  handles = fit(references)
  for sex in Sex.all {
    alone = without_sexes(references.for_sex(sex))
    expect without_sexes(handles.for_sex(sex)) == fit(alone)
  }

  if references.list.size <= most_fitted { expect handles == references }
}
