// The smooth lower and upper limit curves that pass through a set of handles.
//
// Between two handles, each curve is a cubic that only rises or only falls, so it never overshoots
// what was supplied. Before the first handle and after the last, the curves are level.
import ./age { Age }
import ./amount { Amount, Exact, Places, to_grains }
import ./points { Point, Points, Side }

// The two limits on one day, in grains.
pub type Interval { pub readonly lower: Int, pub readonly upper: Int }
  claim @lower < @upper

pub fn Interval.new(lower: Int, upper: Int) -> Interval {
  require lower < upper

  Interval { lower, upper }
}

pub fn Interval.limit(self, side: Side) -> Int {
  if side is :lower { @lower } else { @upper }
}

// A handle, with each curve's slope there. It's in grains and days.
data Knot { day: Age, lower: F64, upper: F64, lower_slope: F64 = 0.0, upper_slope: F64 = 0.0 }

pub type Curves { knots: List<Knot>, places: Places }
  claim @knots.size > 0

// No handle is older than this day.
pub spec fn Curves.ends_by(self, day: Int) -> Bool {
  every knot in @knots { knot.day <= day }
}

// That's why a search of the days up to the oldest handle is enough for every age.
pub proof fn is_level_after(curves: Curves, last_day: Size, day: Size) {
  require curves.ends_by(last_day) and day >= last_day
  claim if curves.on(day) returns limits { curves.on(last_day) == limits }
}

pub fn Curves.new(handles: [Point], places: Places) -> Curves {
  require handles.size > 0
  claim every day: Int {
    if every handle in handles { handle.age <= day } { result.ends_by(day) }
  }

  var knots = handles.map(handle => Knot {
    day: handle.age,
    lower: F64(to_grains(handle.lower, places)),
    upper: F64(to_grains(handle.upper, places)),
  })

  for i in 0..knots.size {
    (before, after) = (copy knots[max(i - 1, 0)], copy knots[min(i + 1, knots.size - 1)])
    edit knot = knots[i]
    knot.lower_slope = slope(before, knot, after, it => it.lower)
    knot.upper_slope = slope(before, knot, after, it => it.upper)
    knot.ease_toward(before)
    knot.ease_toward(after)
  }

  Curves { knots, places }
}

// Fritsch and Butland's slope, which keeps the cubics on both sides from overshooting. At an end,
// the knot stands in for its own missing neighbor.
fn slope(before: Knot, knot: Knot, after: Knot, value: fn(Knot) -> F64) -> F64 {
  (days_before, days_after) = (F64(knot.day - before.day), F64(after.day - knot.day))
  arriving = (value(knot) - value(before)) / max(days_before, 1.0)
  leaving = (value(after) - value(knot)) / max(days_after, 1.0)
  if days_before == 0.0 { return leaving }
  if days_after == 0.0 { return arriving }
  if arriving * leaving <= 0.0 { return 0.0 }
  weighted =
    (2.0 * days_after + days_before) / arriving + (days_after + 2.0 * days_before) / leaving
  3.0 * (days_before + days_after) / weighted
}

fn Knot.width(self) -> F64 { @upper - @lower }

// Flattens both slopes if the curves would pinch on their way to a neighbor. A cubic stays within
// its control points, so it's enough to keep those apart by half of the narrower end's width.
fn Knot.ease_toward(edit self, neighbor: Knot) {
  closing = (@lower_slope - @upper_slope) * F64(neighbor.day - @day) / 3.0
  room = @width() - min(@width(), neighbor.width()) / 2.0
  if closing > room {
    @lower_slope *= room / closing
    @upper_slope *= room / closing
  }
}

pub fn Curves.on(self, day: Int) -> Interval {
  passed = @knots.partition_point(knot => knot.day <= day)
  (from, to) = (@knots[max(passed - 1, 0)], @knots[min(passed, @knots.size - 1)])
  length = F64(to.day - from.day)
  share = if length == 0.0 { 0.0 } else { F64(day - from.day) / length }
  lower = cubic(from.lower, from.lower_slope * length, to.lower, to.lower_slope * length, share)
  upper = cubic(from.upper, from.upper_slope * length, to.upper, to.upper_slope * length, share)

  // Curves that are less than a grain apart could round to the same number.
  Interval { lower, upper: max(upper, lower + 1) }
}

// An Amount is at most a trillion grains from zero, so this leaves room for rounding.
const most_grains = 1_500_000_000_000

// The Hermite cubic with these ends and slopes, at a share of its length.
fn cubic(start: F64, start_slope: F64, end: F64, end_slope: F64, share: F64) -> Int {
  rest = 1.0 - share
  blend = share * share * (3.0 - 2.0 * share)
  value = start + (end - start) * blend + share * rest * (start_slope * rest - end_slope * share)
  value.round().to_int(low: -most_grains, high: most_grains)
    else panic("a curve stays between its handles")
}

// A new handle that lies on the curves. It's none where they're too close to tell apart.
pub fn Curves.handle_on(self, day: Int) -> Point? {
  limits = @on(day)
  Point.of(try Age.of(day), try @to_amount(limits.lower), try @to_amount(limits.upper))
}

fn Curves.to_amount(self, grains: Int) -> Amount? {
  per_unit = 10.pow(@places)
  Amount.of(Exact.units((grains + per_unit / 2).floor_div(per_unit)))
}

// How far a reference value is from the curves, in tenths of a percent of its own width. It's the
// greater of its two limits' distances.
pub fn Curves.distance_to(self, reference: Point) -> Int {
  claim every tolerance: Int { (result <= tolerance) == @are_close_to(reference, tolerance) }

  limits = @on(reference.age)
  (lower, upper) = (to_grains(reference.lower, @places), to_grains(reference.upper, @places))
  apart = max((limits.lower - lower).abs(), (limits.upper - upper).abs())
  (apart * 1000).ceil_div(upper - lower)
}

// Both curves are within so many tenths of a percent of the value, as a share of its own width.
pub spec fn Curves.are_close_to(self, reference: Point, tolerance: Int) -> Bool {
  limits = @on(reference.age)
  (lower, upper) = (to_grains(reference.lower, @places), to_grains(reference.upper, @places))
  allowed = tolerance * (upper - lower)
  (limits.lower - lower).abs() * 1000 <= allowed and (limits.upper - upper).abs() * 1000 <= allowed
}

// More handles than this are hard to drag, and would follow the noise in a long table.
pub const most_fitted = 16

// Fits each sex by itself. A value for both gives a handle for both, unless only one fit chose it.
pub fn fit(references: Points) -> Points {
  female = fit_one(references.for_sex(:female))
  if not references.has_sexes() { return female }
  var handles = Points()
  male = fit_one(references.for_sex(:male))
  for value in references.list {
    match (female.list.has(value), male.list.has(value)) {
      (true, true) => handles.put(value)
      (true, false) => handles.put(value.with_sex(:female))
      (false, true) => handles.put(value.with_sex(:male))
      (false, false) => {}
    }
  }

  handles
}

// Chooses the reference values to put handles on. That's all of them if there are few. Otherwise it
// starts with the two ends, and keeps adding the one that the curves miss most.
fn fit_one(references: [Point]) -> Points {
  var handles = Points()
  if references.size <= most_fitted {
    for reference in references { handles.put(reference) }
    return handles
  }

  handles.put(references[0])
  handles.put(references[references.size - 1])
  while handles.list.size < most_fitted {
    curves = Curves(handles.list, 3)
    farthest = references.max_by(reference => curves.distance_to(reference)) else break
    if curves.distance_to(farthest) <= 1 { break }
    handles.put(farthest)
  }

  handles
}
