// Short ways to build test data.
import ./age { Age }
import ./amount { Amount }
import ./bands { Band, Day, Edge, Target }
import ./points { Point, Points }
import ./sexes { Sexes }
import ./sheet
import ./study { BandCount, Settings, Study }

pub fn point(age: Age, lower: Amount, upper: Amount, sex: Sexes = :both) -> Point {
  Point.of(age, lower, upper, sex: sex) else panic("a test's lower limit is below its upper one")
}

pub fn points_of(list: [Point]) -> Points {
  var all = Points()
  for one in list { all.put(one) }
  all
}

// Generated points, as a test without sexes would have them.
pub fn without_sexes(list: [Point]) -> Points { points_of(list.map(it => it.with_sex(:both))) }

// Generated points with any sexes. The first is for both, so that each sex has one.
pub fn with_sexes(first: Point, more: [Point]) -> Points {
  points_of(more + [first.with_sex(:both)])
}

// A day with these limits, in steps. A miss of one step is 1%.
pub fn day_of(lower: Int, upper: Int, edge: Edge = :free) -> Day {
  Day {
    lower: Target { value: lower * 1000, scale: 100_000 },
    upper: Target { value: upper * 1000, scale: 100_000 },
    edge,
  }
}

// A day from generated numbers, which can't cross its limits: a lower one, and the steps between.
pub fn sampled_day(sample: (Int, Int), edge: Edge) -> Day {
  (lower, between) = sample
  day_of(lower, lower + between + 1, edge)
}

// Days on which both limits rise by a step.
pub fn ramp(size: Size) -> List<Day> { List.filled_by(size, day => day_of(day, 100 + day)) }

pub fn starts(bands: [Band]) -> List<Int> { bands.map(band => Int(band.from)) }

// Tries every place for the next edge and every pair of limits, and returns the least worst miss.
pub fn slow_best(days: [Day], from: Size, bands_left: Int) -> Int? {
  if from == days.size { return 0 }
  if bands_left == 0 { return none }
  var found = List<Int>()
  for to in from + 1..=days.size {
    edge = days.get(to)?.edge else :free
    if edge is not :barred and slow_best(days, to, bands_left - 1) is some(rest) {
      found.push(max(slow_one_band(days[from..to]), rest))
    }

    if edge is :pinned { break }
  }

  found.min()
}

pub fn slow_one_band(days: [Day]) -> Int {
  var least = 999
  for upper in 0..=14 {
    for lower in 0..upper {
      apart = days.map(
        day => max((day.lower.value / 1000 - lower).abs(), (day.upper.value / 1000 - upper).abs())
      )
      least = min(least, 10 * (apart.max() else 0))
    }
  }

  least
}

// Both limits rise by ten a year for ten years, and are always 100 apart. So a band of two years
// misses by 10%.
pub fn steady_study(most_bands: BandCount = 5) -> Study {
  Study(Settings {}, points_of([point(0, 0, 100), point(3652, 100, 200)]), most_bands: most_bands)
}

// The spaces that a table on a web page may have.
pub table Space | text: Str {
  ordinary      | " "
  no_break      | "\u{a0}"
  thin          | "\u{2009}"
  narrow        | "\u{202f}"
}

// It falls too fast in the teens for edges on birthdays to follow.
pub const phosphatase_rows = """
  7 d, 90, 273
  6 mo, 134, 518
  5.5 y, 156, 369
  11.5 y, 141, 460
  14 y, 62, 280
  16 y, 54, 128
  18 y, 48, 95
  """

pub const sexed_phosphatase_rows = """
  7 d, 90, 273
  6 mo, 134, 518
  5.5 y, 156, 369
  11.5 y, 141, 460
  14 y, F, 62, 280
  14 y, M, 127, 517
  16 y, F, 54, 128
  16 y, M, 89, 365
  18 y, F, 48, 95
  18 y, M, 59, 164
  """

// The sexes are alike up to the 12th birthday, and then far apart.
pub const split_rows = """
  Age, Sex, Lower, Upper
  birth, both, 10, 20
  4382 d, , 10, 20
  12 y, f, 12, 22
  12 y, Male, 30, 40
  """

// The same, but the sexes' ranges overlap from 15 to 22.
pub const overlapping_rows = """
  birth, 10, 20
  4382 d, 10, 20
  12 y, F, 12, 22
  12 y, M, 15, 30
  """

// It covers a lifetime, and nearly all of its change is in the first month.
pub const bilirubin_rows = """
  0 d, 3, 100
  1 d, 3, 150
  4 d, 3, 280
  14 d, 3, 100
  1 mo, 1, 20
  1 y, 1, 12
  9 y, 1, 10
  18 y, 2, 20
  90 y, 2, 20
  """

// Adds a value, or replaces one, and leaves the curves as they are.
pub fn put_value(edit study: Study, value: Point) {
  var values = copy study.references
  values.put(value)
  study.set_references(values)
}

pub fn study_of(rows: Str) -> Study { Study(Settings {}, sheet.read(rows)) }
