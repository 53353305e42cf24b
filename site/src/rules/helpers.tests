// Short ways to build test data.
import ./age { Age }
import ./amount { Amount }
import ./bands { Day, Edge, Target }
import ./points { Point, Points }
import ./study { BandCount, Settings, Study }

pub fn point(age: Age, lower: Amount, upper: Amount) -> Point {
  Point.of(age, lower, upper) else panic("a test's lower limit is below its upper one")
}

pub fn points_of(list: [Point]) -> Points {
  var all = Points()
  for one in list { all.put(one) }
  all
}

// A day with these limits, in steps. A miss of one step is 1%.
pub fn day_of(lower: Int, upper: Int, edge: Edge = :free) -> Day {
  Day {
    lower: Target { value: lower * 1000, scale: 100_000 },
    upper: Target { value: upper * 1000, scale: 100_000 },
    edge,
  }
}

// Both limits rise by ten a year for ten years, and are always 100 apart. So a band of two years
// misses by 10%.
pub fn steady_study(most_bands: BandCount = 5) -> Study {
  Study(Settings {}, points_of([point(0, 0, 100), point(3652, 100, 200)]), most_bands: most_bands)
}
