// Short ways to build test data.
import ./age { Age }
import ./amount { Amount }
import ./points { Point, Points }

pub fn point(age: Age, lower: Amount, upper: Amount) -> Point {
  Point.of(age, lower, upper) else panic("a test's lower limit is below its upper one")
}

pub fn points_of(list: [Point]) -> Points {
  var all = Points()
  for one in list { all.put(one) }
  all
}
