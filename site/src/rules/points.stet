// A lower and an upper limit at each of several ages. The reference values are kept like this, and
// so are the handles that shape the curves.
import json { Json }
import ./age { Age }
import ./amount { Amount }

pub table Side | label: Str {
  lower        | "Lower"
  upper        | "Upper"
}

pub type Point { pub readonly age: Age, pub readonly lower: Amount, pub readonly upper: Amount }
  claim @lower < @upper

pub Point is Json

pub fn Point.of(age: Age, lower: Amount, upper: Amount) -> Point? {
  claim (result is none) == (lower >= upper)

  if lower < upper { Point { age, lower, upper } } else { none }
}

pub fn Point.limit(self, side: Side) -> Amount {
  if side is :lower { @lower } else { @upper }
}

pub fn Point.at_age(self, age: Age) -> Point { Point { ..self, age } }

// Gives one limit a new value, but stops it `gap` short of the other, or where it is if that's
// nearer.
pub fn Point.with_limit(self, side: Side, wanted: Amount, gap: Amount) -> Point {
  claim result.age == @age
  claim if side is :lower { result.upper == @upper } else { result.lower == @lower }

  // The limit only moves toward what's wanted, and gets there if that leaves the gap.
  claim min(@limit(side), wanted) <= result.limit(side) <= max(@limit(side), wanted)
  claim if 0 < gap <= (if side is :lower { @upper - wanted } else { wanted - @lower }) {
    result.limit(side) == wanted
  }

  moved = match side {
    :lower => Point.of(@age, min(wanted, max(@upper - gap, @lower)), @upper)
    :upper => Point.of(@age, @lower, max(wanted, min(@lower + gap, @upper)))
  }

  moved else self
}

// Points from youngest to oldest, with no two at the same age.
pub type Points { pub readonly list: List<Point> }
  // allow(slow-guard): A study holds a few hundred points at most, and only its owner saves it.
  claim every later in 0..@list.size {
    every earlier in 0..later { @list[earlier].age < @list[later].age }
  }

pub Points is Json

pub fn Points.new() -> Points { Points { list: [] } }

pub fn Points.at(self, age: Int) -> Point? { @list.first_where(point => point.age == age) }

pub fn Points.oldest(self) -> Age { @list.last()?.age else 0 }

// Adds a point, in place of any that has the same age.
pub fn Points.put(edit self, point: Point) {
  claim @list.has(point)
  claim every other: Point {
    if other.age != point.age { @list.has(other) == (old @list).has(other) }
  }

  position = @list.find_where(other => other.age >= point.age) else @list.size
  if @list.get(position)?.age == some(point.age) {
    @list[position] = point
  } else {
    @list.insert(position, point)
  }
}

pub fn Points.remove(edit self, age: Int) {
  claim @list.size >= old @list.size - 1
  claim every other: Point {
    @list.has(other) == ((old @list).has(other) and other.age != age)
  }

  if @list.find_where(point => point.age == age) is some(position) { _ = @list.remove(position) }
}

// The age nearest to `wanted` that the point at `age` can move to without meeting a neighbor.
pub fn Points.reachable(self, age: Age, wanted: Age) -> Age {
  var nearest = wanted
  for other in @list {
    if other.age < age and nearest <= other.age { nearest = other.age + 1 }
    if other.age > age and nearest >= other.age { nearest = other.age - 1 }
  }

  nearest
}
