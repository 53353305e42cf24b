// A lower and an upper limit at each of several ages, for one sex or both. The reference values are
// kept like this, and so are the handles that shape the curves.
import json { Json }
import ./age { Age }
import ./amount { Amount }
import ./sexes { Sex, Sexes }

pub table Side | label: Str {
  lower        | "Lower"
  upper        | "Upper"
}

pub type Point {
  pub readonly age: Age,
  pub readonly sex: Sexes = :both,
  pub readonly lower: Amount,
  pub readonly upper: Amount,
}
  claim @lower < @upper

pub Point is Json

pub fn Point.of(age: Age, lower: Amount, upper: Amount, sex: Sexes = :both) -> Point? {
  claim (result is none) == (lower >= upper)

  if lower < upper { Point { age, sex, lower, upper } } else { none }
}

pub fn Point.limit(self, side: Side) -> Amount {
  if side is :lower { @lower } else { @upper }
}

pub fn Point.at_age(self, age: Age) -> Point { Point { ..self, age } }

pub fn Point.with_sex(self, sex: Sexes) -> Point { Point { ..self, sex } }

// Whether the point gives limits for this age, to any of these sexes.
pub fn Point.is_at(self, age: Int, sex: Sexes) -> Bool { @age == age and @sex.overlaps(sex) }

pub fn Point.comes_before(self, other: Point) -> Bool {
  @age < other.age or (@age == other.age and @sex is :female and other.sex is :male)
}

// Gives one limit a new value, but stops it `gap` short of the other, or where it is if that's
// nearer.
pub fn Point.with_limit(self, side: Side, wanted: Amount, gap: Amount) -> Point {
  claim result.age == @age and result.sex == @sex
  claim if side is :lower { result.upper == @upper } else { result.lower == @lower }

  // The limit only moves toward what's wanted, and gets there if that leaves the gap.
  claim min(@limit(side), wanted) <= result.limit(side) <= max(@limit(side), wanted)
  claim if 0 < gap <= (if side is :lower { @upper - wanted } else { wanted - @lower }) {
    result.limit(side) == wanted
  }

  moved = match side {
    :lower => Point.of(@age, min(wanted, max(@upper - gap, @lower)), @upper, sex: @sex)
    :upper => Point.of(@age, @lower, max(wanted, min(@lower + gap, @upper)), sex: @sex)
  }

  moved else self
}

// Points from youngest to oldest, with at most one for each sex at any age.
pub type Points { pub readonly list: List<Point> }
  // allow(slow-guard): A study holds a few hundred points at most, and only its owner saves it.
  claim every later in 0..@list.size {
    every earlier in 0..later { @list[earlier].comes_before(@list[later]) }
  }

pub Points is Json

pub fn Points.new() -> Points { Points { list: [] } }

pub fn Points.at(self, age: Int, sex: Sexes = :both) -> Point? {
  @list.first_where(point => point.is_at(age, sex))
}

pub fn Points.oldest(self) -> Age { @list.last()?.age else 0 }

pub fn Points.has_sexes(self) -> Bool { @list.any(point => point.sex is not :both) }

pub fn Points.has_any_for(self, sex: Sex) -> Bool { @list.any(point => point.sex.has(sex)) }

// One sex's own points, and those for both.
pub fn Points.for_sex(self, sex: Sex) -> List<Point> {
  claim every point: Point {
    result.has(point) == (@list.has(point) and point.sex != sex.other().alone)
  }

  @list.filter(point => point.sex.has(sex))
}

// Adds a point, in place of any that has the same age and shares a sex with it.
pub fn Points.put(edit self, point: Point) {
  claim @list.has(point)
  claim every other: Point {
    if not other.is_at(point.age, point.sex) { @list.has(other) == (old @list).has(other) }
  }

  claim every sex: Sex {
    if not point.sex.has(sex) and (old self).at(point.age, sex: point.sex) is none {
      @for_sex(sex) == old @for_sex(sex)
    }
  }

  @list.retain(other => not other.is_at(point.age, point.sex))
  prove if (old self).at(point.age, sex: point.sex) is none { @list == old @list }
  position = @list.find_where(other => point.comes_before(other)) else @list.size
  @list.insert(position, point)
}

// Removes the point that has just this age and sex.
pub fn Points.remove(edit self, age: Int, sex: Sexes) {
  claim @list.size >= old @list.size - 1
  claim every other: Point {
    @list.has(other) == ((old @list).has(other) and (other.age, other.sex) != (age, sex))
  }

  claim every other: Sex { sex.has(other) or @for_sex(other) == old @for_sex(other) }

  if @list.find_where(point => point.age == age and point.sex == sex) is some(position) {
    _ = @list.remove(position)
  }
}

// The age nearest to `wanted` that a point can move to without meeting a neighbor on its curves.
pub fn Points.reachable(self, point: Point, wanted: Age) -> Age {
  var nearest = wanted
  for other in @list {
    if not other.sex.overlaps(point.sex) { continue }
    if other.age < point.age and nearest <= other.age { nearest = other.age + 1 }
    if other.age > point.age and nearest >= other.age { nearest = other.age - 1 }
  }

  nearest
}
