import ./amount
import ./helpers { point }

// With so few ages, points often take each other's places.
type Day = Int where 0 <= it <= 3
type Step = add(Day) | remove(Day) | move(Day, Day)

// Each point is added with an upper limit of its own, which says which it is.
test "a point keeps its id for as long as it lasts, and no other ever has it" (steps: List<Step>) {
  var points = Points(), ids = Ids(Points(), 0), owners = Map<Id, Point>()
  var given = Map<Int, Id>()
  for i, step in steps {
    var moves = List<Move>()
    match step {
      :add(day) => if points.at(day) is none {
        points.put(point(day, 0, amount.Exact.units(i + 1)))
      }
      :remove(day) => points.remove(day, :both)
      :move(from, to) => if points.at(from) is some(found) and points.at(to) is none {
        moves.push(Move { from: Spot.of(found), to: Spot.of(found.at_age(to)) })
        points.remove(from, :both)
        points.put(found.at_age(to))
      }
    }

    ids = ids.after(points, moves, i + 1)
    for it in points.list {
      expect given.get_or_insert(it.upper.units, ids.of(it)) == ids.of(it)
      expect owners.get_or_insert(ids.of(it), it).upper == it.upper
    }
  }
}
