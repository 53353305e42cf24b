import ./bands { Edge }
import ./helpers { day_of, ramp, sampled_day, starts }

fn tidied(days: [Day], most_bands: Size) -> List<Band> {
  best = best_table(days, most_bands)
  tidy(days, best, most_bands)
}

test "a level limit stays on its curve, however far the other one misses" {
  days = List.filled_by(41, day => day_of(10, 100 + day))
  expect tidied(days, 1) == [Band { from: 0, to: 41, lower: 10, upper: 120 }]
}

test "no sliver is left before a pin" {
  var days = ramp(42)
  days[22].edge = :pinned
  expect starts(best_table(days, 3).bands) == [0, 21, 22]
  expect starts(tidied(days, 3)) == [0, 11, 22]
}

test "a miss that can't be helped doesn't excuse the other bands" {
  cliff = [day_of(100, 200), day_of(0, 100, :barred)]
  days = cliff + ramp(22)
  expect best_table(days, 3).bands.size == 1
  expect starts(tidied(days, 3)) == [0, 2, 13]
}

test "spare bands aren't used where they'd do no good" {
  expect tidied(List.filled(30, day_of(1, 2)), 8).size == 1
}

test "an edge that changes nothing is kept only if it's pinned" {
  var between_steps = day_of(1, 5)
  between_steps.lower.value += 400
  var days = List.filled(4, between_steps)
  days[1].edge = :pinned
  expect starts(tidied(days, 8)) == [0, 1]
}

type Small = Int where 0 <= it <= 20
data Sample { lower: Small, width: Small, edge: Edge }

test "what's proposed always passes the check" (first: Sample, more: List<Sample>, spare: Small) {
  days = ([first] + more).map(it => sampled_day((it.lower, it.width), it.edge))
  most_bands = 1 + days[1..].count(day => day.edge is :pinned) + spare % 6
  best = best_table(days, most_bands)
  expect tidy(days, best, most_bands) == propose(days, best, most_bands)
}
