import ./bands { Edge, Target, worst_of }
import ./helpers { day_of, ramp, sampled_day, slow_best, starts }

test "a steady rise is cut into equal parts" {
  best = best_table(ramp(33), 3)
  expect starts(best.bands) == [0, 11, 22] and best.worst == 50
}

test "a pin holds even where it makes the table worse" {
  var days = ramp(33)
  days[3].edge = :pinned
  best = best_table(days, 3)
  expect starts(best.bands) == [0, 3, 18] and best.worst == 70
}

test "level curves need just one band" {
  best = best_table(List.filled(50, day_of(3, 9)), 5)
  expect best.bands == [Band { from: 0, to: 50, lower: 3, upper: 9 }] and best.worst == 0
}

test "limits stay in order where the curves would round to the same number" {
  close = Day {
    lower: Target { value: 5_100, scale: 1000 },
    upper: Target { value: 5_200, scale: 1000 },
    edge: :free,
  }

  expect best_table([close], 1).bands == [Band { from: 0, to: 1, lower: 5, upper: 6 }]
}

test "no count of bands helps if an edge can't go where the curves change" {
  days = [day_of(0, 50), day_of(20, 50, :barred)]
  expect fewest_bands(days, 99, 10) is none
  expect fewest_bands(days, 100, 10)?.size == some(1)
}

type Small = Int where 0 <= it <= 6
data Sample { lower: Small, width: Small, edge: Edge }

test "the search agrees with trying every table" (first: Sample, more: List<Sample>, spare: Small) {
  samples = [first] + more[..min(more.size, 5)]
  days = samples.map(it => sampled_day((it.lower, it.width), it.edge))
  most_bands = 1 + days[1..].count(day => day.edge is :pinned) + spare % 3
  best = best_table(days, most_bands)
  expect slow_best(days, 0, most_bands) == some(Int(best.worst))
  expect worst_of(days, best.bands).size == best.worst
}
