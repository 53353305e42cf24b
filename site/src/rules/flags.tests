test "a result on a limit is normal" {
  expect [9, 10, 20, 21].map(value => flag(Interval(10, 20), value))
    == [Flag.low, :normal, :normal, :high]
}

test "a disagreement that's finer than the last digit affects no result" {
  expect disagreements(Interval(9_001, 20_999), Interval(10_000, 20_000)).is_empty()
  expect disagreements(Interval(9_000, 20_999), Interval(10_000, 20_000))
    == [Disagreement { change: Change { first: :normal, second: :low }, least: 9, most: 9 }]
}

type Near = Int where -9000 <= it <= 9000
type Width = Int where 1 <= it <= 9000

test "the disagreements are just the results whose flags differ" (
  a: Near,
  a_width: Width,
  b: Near,
  b_width: Width,
) {
  (first, second) = (Interval(a, a + a_width), Interval(b, b + b_width))
  for steps in -20..20 {
    change = Change { first: flag(first, steps * 1000), second: flag(second, steps * 1000) }
    found = disagreements(first, second).filter(it => it.least <= steps <= it.most)
    expect found.map(it => it.change) == if change.first == change.second { [] } else { [change] }
  }
}
