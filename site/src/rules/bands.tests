import ./helpers { day_of }

fn band(from: Size, to: Size, lower: Steps = 0, upper: Steps = 50) -> Band {
  Band { from, to, lower, upper }
}

test "a miss is rounded up to a tenth of a percent" {
  expect miss(10, Target { value: 10_000, scale: 30_000 }) == 0
  expect miss(10, Target { value: 10_001, scale: 30_000 }) == 1
  expect miss(10, Target { value: 13_000, scale: 30_000 }) == 100
  expect miss(10, Target { value: 9_000, scale: 30_000 }) == 34
}

test "the worst miss says where it is" {
  days = [day_of(0, 50), day_of(0, 53), day_of(4, 50), day_of(13, 50)]
  expect worst_of(days, [band(0, 2), band(2, 4, lower: 9)])
    == Miss { size: 50, day: 2, side: :lower, limit: 9 }
}

test "a table has no gap, overlap, crossed limits, barred edge or ignored pin" {
  days = [day_of(0, 50), day_of(0, 50, :barred), day_of(0, 50, :pinned), day_of(0, 50)]
  expect is_table(days, [band(0, 2), band(2, 4)])
  expect not is_table(days, [band(0, 2), band(3, 4)])
  expect not is_table(days, [band(0, 2), band(2, 4), band(3, 4)])
  expect not is_table(days, [band(0, 2), band(2, 3)])
  expect not is_table(days, [band(2, 4)])
  expect not is_table(days, [band(0, 2), band(2, 4, lower: 50)])
  expect not is_table(days, [band(0, 1), band(1, 2), band(2, 4)])
  expect not is_table(days, [band(0, 3), band(3, 4)])
}
