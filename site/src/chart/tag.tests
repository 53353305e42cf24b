const sample = Tag { text: "Worst miss 27.2%", x: 50.0, top: 45.0, bottom: 55.0, side: :upper }

test "the tag is just beyond its bracket, unless a ring is there or that's off the plot" {
  expect sample.place([(50.0, 30.0), (70.0, 40.0)], 40.0) == 40.0
  expect sample.place([(60.0, 42.0)], 40.0) == 34.0
  expect Tag { ..sample, side: :lower }.place([], 40.0) == 60.0
  expect Tag { ..sample, side: :lower, bottom: 100.0 }.place([], 40.0).is_near(96.0, 0.9)
}

test "the tag doesn't get out of a ring's way by hiding an end of its bracket" {
  expect sample.place([(60.0, 36.0)], 40.0) == 49.0
}

test "if there are rings from top to bottom, the tag lies over them" {
  expect sample.place(List.filled_by(11, i => (50.0, 10.0 * F64(i))), 40.0) == 40.0
}
