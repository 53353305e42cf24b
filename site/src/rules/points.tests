import ./helpers { point, points_of }

test "points are kept in order, and a second at one age replaces the first" {
  all = points_of([point(30, 1, 2), point(0, 3, 4), point(30, 5, 6), point(7, 7, 8)])
  expect all.list == [point(0, 3, 4), point(7, 7, 8), point(30, 5, 6)]
  expect all.oldest() == 30 and all.at(8) is none
}

test "a limit stops short of the other one" {
  expect point(0, 10, 20).with_limit(:lower, 12, 1) == point(0, 12, 20)
  expect point(0, 10, 20).with_limit(:lower, 25, 1) == point(0, 19, 20)
  expect point(0, 10, 20).with_limit(:upper, 10, 0.1) == point(0, 10, 10.1)
}

test "a point stops short of its neighbors" {
  all = points_of([point(0, 1, 2), point(5, 1, 2), point(10, 1, 2), point(20, 1, 2)])
  expect all.reachable(all.list[2], 0) == 6 and all.reachable(all.list[2], 15) == 15
  expect all.reachable(all.list[1], 99) == 9 and all.reachable(all.list[3], 99) == 99
}

test "an age has a point for each sex, female first, or else one for both" {
  (hers, his) = (point(5, 1, 2, sex: :female), point(5, 3, 4, sex: :male))
  var all = points_of([point(5, 7, 8), his, hers, point(0, 1, 2)])
  expect all.list == [point(0, 1, 2), hers, his]
  expect all.for_sex(:male) == [point(0, 1, 2), his] and all.at(5, sex: :male) == some(his)
  all.put(point(5, 7, 8))
  expect all.list == [point(0, 1, 2), point(5, 7, 8)] and not all.has_sexes()
}

test "a point passes the other sex's, unless it's for both" {
  all = points_of([point(0, 1, 2), point(5, 1, 2, sex: :female), point(9, 1, 2, sex: :male)])
  expect all.reachable(all.list[1], 99) == 99 and all.reachable(all.list[2], 0) == 1
  expect all.reachable(all.list[0], 99) == 4
}
