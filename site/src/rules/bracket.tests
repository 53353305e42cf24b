fn tried_to_find(answer: Int) -> List<Int> {
  var bracket = Bracket {}, tried = List<Int>()
  while bracket.is_open() {
    tolerance = bracket.next()
    tried.push(tolerance)
    if tolerance >= answer { bracket.enough = tolerance } else { bracket.too_tight = tolerance }
  }

  expect bracket.enough == answer
  tried
}

// Each attempt is a search of every day, so their number decides how smooth a drag is.
test "the step doubles and then the gap halves, however large the miss" {
  expect tried_to_find(300) == [127, 383, 255, 319, 287, 303, 295, 299, 301, 300]
  expect tried_to_find(0).size == 8 and tried_to_find(largest_miss).size < 100
}
