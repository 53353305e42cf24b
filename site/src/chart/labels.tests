// A day is 1% of this axis.
const plain = AgeAxis { last_day: 96, is_stretched: false }

fn rows(days: [Age], pins: [Age]) -> List<(Int, Int)> {
  place(days, pins, plain, 50.0).map(label => (Int(label.day), label.row))
}

test "labels that are close together go in different rows, until there are no more" {
  expect rows([11, 12, 13, 14, 15, 40], []) == [(11, 0), (12, 1), (13, 2), (14, 3), (40, 0)]
}

test "a pinned label takes the place of one that isn't, and moves none if all have room" {
  expect rows([11, 12, 13, 14, 15, 40], [15]) == [(11, 0), (12, 1), (13, 2), (15, 3), (40, 0)]
  expect rows([11, 12, 13, 14], [13]) == rows([11, 12, 13, 14], [])
}

test "labels stay apart and on the chart, and only other pins crowd out a pinned one" (
  edges: List<(Age, Bool)>,
  spare: u8,
  is_stretched: Bool,
) {
  var days = List<Age>(), pins = List<Age>()
  for (day, is_pinned) in edges[..min(edges.size, 19)].sorted() {
    if days.has(day) { continue }
    days.push(day)
    if is_pinned { pins.push(day) }
  }

  (ages, width) = (AgeAxis { last_day: 43_830, is_stretched }, 15.0 + F64(spare))
  placed = place(days, pins, ages, width)
  for i, label in placed {
    expect 0.0 <= label.left <= width - label.width
    for other in placed[..i].filter(other => other.row == label.row) {
      expect other.left + other.width < label.left
    }
  }

  expect placed.map(label => label.day).filter(day => pins.has(day))
    == place(pins, pins, ages, width).map(label => label.day)
}
