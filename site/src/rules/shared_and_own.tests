import ./helpers { day_of, ramp }

fn spans(bands: [Band]) -> List<(Int, Int)> { bands.map(band => (Int(band.from), Int(band.to))) }

// A band at this tolerance can cover five days of a ramp.
const tolerance = 20

test "shared bands go on until the sexes are too far apart, or to the last day" {
  level = List.filled(20, day_of(0, 100))
  rising = List.filled_by(20, day => day_of(0, 100 + day / 2))
  expect spans(shared_bands(Goal { female: level, male: rising }, tolerance, 9)) == [(0, 10)]
  days = ramp(12)
  expect spans(shared_bands(Goal { female: days, male: days }, tolerance, 9))
    == [(0, 5), (5, 10), (10, 12)]
}

test "shared bands stop at a fixed parting" {
  var days = ramp(12)
  days[7].edge = :pinned
  expect spans(shared_bands(Goal { female: days, male: days, parting: 7 }, tolerance, 9))
    == [(0, 5), (5, 7)]
  expect shared_bands(Goal { female: days, male: days, parting: 0 }, tolerance, 9) == []
}

test "a sex's own bands leave their slack at birth, and keep to the edges" {
  var days = ramp(12)
  expect spans(own_bands(days, tolerance, 3) else []) == [(0, 2), (2, 7), (7, 12)]
  expect own_bands(days, tolerance, 2) is none
  (days[10].edge, days[5].edge) = (:pinned, :barred)
  expect spans(own_bands(days, tolerance, 9) else []) == [(0, 1), (1, 6), (6, 10), (10, 12)]
}
