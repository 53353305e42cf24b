import ./age { Age }
import ./amount { Exact }
import ./helpers {
  overlapping_rows, point, points_of, sexed_phosphatase_rows, steady_study, study_of,
}
import ./remedy
import ./sexes { Sex }
import ./study { BandCount, Settings, Study }

// A band's first day, and its limits.
type Row = (Int, (Int, Int)?)

fn ticked(study: Study) -> Study {
  var next = study
  next.settings.wants_unknown_rows = true
  next
}

fn unknown_rows(study: Study) -> List<Row> {
  unknown_bands(Plan(ticked(study)))
    .map(band => (Int(band.span.from), band.range.map(it => (Int(it.lower), Int(it.upper)))))
}

test "a band starts at each edge of either sex that changes a limit" {
  expect unknown_rows(study_of(sexed_phosphatase_rows)) == [
    (5113, some((105, 226))),
    (5478, some((105, 151))),
    (5844, some((80, 108))),
    (6209, some((64, 108))),
  ]
}

test "there are none unless they're asked for, and the sexes part" {
  var study = study_of(overlapping_rows)
  expect unknown_bands(Plan(study)) == [] and unknown_rows(study) == [(4383, some((15, 22)))]
  study.allow_bands(2)
  expect unknown_rows(study) == [] and unknown_rows(steady_study()) == []
}

test "a pin after the parting starts a band, though no limit changes" {
  var study = study_of(overlapping_rows)
  for pin in [100, 4383, 5478] { study.pin(Age(pin)) }
  expect unknown_rows(study) == [(4383, some((15, 22))), (5478, some((15, 22)))]
}

test "ages whose ranges only touch, or don't overlap, run on as one band without limits" {
  study = study_of("0, F, 10, 20\n0, M, 19, 30\n1 d, M, 20, 30\n2 d, M, 25, 30\n3 d, M, 1, 11")
  expect unknown_rows(study) == [(0, some((19, 20))), (1, none), (3, some((10, 11)))]
}

// Small limits at close ages, so that ranges often overlap, touch and repeat.
type Small = Int where 0 <= it <= 6

data Drawn { day: Small, sex: Sex, lower: Small, width: Small }

fn drawn_study(drawn: [Drawn], pins: [Small], most_bands: BandCount, parting: Small?) -> Study {
  values = drawn.map(it => {
    (lower, upper) = (Exact.units(1000 * it.lower), Exact.units(1000 * (it.lower + it.width + 1)))
    point(4 * it.day + 1, lower, upper, sex: it.sex.alone)
  })

  var study = Study(Settings {}, points_of([point(0, 2, 8)] + values), most_bands: most_bands)
  study.fix_parting(parting.map(day => Age(5 * day))) catch _ {}
  for pin in pins {
    study.pin(Age(5 * pin)) catch _ {}
  }

  study
}

// Goes through the ages a day at a time, as the scientist did by hand.
fn slow_rows(study: Study) -> List<Row> {
  plan = Plan(study)
  var found = List<Row>()
  for day in (plan.parting() else return [])..100 {
    both = Sex.all.map(
      sex => plan.of(sex).bands.last_where(band => band.from <= day) else panic("it has a band")
    )
    normal = List.filled_by(30, i => i - 5).filter(n => both.all(it => it.lower <= n <= it.upper))
    limits = if normal.size > 1 { (normal[0], normal[normal.size - 1]) } else { none }
    if found.is_empty() or found[found.size - 1].1 != limits or study.pins.any(pin => pin == day) {
      found.push((day, limits))
    }
  }

  found
}

test "the bands are those that are worked out a day at a time" (
  drawn: List<Drawn>,
  pins: List<Small>,
  most_bands: BandCount,
  parting: Small?,
) {
  study = drawn_study(drawn, pins, most_bands, parting)
  expect unknown_rows(study) == slow_rows(study)
}

test "asking for them changes no other band, and not the miss, the bars or the advice" (
  drawn: List<Drawn>,
  pins: List<Small>,
  most_bands: BandCount,
  parting: Small?,
) {
  study = drawn_study(drawn, pins, most_bands, parting)
  (off, on) = (Plan(study), Plan(ticked(study)))
  expect (on.female.bands, on.male.bands, on.shared)
    == (off.female.bands, off.male.bands, off.shared)
  expect on.worst_size() == off.worst_size() and on.worst_with(20) == off.worst_with(20)
  expect on.bands_needed(10) == off.bands_needed(10) and remedy.find(on.study) == remedy.find(study)
}
