import ./age { Age }
import ./amount { Exact, Places }
import ./bands { Band }
import ./helpers {
  bilirubin_rows, phosphatase_rows, point, points_of, split_rows, starts, steady_study, study_of,
}
import ./points { Point, Side }
import ./sheet
import ./study { BandCount, Basis, Settings, Spacing }

fn rows(plan: Plan) -> List<(Int, Int?, Int, Int)> {
  plan.female.bands.map(
    band => (Int(band.from), plan.female.last_day_of(band.span()), Int(band.lower), Int(band.upper))
  )
}

test "a steady rise gets a band for every two years" {
  plan = Plan(steady_study())
  expect rows(plan) == [
    (0, some(729), 10, 110),
    (730, some(1460), 30, 130),
    (1461, some(2190), 50, 150),
    (2191, some(2921), 70, 170),
    (2922, none, 90, 190),
  ]

  // Day 730 is a shade short of a fifth of the way, so its band's limit is 10.01 away.
  expect plan.female.worst == Miss { size: 101, day: 730, side: :upper, limit: 130 }
  expect plan.is_within(10.1) and not plan.is_within(10)
  expect [729, 730, 99_999].map(day => Int(plan.female.position_of(day))) == [0, 1, 4]
}

// Only a study is saved, so a change here would alter tables that have been signed off.
test "a study gets the bands that it always has" {
  expect rows(Plan(study_of(phosphatase_rows))).map(row => (row.0, row.2, row.3)) == [
    (0, 97, 311), (63, 131, 429), (1461, 128, 405), (4748, 75, 319), (5113, 59, 226),
    (5478, 55, 151), (5844, 52, 117), (6209, 49, 101),
  ]
  expect rows(Plan(study_of(bilirubin_rows))).map(row => (row.0, row.2, row.3)) == [
    (0, 3, 120), (2, 3, 215), (11, 3, 114), (16, 2, 62), (22, 1, 33), (27, 1, 18), (121, 1, 12),
    (4748, 2, 17),
  ]
}

test "a miss can be measured against the limit itself" {
  references = points_of([point(0, 10, 1000), point(100, 30, 1000)])
  plan = Plan(Study(Settings { basis: :limit }, references, most_bands: 1))
  expect rows(plan) == [(0, none, 15, 1000)] and plan.female.worst.size == 500
}

test "a pin is an edge on any day, even past the last handle" {
  var study = steady_study()
  study.pin(1000)
  study.pin(5000)
  days = starts(Plan(study).female.bands)
  expect days.has(1000) and days.last() == some(5000) and days.size == 5
}

test "more bands help until the edges can be no closer" {
  plan = Plan(steady_study())
  expect plan.worst_with(1) == 500 and plan.worst_with(2) == 250
  expect plan.bands_needed(25) == some(2) and plan.bands_needed(24.9) == some(3)
  expect plan.bands_needed(4) is none
}

test "the widest and narrowest ranges can be in one study" {
  extremes = points_of([
    point(0, -1_000_000, -999_999.999),
    point(10, -1_000_000, 1_000_000),
    point(20, 999_999.999, 1_000_000),
  ])
  plan = Plan(Study(Settings { places: 3, basis: each(Basis.all) }, extremes, most_bands: 1))
  expect plan.female.bands.size == 1
}

test "any study has a table" (
  first: Point,
  more: List<Point>,
  pins: List<Age>,
  settings: Settings,
  most_bands: BandCount,
) {
  // Ages are folded into the first three years, to keep the test quick.
  references = points_of(([first] + more).map(it => point(it.age % 1100, it.lower, it.upper)))
  var study = Study(settings, references, most_bands: most_bands)
  for pin in pins {
    study.pin(pin % 1100) catch _ {}
  }

  plan = Plan(study)
  for day in 0..1200 {
    expect rows(plan).count(row => row.0 <= day <= (row.1 else day)) == 1
  }

  for band in plan.female.bands[1..] {
    expect study.pins.any(pin => pin == band.from) or settings.spacing.allows(band.from)
  }
}

test "a range that's narrower than the last digit gets sensible limits beside a bad miss" {
  values =
    points_of([point(0, 0.1, 0.3), point(99, 0.1, 0.3), point(100, 1, 2), point(200, 50, 51)])
  var study = Study(Settings {}, values, most_bands: 2)
  study.pin(100)
  expect rows(Plan(study))[0] == (0, some(99), 0, 1)
}

test "a range that lies within one digit gets the limits on either side of it" {
  values = points_of([point(0, 3.998, 3.999)])
  expect rows(Plan(Study(Settings { places: 2, basis: :limit }, values))) == [(0, none, 399, 400)]
}

type Modest = Int where 0 <= it <= 3000
data Sample { day: Modest, lower: Modest, width: Modest }

test "no limit is negative, or over a digit beyond where its curve goes in that band" (
  first: Sample,
  more: List<Sample>,
  settings: Settings,
  most_bands: BandCount,
) {
  values = ([first] + more).map(
    it => point(
      it.day % 800,
      Exact.units(it.lower * 10),
      Exact.units((it.lower + it.width + 1) * 10),
    )
  )
  plan = Plan(Study(settings, points_of(values), most_bands: most_bands))
  for band in plan.female.bands {
    expect band.lower >= 0
    for side in Side.all {
      curve = plan.female.days[band.from..band.to].map(day => Int(day.target(side).value))
      expect (curve.min() else 0) - 1000 <= band.limit(side) * 1000 <= (curve.max() else 0) + 1000
    }
  }
}

test "any range between two reportable results gets those as its limits" (
  below: i16,
  at: u8,
  width: u8,
) {
  places = Places(each(0..3))
  step = 10.pow(3 - places)
  lower = Int(below) * step + at % step
  upper = lower + 1 + width % (step - at % step)
  values = points_of([point(0, Exact.units(lower), Exact.units(upper))])
  plan = Plan(Study(Settings { places, basis: each(Basis.all) }, values))
  expect rows(plan) == [(0, none, Int(below), Int(below) + 1)]
}

fn split_study(most_bands: BandCount) -> Study {
  Study(Settings {}, sheet.read(split_rows), most_bands: most_bands)
}

test "the sexes part where that helps, and the advice counts rows" {
  plan = Plan(split_study(3))
  expect (plan.worst_size(), plan.parting(), plan.shared) == (0, some(4383), 1)
  expect rows(plan) == [(0, some(4382), 10, 20), (4383, none, 12, 22)]
  expect plan.male.bands[1] == Band { from: 4383, to: 4384, lower: 30, upper: 40 }
  short = Plan(split_study(2))
  expect (short.worst_size(), short.parting()) == (900, none)
  expect rows(short)[1] == (4383, none, 21, 31)
  expect short.bands_needed(10) == some(3) and short.worst_with(3) == 0
}

test "a pin after the parting takes two rows" {
  var study = split_study(3)
  study.pin(5478)
  expect (Plan(study).worst_size(), Plan(study).parting()) == (900, none)
  study.allow_bands(5)
  expect (Plan(study).worst_size(), Plan(study).parting()) == (0, some(4383))
  study.fix_parting(0)
  expect (Plan(study).worst_size(), Plan(study).shared) == (100, 0)
  expect Plan(study).worst_with(4) == 1000
}

test "a fixed parting holds on any day, even past the last handle" {
  day = each(1, 1000, 9000)
  var study = split_study(8)
  study.fix_parting(Age(day))
  expect Plan(study).parting() == some(day)
}

test "a fixed parting changes nothing in a test without sexes" {
  var study = steady_study()
  study.fix_parting(each(0, 1000, 9000))
  expect rows(Plan(study)) == rows(Plan(steady_study())) and Plan(study).parting() is none
}
