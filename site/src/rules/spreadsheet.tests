import ./age { Age }
import ./amount { Exact, to_grains }
import ./helpers { point, points_of, steady_study, with_sexes, without_sexes }
import ./notes { Patients }
import ./points { Point }
import ./sexes { Sex, Sexes }
import ./study { BandCount, Settings, Study }

fn read_back(plan: Plan, separator: csv.Separator) -> List<List<Text>> {
  csv.rows(write(plan, separator), separator)
}

// The first and last days of a span such as "2 wk to under 1 y".
fn days_in(span: Str) -> (Int?, Int?) {
  if span == "all ages" { return (0, none) }
  if span.strip_suffix(" and over") is some(from) { return (age.read(from), none) }
  (from, some(until)) = span.cut_text(" to under ") else panic("a span has two ends")
  (age.read(from), age.read(until).map(day => day - 1))
}

fn grains_in(cell: Str, settings: Settings) -> Int {
  Exact.read(cell).map(limit => limit.units * 10.pow(settings.places)) else panic("it's a number")
}

// From the parting on, each age is in one of these rows, which is as strict as either sex's.
fn expect_unknown_rows(plan: Plan, table: [List<Text>]) {
  settings = plan.study.settings
  var next_day: Int? = if settings.wants_unknown_rows {
    plan.parting().map(day => Int(day))
  } else {
    none
  }

  for i, cells in table {
    [_, number, span, first_day, last_day, lower, upper, _, miss, within, pinned, _] =
      cells else panic("a row has twelve other cells")
    from = next_day else panic("no row follows one that has no end")
    expect number == "{plan.bands_used() + i + 1}" and (miss, within) == ("", "")
    expect first_day == "{from}" and days_in(span) == (some(from), last_day.to_int())
    expect (pinned == "yes") == plan.study.pins.any(pin => pin == from)
    for day in [from, last_day.to_int() else 50_000] {
      (hers, his) = (plan.female.band_at(day), plan.male.band_at(day))
      if hers.lower < his.upper and his.lower < hers.upper {
        expect grains_in(lower, settings) == max(hers.lower, his.lower) * 1000
        expect grains_in(upper, settings) == min(hers.upper, his.upper) * 1000
      } else {
        expect (lower, upper) == ("flag all", "flag all")
      }
    }

    next_day = last_day.to_int().map(day => day + 1)
  }

  expect next_day is none
}

test "whoever types the text in gets the bands back, whatever the test is called" (
  first: Point,
  more: List<Point>,
  pins: List<Age>,
  settings: Settings,
  most_bands: BandCount,
  parting: Age?,
  has_tabs: Bool,
) {
  set_time_limit(120s)
  values = each(without_sexes([first] + more), with_sexes(first, more))
  var study = Study(settings, values, most_bands: most_bands)
  study.fix_parting(parting) catch _ {}
  for pin in pins {
    study.pin(pin) catch _ {}
  }

  plan = Plan(study)
  var table = read_back(plan, if has_tabs { '\t' } else { ',' })
  var sexes = List<Text>()
  for edit cells in table {
    sexes.push(if values.has_sexes() { cells.remove(3) } else { "Both" })
  }

  expect table.size == plan.bands_used() + sexes.count(sex => sex == "Unknown") + 1
  expect sexes[1..] == sexes[1..].sorted()
  expect_unknown_rows(plan, table[plan.bands_used() + 1..])
  for sex in Sex.all {
    numbers = List
      .filled_by(table.size - 1, i => i + 1)
      .filter(number => sexes[number] == "Both" or sexes[number] == sex.label)
    expect numbers.size == plan.of(sex).bands.size
    var next_day: Int? = 0
    for i, band in plan.of(sex).bands {
      [name, number, span, first_day, last_day, lower, upper, unit, _, _, pinned, note] =
        table[numbers[i]] else panic("a row has twelve other cells")
      expect (csv.unescape_formula(name), csv.unescape_formula(unit))
        == (settings.name, settings.unit)
      expect number == "{numbers[i]}"
      expect first_day.to_int() == next_day and next_day == some(band.from)
      expect days_in(span) == (first_day.to_int(), last_day.to_int())
      expect grains_in(lower, settings) == band.lower * 1000
      expect grains_in(upper, settings) == band.upper * 1000
      expect (pinned == "yes") == study.pins.any(pin => pin == band.from)
      whose = if i < plan.shared { Sexes.both } else { sex.alone }
      expect note == notes.note(plan, Patients { sex: whose, span: band.span() })
      next_day = last_day.to_int().map(day => day + 1)
    }

    expect next_day is none
  }
}

test "a name can't shift the columns or run as a formula, and a negative limit stays a number" {
  settings = Settings { name: "=1+1,\t\"x\"\ny", unit: "@µmol/L", places: 2, tolerance: 100 }
  plan = Plan(Study(settings, points_of([point(0, -2.5, -0.05)])))
  [heads, cells] = read_back(plan, each(',', '\t')) else panic("there's one band")
  expect heads[9] == "Within 100%"
  expect cells == [
    "'=1+1,\t\"x\"\ny",
    "1",
    "all ages",
    "0",
    "",
    "-2.50",
    "-0.05",
    "'@µmol/L",
    "0.0%",
    "yes",
    "no",
    "Nothing describes ages past birth.",
  ]
}

test "the headings say what a miss is a share of, and what it's held to" {
  var study = steady_study()
  (study.settings.basis, study.settings.tolerance) = (:limit, 2.5)
  expect read_back(Plan(study), ',')[0][8..10]
    == ["Worst miss (of the limit itself)", "Within 2.5%"]
}
