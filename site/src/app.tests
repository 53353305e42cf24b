import test_tabs { css, open_tab }
import ./rules/age { Age }
import ./rules/amount { Amount, Exact }
import ./rules/examples { Example }
import ./rules/helpers { phosphatase_rows, point, points_of, steady_study }
import ./rules/plan { Plan }
import ./rules/sexes { Sex }
import ./rules/study { Settings, Study }
import ./visits { enter, exported_lines, first_days, open_with, row_sexes, start_with }

with test_tabs

test "the first visit opens an example that says it's made up" {
  tab = open_tab("/")
  expect tab.texts(css("h1")) == ["Hemoglobin (made-up example) g/L"]
  expect tab.count(css(".band")) == 8
}

test "an example has sexes, and says it's made up" {
  tab = open_tab("/")
  tab.click("Examples")
  tab.click("Hemoglobin by sex")
  expect tab.texts(css("h1")) == ["Hemoglobin by sex (made-up example) g/L"]
  expect row_sexes(tab)[4..] == ["Both", "Female", "Male", "Male"]
}

// README.md shows this example, so change them together.
test "pasted rows lead to a verdict and an exported table" {
  tab = open_tab("/")
  tab.click("New test")
  tab.type("Name", "Example")
  tab.type("Unit", "U/L")
  tab.type(
    "Age, lower limit and upper limit",
    "birth, 10, 20\n6 y, 16, 26\n12 y, F, 20, 30\n12 y, M, 24, 40",
  )
  tab.click("Draw the curves")
  enter(tab, "Bands allowed", "4")
  tab.type("Edges fall on", "Birthdays")
  tab.click("Rows for unknown sex")
  expect tab.texts(css(".verdict :is(h2, p:not(.advice), .advice > span)")) == [
    "4 bands can’t meet the 10% tolerance",
    "30.0% worst miss, as a share of the range’s width",
    "The worst miss is for both sexes. At birth the upper limit is 23 U/L, and its curve is at 20.0. A result of 21 to 23 would read normal instead of high.",
    "The sexes part at 9 y.",
    "1 more row is for an unknown sex.",
    "No number of bands can. It would take 0 decimals, Whole months and 15 bands.",
  ]
  expect exported_lines(tab) == [
    "Test,Band,Ages,Sex,First day,Last day,Lower,Upper,Unit,Worst miss (of the range’s width),Within 10%,Pinned,Note",
    "Example,1,birth to under 6 y,Both,0,2190,13,23,U/L,30.0%,no,no,",
    "Example,2,6 y to under 9 y,Both,2191,3286,18,29,U/L,30.0%,no,no,",
    "Example,3,9 y and over,Female,3287,,19,29,U/L,10.0%,yes,no,Nothing describes ages past 12 y.",
    "Example,4,9 y and over,Male,3287,,22,36,U/L,29.8%,no,no,Nothing describes ages past 12 y.",
    "Example,5,9 y and over,Unknown,3287,,22,29,U/L,,,no,Nothing describes ages past 12 y.",
  ]
  tab.click("Use these")
  expect tab.is_visible("Within the 10% tolerance")
}

test "the page fits a phone" {
  tab = open_with(each(Example.hemoglobin, :by_sex).study())
  tab.resize(390, 800)
  expect not tab.overflows_horizontally(css("html"))
}

test "a printout has the verdict, the table and room to sign, and none of the controls" {
  tab = open_tab("/")
  expect tab.is_visible("Download CSV") and not tab.is_visible("Reviewed by")
  tab.set_printing(true)
  expect tab.is_visible("Reviewed by") and tab.is_visible("Within the 20% tolerance")
  expect tab.is_visible("13 y and over") and not tab.is_visible("Download CSV")
  expect tab.texts(css(".sign-off p"))
    == ["Made with up to 8 bands, 0 pins and 0 decimals. Other edges fall on: round ages."]
}

test "a printout has no checkboxes, and a Start column only for pins" {
  tab = start_with(phosphatase_rows)
  expect tab.is_visible("Select 6 mo") and tab.is_visible("Start")
  tab.set_printing(true)
  expect not tab.is_visible("Select 6 mo") and not tab.is_visible("Start")
  expect tab.texts(css(".band-table td")).size == 8 * tab.texts(css(".band-table th")).size
  tab.set_printing(false)
  enter(tab, "Pin an edge at", "1 y")
  tab.set_printing(true)
  expect tab.is_visible("Start")
  marks = tab.texts(css(".band-table td:last-child"))
  for i, day in first_days(tab) {
    expect marks[i] == if day == "365" { "Pinned" } else { "" }
  }
}

test "a printout has no control of any kind, unless it names a column, an edge or a pin" {
  tab = open_with(steady_study())
  if each(false, true) { enter(tab, "Pin an edge at", "1 y") }
  tab.focus("Upper handle at 10 y: 200")
  tab.click("Select 10 y")
  controls =
    css("input, select, textarea, button:not(th button, .edge-label .pin, .pin[aria-pressed=true])")
  expect tab.texts(controls).size > 20
  tab.set_printing(true)
  expect tab.texts(controls).size == 0
}

test "the largest study is drawn and tabled" {
  set_time_limit(120s)
  values = List.filled_by(
    500,
    i => point(
      Age(43_830 - i * 87),
      Exact.units((i % 7 + i) * 1000),
      Exact.units((900 + i) * 1000),
    ),
  )
  tab = open_with(Study(Settings { spacing: :days }, points_of(values), most_bands: 20))
  expect tab.count(css(".reference")) == 1000 and first_days(tab).size == 20
  expect tab.has_text(css(".band-table .hint"), "ages under 1 y 1 mo 22 d or past 120 y.")
}

test "the largest study with sexes is drawn and tabled" {
  set_time_limit(120s)
  values = List.filled_by(500, i => {
    (day, upper) = (Age(43_830 - i / 2 * 175), 900 + i + i % 2 * (500 - i))
    point(
      day,
      Exact.units((i % 7 + i) * 1000),
      Exact.units(upper * 1000),
      sex: Sex.all[i % 2].alone,
    )
  })

  study = Study(Settings { spacing: :days }, points_of(values), most_bands: 20)
  tab = open_with(study)
  expect tab.count(css(".stage > .chart .reference")) == 500 and first_days(tab).size == 20
  expect tab.texts(css(".worst strong")) == [amount.write_percent(Plan(study).worst_size())]

  tab.click("Rows for unknown sex")
  unknown = tab.count(css(".band-table td", text: "Unknown"))
  expect unknown > 1 and first_days(tab).size == 20 + unknown
  expect tab.is_visible("{unknown} more rows are for an unknown sex.")
}

test "clicking and typing at random never breaks the page" {
  set_time_limit(120s)
  open_with(each(Example.hemoglobin, :by_sex).study()).run_random_steps(80)
}

// A page's integers work differently from a native test's once they're very large.
test "the widest and narrowest ranges can be drawn together" {
  extremes = points_of([
    point(0, -1_000_000, -999_999.999),
    point(10, -1_000_000, 1_000_000),
    point(20, 999_999.999, 1_000_000),
  ])
  study = Study(Settings { places: 3 }, extremes, most_bands: 1)
  tab = open_with(study)
  expect tab.texts(css(".worst strong")) == [amount.write_percent(Plan(study).worst_size())]
  expect tab.count(css(".band")) == 1
}
