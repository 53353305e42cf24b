import csv
import test_tabs { BrowserTab, css }
import ../rules/helpers { point, points_of, split_rows, steady_study }
import ../rules/study { Settings, Study }
import ../visits {
  add_value, cells, download, enter, exported_lines, open_with, row_sexes, start_with, text_of,
}

with test_tabs

test "the table gives each band's ages, days, limits and miss" {
  tab = open_with(steady_study(most_bands: 2))
  enter(tab, "Tolerance, %", "25")
  expect cells(tab, ".band-table") == [
    "1 | birth to under 5 y | 0 | 1825 | 25 | 125 | 25.0% | ",
    "2 | 5 y and over | 1826 | no end | 75 | 175 | 25.0% | Pin",
  ]
  enter(tab, "Bands allowed", "1")
  expect cells(tab, ".band-table")
    == ["1 | all ages | 0 | no end | 50 | 150 | 50.0% (over the tolerance) | "]
}

test "the download and the copy have the same table" {
  values = points_of([point(0, -4, 2), point(1461, 0, 6)])
  var study = Study(
    Settings { name: "Base excess, arterial", unit: "mmol/L", places: 1 },
    values,
    most_bands: 2,
  )
  study.pin(365)
  tab = open_with(study)
  tab.click("Download CSV")
  [file] = tab.downloads() else panic("there's one download")
  expect file.name == "Base excess, arterial bands.csv"
  expect file.text().starts_with("\u{feff}")
  rows = csv.rows(file.text(), ',')
  expect rows.map(row => row.join("|")) == [
    "Test|Band|Ages|First day|Last day|Lower|Upper|Unit|Worst miss (of the range’s width)|Within 10%|Pinned|Note",
    "Base excess, arterial|1|birth to under 1 y|0|364|-3.5|2.5|mmol/L|8.4%|yes|no|",
    "Base excess, arterial|2|1 y and over|365||-1.5|4.5|mmol/L|25.1%|no|yes|Nothing describes ages past 4 y.",
  ]
  tab.click("Copy")
  expect csv.rows(tab.copied() else "", '\t') == rows
  expect tab.count(css(".over")) == 1
}

test "the table shows large and negative limits in full, under their headings, and marks a pin" {
  values = points_of([point(0, -12_345.5, 999_999.25)])
  var study = Study(Settings { unit: "U/L", places: 2 }, values)
  study.pin(45)
  tab = open_with(study)
  expect tab.texts(css(".band-table thead th"))
    == ["Band", "Ages", "First day", "Last day", "Lower, U/L", "Upper, U/L", "Worst miss", "Start"]
  expect cells(tab, ".band-table") == [
    "1 | birth to under 45 d | 0 | 44 | -12345.50 | 999999.25 | 0.0% | ",
    "2 | 45 d and over | 45 | no end | -12345.50 | 999999.25 | 0.0% | Pinned",
  ]
  tab.set_printing(true)
  expect text_of(tab, ".sign-off p")
    == "Made with up to 8 bands, 1 pin and 2 decimals. Other edges fall on: round ages."
}

test "a pin at an adult's age doesn't hide that the values stop in childhood" {
  tab = open_with(steady_study())
  enter(tab, "Pin an edge at", "65 y")
  expect text_of(tab, ".band-table > .hint").ends_with("nothing here describes ages past 10 y.")
}

test "the table says when the values don't begin at birth" {
  tab = open_with(Study(Settings {}, points_of([point(730, 1, 2), point(3652, 3, 4)])))
  expect text_of(tab, ".band-table > .hint")
    .ends_with("nothing here describes ages under 2 y or past 10 y.")
}

// The last column of the download, with its heading. The copy has to have the same cells.
fn exported_notes(tab: BrowserTab) -> List<Text> {
  rows = csv.rows(download(tab, "Download CSV"), ',')
  tab.click("Copy")
  expect csv.rows(tab.copied() else "", '\t') == rows
  tab.click("Dismiss")
  rows.map(row => row[row.size - 1])
}

test "an exported row says if it holds ages that the curves don't describe" {
  tab = start_with("2 y, 20, 40\n18 y, 50, 90")
  tab.click("Dismiss")
  for pin in ["2 y", "18 y 1 d"] { enter(tab, "Pin an edge at", pin) }
  enter(tab, "Bands allowed", "3")
  expect exported_notes(tab)
    == ["Note", "Nothing describes ages under 2 y.", "", "Nothing describes ages past 18 y."]
  for pin in ["2 y", "18 y 1 d"] { tab.click(css(".band-table [aria-label='Pin {pin}']")) }
  enter(tab, "Bands allowed", "1")
  expect exported_notes(tab)
    == ["Note", "Nothing describes ages under 2 y. Nothing describes ages past 18 y."]
}

test "an exported row names its farthest stray value, until the curves are fitted" {
  tab = start_with("birth, 10, 20\n18 y, 10, 20")
  tab.click("Dismiss")
  add_value(tab, "5 y", "10", "40")
  add_value(tab, "9 y", "10", "21")
  expect exported_notes(tab)
    == ["Note", "Nothing describes ages past 18 y. The value at 5 y is 66.7% off the curves."]
  tab.click("Fit curves to values")
  expect exported_notes(tab).filter(note => not note.is_empty())
    == ["Note", "Nothing describes ages past 18 y."]
}

test "each row's Note is about its own sexes" {
  tab = start_with("birth, 10, 20\n10 y, F, 10, 20\n18 y, M, 10, 20")
  tab.click("Dismiss")
  add_value(tab, "5 y", "10", "40", sex: "Male")
  stray = "The male value at 5 y is 66.7% off the curves."
  expect row_sexes(tab) == ["Both"]
  expect exported_notes(tab) == ["Note", "Nothing describes ages past 10 y. {stray}"]
  expect text_of(tab, ".strays") == "1 reference value is outside the tolerance. {stray}"
  expect text_of(tab, ".band-table > .hint").ends_with("nothing here describes ages past 10 y.")
  enter(tab, "Sexes part at", "birth")
  expect row_sexes(tab) == ["Female", "Male"]
  expect exported_notes(tab)
    == ["Note", "Nothing describes ages past 10 y.", "Nothing describes ages past 18 y. {stray}"]
}

test "the table and the export have shared rows, then female, then male" {
  tab = start_with(split_rows)
  enter(tab, "Bands allowed", "3")
  expect text_of(tab, ".worst strong") == "0.0%"
  expect tab.texts(css(".band-table th"))[..4] == ["Band", "Ages", "Sex", "First day"]
  expect cells(tab, ".band-table") == [
    "1 | birth to under 12 y | Both | 0 | 4382 | 10 | 20 | 0.0% | ",
    "2 | 12 y and over | Female | 4383 | no end | 12 | 22 | 0.0% | Pin",
    "3 | 12 y and over | Male | 4383 | no end | 30 | 40 | 0.0% | Pin",
  ]
  expect exported_lines(tab) == [
    "Test,Band,Ages,Sex,First day,Last day,Lower,Upper,Unit,Worst miss (of the range’s width),Within 10%,Pinned,Note",
    "Pasted,1,birth to under 12 y,Both,0,4382,10,20,,0.0%,yes,no,",
    "Pasted,2,12 y and over,Female,4383,,12,22,,0.0%,yes,no,Nothing describes ages past 12 y.",
    "Pasted,3,12 y and over,Male,4383,,30,40,,0.0%,yes,no,Nothing describes ages past 12 y.",
  ]
  enter(tab, "Bands allowed", "2")
  expect cells(tab, ".band-table")[1]
    == "2 | 12 y and over | Both | 4383 | no end | 21 | 31 | 90.0% (over the tolerance) | Pin"
  expect text_of(tab, ".advice span") == "It would take 3 bands."
}

test "the Sex column comes and goes with the sexes" {
  tab = open_with(steady_study(most_bands: 1))
  add_value(tab, "5 y", "50", "150", sex: "Male")
  expect cells(tab, ".band-table")[0].starts_with("1 | all ages | Both | 0 |")
  tab.click("Undo")
  expect cells(tab, ".band-table")[0].starts_with("1 | all ages | 0 |")
}

test "a shared row has the worse of the two sexes' misses" {
  tab = start_with(each("0, F, 10, 20\n0, M, 10, 41", "0, M, 10, 20\n0, F, 10, 41"))
  enter(tab, "Bands allowed", "1")

  // An upper limit of 25 is 50% from the narrower range's, and 51.7% from the wider one's.
  expect cells(tab, ".band-table")[0].contains("| 10 | 25 | 51.7%")
}
