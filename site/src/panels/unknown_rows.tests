import test_tabs { BrowserTab, css, open_tab, wait }
import ../rules/amount { Exact }
import ../rules/helpers {
  overlapping_rows, point, sexed_phosphatase_rows, split_rows, steady_study, study_of,
}
import ../visits {
  add_value, band_column, cells, download, enter, exported_lines, first_days, open_file, open_with,
  row_sexes, saved_study, start_with, text_of,
}

with test_tabs

const checkbox = "Rows for unknown sex"

fn open_elsewhere(file: Str) -> BrowserTab {
  tab = open_tab("/", browser: "colleague")
  open_file(tab, file)
  tab
}

test "the rows follow the male ones, from the parting on and at each pin" {
  set_time_limit(120s)
  tab = start_with(overlapping_rows)
  enter(tab, "Bands allowed", "3")
  before = cells(tab, ".band-table")
  expect before.size == 3 and not tab.is_checked(checkbox)
  tab.click(checkbox)
  expect cells(tab, ".band-table")
    == before + ["4 | 12 y and over | Unknown | 4383 | no end | 15 | 22 |  | Pin"]
  expect text_of(tab, ".worst strong") == "0.0%" and tab.count(css(".no-range")) == 0
  expect text_of(tab, ".verdict .unknown") == "1 more row is for an unknown sex."

  enter(tab, "Bands allowed", "2")
  expect text_of(tab, ".parting") == "The sexes never part."
  expect text_of(tab, ".worst strong") == "33.4%"
  expect cells(tab, ".band-table").size == 2 and tab.is_checked(checkbox)
  expect tab.count(css(".verdict .unknown")) == 0

  enter(tab, "Bands allowed", "5")
  enter(tab, "Pin an edge at", "15 y")
  expect cells(tab, ".band-table")[5..] == [
    "6 | 12 y to under 15 y | Unknown | 4383 | 5477 | 15 | 22 |  | Pin",
    "7 | 15 y and over | Unknown | 5478 | no end | 15 | 22 |  | Pinned",
  ]
}

test "an Unknown row's button unpins or pins its edge for both sexes" {
  tab = start_with(overlapping_rows)
  tab.click(checkbox)
  enter(tab, "Pin an edge at", "15 y")
  expect row_sexes(tab).size == 7 and row_sexes(tab)[6] == "Unknown"
  last_button = css(".band-table tbody tr:last-child .pin")
  expect tab.texts(last_button) == ["Pinned"]
  tab.click(last_button)
  expect saved_study(tab).pins == [] and row_sexes(tab) == ["Both", "Female", "Male", "Unknown"]
  wait(1s)
  tab.click(last_button)
  expect first_days(tab) == ["0", "4383", "4383", "4383"]
  expect band_column(tab, "Start") == ["", "Pinned", "Pinned", "Pinned"]
}

test "the export ends with them, and the choice is saved and can be undone" {
  set_time_limit(120s)
  tab = start_with(sexed_phosphatase_rows)
  tab.click("Dismiss")
  before = exported_lines(tab)
  tab.click(checkbox)
  expect text_of(tab, ".worst strong") == "39.7%" and tab.value("Bands allowed") == "8"
  expect text_of(tab, ".verdict .unknown") == "4 more rows are for an unknown sex."
  after = exported_lines(tab)
  expect after
    == before + [
      "Pasted,9,14 y to under 15 y,Unknown,5113,5477,105,226,,,,no,",
      "Pasted,10,15 y to under 16 y,Unknown,5478,5843,105,151,,,,no,",
      "Pasted,11,16 y to under 17 y,Unknown,5844,6208,80,108,,,,no,",
      "Pasted,12,17 y and over,Unknown,6209,,64,108,,,,no,Nothing describes ages past 18 y.",
    ]

  tab.reload()
  expect tab.is_checked(checkbox)
  expect open_elsewhere(download(tab, "Save file")).is_checked(checkbox)
  tab.click(checkbox)
  expect exported_lines(tab) == before
  tab.click("Undo")
  expect exported_lines(tab) == after and tab.is_checked(checkbox)
}

test "an edge that changes neither limit starts no row, and the Note goes by both sexes" {
  tab = start_with(
    "birth, F, 12, 18\n12 y, F, 12, 18\nbirth, M, 10, 20\n4382 d, M, 10, 20\n12 y, M, 10, 30"
  )
  tab.click("Dismiss")
  enter(tab, "Bands allowed", "3")
  add_value(tab, "5 y", "10", "40", sex: "Male")
  tab.click(checkbox)
  expect text_of(tab, ".parting") == "The sexes part at birth."
  expect row_sexes(tab) == ["Female", "Male", "Male", "Unknown"]
  expect exported_lines(tab)[4]
    == "Pasted,4,all ages,Unknown,0,,12,18,,,,no,Nothing describes ages past 12 y. The male value at 5 y is 66.7% off the curves."
}

test "a row never has crossed or equal limits, and says to flag every result instead" {
  tab = start_with(each(split_rows, split_rows.replace("30, 40", "22, 40")))
  tab.click("Dismiss")
  tab.click(checkbox)
  expect cells(tab, ".band-table")[3..]
    == ["4 | 12 y and over | Unknown | 4383 | no end | flag all | flag all |  | Pin"]
  expect exported_lines(tab)[4]
    == `Pasted,4,12 y and over,Unknown,4383,,flag all,flag all,,,,no,"Nothing describes ages past 12 y. The female and male limits leave no range in common, so flag every result."`
  tab.set_printing(true)
  expect tab.texts(css(".no-range")) == [
    "The female and male limits leave no range in common at some ages, so 1 Unknown row flags every result.",
  ]
}

test "a test without sexes has no checkbox and no Sex column" {
  tab = start_with("birth, 10, 20\n5 y, 12, 24")
  expect not tab.is_visible(checkbox) and not tab.texts(css(".band-table th")).has("Sex")
  expect exported_lines(tab)[0].starts_with("Test,Band,Ages,First day,")
}

test "the choice waits while a test has no sexes" {
  tab = open_with(steady_study())
  before = exported_lines(tab)
  add_value(tab, "5 y", "50", "150", sex: "Male")
  tab.click(checkbox)
  tab.click("Select 5 y, male")
  tab.click("Remove ticked")
  expect not tab.is_visible(checkbox) and exported_lines(tab) == before
  add_value(tab, "5 y", "50", "150", sex: "Male")
  expect tab.is_checked(checkbox)
}

test "the choice outlasts Edit test, but isn't passed on to a new test" {
  tab = start_with(overlapping_rows)
  tab.click(checkbox)
  tab.click("Edit test")
  tab.type("Age, lower limit and upper limit", split_rows)
  tab.click("Save")
  expect tab.is_checked(checkbox)
  tab.click("New test")
  tab.type("Name", "Another")
  tab.type("Age, lower limit and upper limit", overlapping_rows)
  tab.click("Draw the curves")
  expect not tab.is_checked(checkbox)
}

// Just what Save file wrote for `sexed_phosphatase_rows`, before there was a checkbox.
fn earlier_file() -> Text {
  points = [
    `{"age":7,"sex":"both","lower":90.000,"upper":273.000}`,
    `{"age":182,"sex":"both","lower":134.000,"upper":518.000}`,
    `{"age":2008,"sex":"both","lower":156.000,"upper":369.000}`,
    `{"age":4200,"sex":"both","lower":141.000,"upper":460.000}`,
    `{"age":5113,"sex":"female","lower":62.000,"upper":280.000}`,
    `{"age":5113,"sex":"male","lower":127.000,"upper":517.000}`,
    `{"age":5844,"sex":"female","lower":54.000,"upper":128.000}`,
    `{"age":5844,"sex":"male","lower":89.000,"upper":365.000}`,
    `{"age":6574,"sex":"female","lower":48.000,"upper":95.000}`,
    `{"age":6574,"sex":"male","lower":59.000,"upper":164.000}`,
  ].join(",")
  `{"settings":{"name":"Pasted","unit":"","places":0,"tolerance":10.0,"basis":"width","spacing":"round"},"references":{"list":[?]},"handles":{"list":[?]},"pins":[],"most_bands":8}`.replace(
    "?",
    points,
  )
}

test "an earlier file opens with the checkbox off, and the export that it had" {
  tab = open_elsewhere(earlier_file())
  expect not tab.is_checked(checkbox)
  expect exported_lines(tab) == [
    "Test,Band,Ages,Sex,First day,Last day,Lower,Upper,Unit,Worst miss (of the range’s width),Within 10%,Pinned,Note",
    "Pasted,1,birth to under 4 mo,Both,0,120,102,340,,37.2%,no,no,Nothing describes ages under 1 wk.",
    "Pasted,2,4 mo to under 14 y,Both,121,5112,110,366,,39.7%,no,no,",
    "Pasted,3,14 y to under 15 y,Female,5113,5477,59,226,,24.8%,no,no,",
    "Pasted,4,15 y to under 16 y,Female,5478,5843,55,151,,31.0%,no,no,",
    "Pasted,5,16 y and over,Female,5844,,50,108,,27.7%,no,no,Nothing describes ages past 18 y.",
    "Pasted,6,14 y to under 16 y,Male,5113,5843,105,428,,22.9%,no,no,",
    "Pasted,7,16 y to under 17 y,Male,5844,6208,80,308,,20.7%,no,no,",
    "Pasted,8,17 y and over,Male,6209,,64,200,,35.0%,no,no,Nothing describes ages past 18 y.",
  ]
}

test "the longest table shows and prints all of its rows" {
  set_time_limit(120s)

  // The sexes' limits step up on alternate days, so each of their edges starts a row.
  var study = study_of("birth, F, 10, 99\nbirth, M, 0, 50")
  study.allow_bands(20)
  for day in 1..=18 {
    (hers, his) = (Exact.units((10 + (day + 1) / 2) * 1000), Exact.units((50 + day / 2) * 1000))
    study.move_handle(day, point(day, hers, 99, sex: :female))
    study.move_handle(day, point(day, 0, his, sex: :male))
  }

  tab = open_with(study)
  tab.click(checkbox)
  expect exported_lines(tab).size == 40
  tab.set_printing(each(false, true))
  expect tab.texts(css(".band-table td:first-child")) == List.filled_by(39, i => "{i + 1}")
}
