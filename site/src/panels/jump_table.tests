import test_tabs { css }
import ../rules/helpers { point, points_of, split_rows, steady_study }
import ../rules/study { Settings, Study }
import ../visits { cells, enter, open_with, start_with }

with test_tabs

test "a jump says how far each limit moves, and which results change flag" {
  tab = open_with(steady_study(most_bands: 2))
  expect tab.texts(css(".jump-table td"))[..4] == ["5th birthday", "25 → 75", "125 → 175", "50.0%"]
  expect tab.texts(css(".jump-table td div"))
    == ["25 to 74: normal → low", "126 to 175: high → normal"]
  expect tab.texts(css(".jump span")) == ["+50", "+50"]
  expect tab.attribute(css(".jump.upper"), "style") is some(style)
    and style.contains("top: 30%; height: 20%;")
}

test "a fall in one limit is measured against the younger band" {
  var study = Study(Settings { places: 1 }, points_of([point(181, 1, 5), point(182, 1, 3)]))
  study.pin(365)
  tab = open_with(study)
  expect cells(tab, ".jump-table") == [
    "Turning 6 mo | no change | 5.0 → 3.0 | 50.0% | 3.1 to 5.0: normal → high",
    "1st birthday | no change | no change | 0.0% | none",
  ]
  expect tab.texts(css(".jump span")) == ["−2.0"]
}

test "one band has no jumps" {
  expect open_with(steady_study(most_bands: 1)).is_visible("With one band, there are no jumps.")
}

test "a shared edge has one jump, and the parting has one for each sex" {
  tab = start_with(split_rows)
  enter(tab, "Pin an edge at", "1 y")
  expect cells(tab, ".jump-table").map(row => row.cut_text("% | ").0) == [
    "1st birthday | Both | no change | no change | 0.0",
    "12th birthday | Female | 10 → 12 | 20 → 22 | 20.0",
    "12th birthday | Male | 10 → 30 | 20 → 40 | 200.0",
  ]
}

test "sexes that part at birth have no jump there" {
  tab = start_with("birth, F, 1, 2\nbirth, M, 5, 6")
  expect tab.is_visible("With one band for each sex, there are no jumps.")
}
