import test_tabs { BrowserTab, css }
import ../rules/helpers { overlapping_rows, sexed_phosphatase_rows, split_rows, steady_study }
import ../visits { enter, open_with, point_to, start_with, text_of }

with test_tabs

test "the same result changes flag on the day that a band starts" {
  tab = open_with(steady_study(most_bands: 2))
  tab.type("Try a result of", "140")
  expect tab.is_visible("Give a number, and an age with its unit.")
  tab.type("at the age of", "1825 d")
  expect tab.texts(css(".readings li"))
    == ["Band 1: 25 to 125 high", "Curves: 50.0 to 150.0 normal"]
  tab.type("at the age of", "5 y")
  expect tab.texts(css(".readings li"))[0] == "Band 2: 75 to 175 normal"
  tab.type("at the age of", "120 y")
  tab.type("Try a result of", "75")
  expect tab.texts(css(".readings li"))
    == ["Band 2: 75 to 175 normal", "Curves: 100.0 to 200.0 low"]
}

test "the mouse reads off a result until it leaves the chart" {
  tab = open_with(steady_study(most_bands: 2))
  point_to(tab, 99.0, 28.0)
  expect text_of(tab, ".probe strong") == "180 at 10 y"
  expect tab.texts(css(".probe li")) == ["Band 2: 75 to 175 high", "Curves: 100.0 to 200.0 normal"]
  tab.hover("New test")
  expect tab.count(css(".probe")) == 0
}

test "a result is tried for each sex, against the row that the table gives it" {
  tab = start_with(split_rows)
  tab.type("Try a result of", "25")
  tab.type("at the age of", "13 y")
  expect tab.texts(css(".for-sex strong, .readings li")) == [
    "Female", "Band 2: 12 to 22 high", "Curves: 12.0 to 22.0 high",
    "Male", "Band 3: 30 to 40 low", "Curves: 30.0 to 40.0 low",
  ]
  tab.type("at the age of", "4382 d")
  expect tab.texts(css(".readings li:first-child")) == List.filled(2, "Band 1: 10 to 20 high")
}

fn unknown_reading(tab: BrowserTab, value: Str, age_text: Str) -> Text {
  tab.type("Try a result of", value)
  tab.type("at the age of", age_text)
  expect tab.texts(css(".for-sex strong")) == ["Female", "Male", "Unknown"]
  text_of(tab, ".for-sex:last-child li")
}

test "a result is tried for an unknown sex while its rows are asked for" {
  set_time_limit(120s)
  tab = start_with(overlapping_rows)
  enter(tab, "Bands allowed", "3")
  tab.click("Rows for unknown sex")
  for (value, flag) in [("14", "low"), ("15", "normal"), ("22", "normal"), ("23", "high")] {
    expect unknown_reading(tab, value, "13 y") == "Band 4: 15 to 22 {flag}"
  }

  expect unknown_reading(tab, "14", "5 y") == "Band 1: 10 to 20 normal"
  expect unknown_reading(tab, "14", "4382 d") == "Band 1: 10 to 20 normal"
  expect unknown_reading(tab, "14", "12 y") == "Band 4: 15 to 22 low"
  enter(tab, "Bands allowed", "2")
  expect unknown_reading(tab, "14", "13 y").starts_with("Band 2: ")
  tab.click("Rows for unknown sex")
  expect tab.texts(css(".for-sex strong")) == ["Female", "Male"]
}

test "an unknown sex gets the row for its age, however old" {
  tab = start_with(sexed_phosphatase_rows)
  tab.click("Rows for unknown sex")
  expect unknown_reading(tab, "100", "5843 d") == "Band 10: 105 to 151 low"
  expect unknown_reading(tab, "100", "16 y") == "Band 11: 80 to 108 normal"
  expect unknown_reading(tab, "108.001", "120 y") == "Band 12: 64 to 108 high"
}

test "a row without limits flags every result" {
  tab = start_with(split_rows)
  tab.click("Rows for unknown sex")
  for value in ["15", "25", "35"] {
    expect unknown_reading(tab, value, "13 y") == "Band 4: no range in common flagged"
  }
}
