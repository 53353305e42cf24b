import test_tabs { css, open_tab }
import ../rules/helpers { point, points_of, steady_study }
import ../rules/points { Points }
import ../visits { cells, enter, first_days, open_with, saved_handles, start_with, text_of }

with test_tabs

const rows_field = "Age, lower limit and upper limit"

test "pasted values become curves and a table" {
  tab = open_tab("/")
  tab.click("New test")
  tab.type("Name", "Potassium")
  tab.type("Unit", "mmol/L")
  tab.type(rows_field, "Age\tLow\tHigh\n0\t3.5\t5.1\n12\t3.5\t5.1")
  tab.click("Draw the curves")
  expect text_of(tab, "dialog .problem").starts_with("Line 3: “12” isn’t an age.")
  tab.type("Ages with no unit are", "in years")
  tab.click("Draw the curves")
  expect text_of(tab, "h1") == "Potassium mmol/L"
  expect saved_handles(tab) == [point(0, 3.5, 5.1), point(4383, 3.5, 5.1)]
  expect cells(tab, ".band-table") == ["1 | all ages | 0 | no end | 3.5 | 5.1 | 0.0% | "]
}

test "values can come from a file, and a dialog that's left half filled changes nothing" {
  tab = open_tab("/")
  tab.click("New test")
  tab.add_file("values.csv", "text/csv", "1 y,2,3".bytes)
  tab.type(css("dialog input[type=file]"), "values.csv")
  expect tab.value(rows_field) == "1 y,2,3"
  tab.click("Draw the curves")
  expect tab.is_visible("Give the test a name.")
  tab.press("escape")
  expect tab.count(css("dialog")) == 0 and tab.is_disabled("Undo")
}

test "renaming a test keeps its curves, and new values keep its pins" {
  tab = open_with(steady_study(most_bands: 2))
  enter(tab, "Pin an edge at", "3 y")
  tab.press_in("Upper handle at birth: 100", "up")
  tab.click("Edit test")
  tab.type("Name", "Renamed")
  tab.click("Save")
  expect text_of(tab, "h1") == "Renamed" and saved_handles(tab)[0] == point(0, 0, 101)
  tab.click("Edit test")
  tab.type(rows_field, "birth, 5, 6\n1 y, 7, 8.25")
  tab.click("Save")
  expect saved_handles(tab) == [point(0, 5, 6), point(365, 7, 8.25)]
  expect tab.value("Decimals reported") == "2"
  expect first_days(tab) == ["0", "1095"]
}

test "editing the values keeps her choice to report fewer decimals than they have" {
  tab = open_with(Study(Settings { name: "Urea", places: 1 }, points_of([point(0, 0.35, 0.95)])))
  tab.click("Edit test")
  tab.type(rows_field, "birth, 0.35, 0.95\n2 y, 0.2, 0.4")
  tab.click("Save")
  expect saved_handles(tab).size == 2 and tab.value("Decimals reported") == "1"
}

test "a test whose values have all been removed can still be renamed" {
  var study = steady_study()
  study.set_references(Points())
  tab = open_with(study)
  tab.click("Edit test")
  tab.type("Name", "Renamed")
  tab.click("Save")
  expect text_of(tab, "h1") == "Renamed" and saved_handles(tab) == study.handles.list
}

test "rows from a web page are read, with their non-breaking spaces" {
  tab = start_with("6\u{a0}mo, 100\u{a0}, 134\n12\u{202f}y, 120, 155")
  expect saved_handles(tab) == [point(182, 100, 134), point(4383, 120, 155)]
}

test "a file is read if its lines end in CR alone, and a negative limit has a decimal comma" {
  tab = open_tab("/")
  tab.click("New test")
  tab.type("Name", "Base excess")
  tab.add_file("values.csv", "text/csv", "birth;-0,125;2\r1 y;-1;2".bytes)
  tab.type(css("dialog input[type=file]"), "values.csv")
  tab.click("Draw the curves")
  expect tab.texts(css("dialog .problem")) == []
  expect saved_handles(tab) == [point(0, -0.125, 2), point(365, -1, 2)]
}

test "a new test reports the decimals that its limits were written with, even zeros" {
  tab = start_with("birth, 4.0, 6.0\n1 y, 4.0, 5.0\n18 y, 3.0, 5.0")
  expect tab.value("Decimals reported") == "1" and tab.value("Bands allowed") == "8"
  expect text_of(tab, ".verdict h2") == "Within the 10% tolerance"
}

test "whichever limit is written with most decimals sets them, and no age or heading does" {
  set_time_limit(120s)
  tab = open_tab("/")
  for position in 0..4 {
    for zeros in 0..=4 {
      var limits: List<Text> = ["-10", "20", "30", "400"]
      if zeros > 0 { limits[position].add(".{"0".repeat(zeros)}") }
      tab.click("New test")
      tab.type("Name", "Pasted")
      tab.type(
        rows_field,
        "Age;2.5th;97.5th\n0.125 y;{limits[..2].join(";")}\n5.50 y;{limits[2..].join(";")}",
      )
      tab.press_in("Name", "enter")
      expect (limits, tab.value("Decimals reported")) == (limits, "{min(zeros, 3)}")
    }
  }
}

test "zeros in Edit test bring no more decimals" {
  tab = start_with("birth, 1, 2")
  tab.click("Edit test")
  tab.type(rows_field, "birth, 4.00, 6.00")
  tab.click("Save")
  expect saved_handles(tab) == [point(0, 4, 6)] and tab.value("Decimals reported") == "0"
}

test "a wrong sex, a clash, grouped thousands and a sex with no values are refused, with why" {
  set_time_limit(120s)
  tab = open_with(steady_study())
  tab.click(each("New test", "Edit test"))
  tab.type("Name", "Pasted")
  for (rows, reason) in [
    ("birth, 10, 20\n5 y, X, 10, 20", "Line 2: “X” isn’t a sex."),
    ("5 y, 10, 20\n5 y, F, 10, 20", "Line 2: There’s already a value at 5 y."),
    ("6 mo, 1,200, 1400", "Line 1: “1” isn’t a sex."),
    ("birth, F, 10, 20\n5 y, F, 10, 20", "There are no male values"),
  ] {
    tab.type(rows_field, rows)
    tab.press_in("Name", "enter")
    expect text_of(tab, "dialog .problem").starts_with(reason)
  }

  expect saved_handles(tab) == steady_study().handles.list
}

test "Edit test shows each value's sex, and takes a new one" {
  tab = start_with("Age, Sex, Lower, Upper\nbirth, 1, 2\n1 y, M, 5, 6\n1 y, f, 3, 4")
  tab.click("Edit test")
  expect tab.value(rows_field) == "birth, both, 1, 2\n1 y, female, 3, 4\n1 y, male, 5, 6"
  tab.type(rows_field, "birth, F, 1, 2\n1 y, male, 5, 6")
  tab.click("Save")
  expect saved_handles(tab) == [point(0, 1, 2, sex: :female), point(365, 5, 6, sex: :male)]
}
