import ../rules/helpers { point, points_of, steady_study }
import ../rules/study { Settings }

test "every day is found where it's drawn" {
  axis = AgeAxis { last_day: 6574, is_stretched: each(true, false) }
  for day in 0..=6574 { expect axis.day_at(axis.middle(day)) == day }
  expect axis.day_at(-50.0) == 0 and axis.day_at(150.0) == 6574
}

test "a stretched axis gives three fifths of its width to the first quarter of the ages" {
  expect AgeAxis { last_day: 399, is_stretched: true }.edge(100).to_fixed(1) == "58.1"
  expect AgeAxis { last_day: 399, is_stretched: false }.edge(100) == 24.25
}

test "the labeled ages are round, and end with the last birthday" {
  expect AgeAxis { last_day: 6574, is_stretched: true }.ticks().map(age.write)
    == ["birth", "1 wk", "1 mo", "3 mo", "1 y", "2 y", "5 y", "7 y", "10 y", "15 y", "18 y"]
}

test "the value axis has round gridlines, and stops at zero if no limit is negative" {
  expect ValueAxis(steady_study()).ticks() == [0, 50, 100, 150, 200, 250]
  expect ValueAxis(steady_study()).y(50) == 80.0
  signed = Study(Settings { places: 1 }, points_of([point(0, -2.5, 2.5)]))
  expect ValueAxis(signed).ticks() == [-3, -2, -1, 0, 1, 2, 3]
  expect ValueAxis(signed).y_of_grains(15_000) == 25.0
}

// A ring's button is 3% of the chart in a window of 1400 pixels.
test "a stretched axis has room for a newborn, however old it goes" (last_day: Age) {
  axis = AgeAxis { last_day: max(last_day, 30), is_stretched: true }
  expect axis.edge(30) >= 15.0
  for (younger, older) in [(0, 1), (1, 4), (4, 14), (14, 30)] {
    expect axis.middle(older) - axis.middle(younger) >= 3.0
  }
}
