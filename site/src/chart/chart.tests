import test_tabs { css }
import ../rules/helpers { steady_study }
import ../visits { corners, open_with }

with test_tabs

// In these tests the chart shows ten years in 97% of its width, and values from 250 down to 0.
test "the curves are drawn through the handles" {
  tab = open_with(steady_study())
  tab.click("Stretch infancy")
  for (x, y) in corners(tab, ".curve.upper") {
    expect y.is_near(60.0 - min(x / 97.0, 1.0) * 40.0, 0.03)
  }

  for (x, y) in corners(tab, ".curve.lower") {
    expect y.is_near(100.0 - min(x / 97.0, 1.0) * 40.0, 0.03)
  }

  expect tab.count(css(".reference")) == 4
  expect tab.texts(css(".value-labels span")) == ["0", "50", "100", "150", "200", "250"]
}

test "the bands are drawn at their limits, and the last runs off the end" {
  tab = open_with(steady_study(most_bands: 2))
  tab.click("Stretch infancy")
  expect corners(tab, ".staircase.upper")
    == [(0.0, 50.0), (48.49, 50.0), (48.49, 30.0), (100.0, 30.0)]
  expect corners(tab, ".staircase.lower")
    == [(0.0, 90.0), (48.49, 90.0), (48.49, 70.0), (100.0, 70.0)]
}
