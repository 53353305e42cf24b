import test_tabs { BrowserTab, css }
import ../rules/examples { Example }
import ../rules/helpers { bilirubin_rows, point, points_of, steady_study, study_of }
import ../rules/study { Settings, Study }
import ../visits { corners, enter, open_with, text_of }

with test_tabs

// In these tests the chart shows ten years in 97% of its width, and values from 250 down to 0.
test "the curves are drawn through the handles" {
  tab = open_with(steady_study())
  tab.click("Stretch infancy")
  for (x, y) in corners(tab, ".curve.upper") {
    expect y.is_near(60.0 - min(x / 97.0, 1.0) * 40.0, 0.03)
  }

  for (x, y) in corners(tab, ".curve.lower") {
    expect y.is_near(100.0 - min(x / 97.0, 1.0) * 40.0, 0.03)
  }

  expect tab.count(css(".reference")) == 4
  expect tab.texts(css(".value-labels span")) == ["0", "50", "100", "150", "200", "250"]
}

test "the bands are drawn at their limits, and the last runs off the end" {
  tab = open_with(steady_study(most_bands: 2))
  tab.click("Stretch infancy")
  expect corners(tab, ".staircase.upper")
    == [(0.0, 50.0), (48.49, 50.0), (48.49, 30.0), (100.0, 30.0)]
  expect corners(tab, ".staircase.lower")
    == [(0.0, 90.0), (48.49, 90.0), (48.49, 70.0), (100.0, 70.0)]
}

// Whether a point is inside any of the polygons that match, by counting the sides to its left.
fn is_shaded(tab: BrowserTab, selector: Str, x: F64, y: F64) -> Bool {
  for i in 1..=tab.count(css(selector)) {
    shape = corners(tab, ":nth-child({i} of {selector})")
    var crossings = 0
    for at, (x1, y1) in shape {
      (x2, y2) = shape[(at + 1) % shape.size]
      if (y1 > y) != (y2 > y) and x1 + (x2 - x1) * (y - y1) / (y2 - y1) < x { crossings += 1 }
    }

    if crossings % 2 == 1 { return true }
  }

  false
}

test "results are shaded just where the band and the curves disagree" {
  tab = open_with(steady_study(most_bands: 1))
  tab.click("Stretch infancy")

  // The band is 50 to 150. The curves are 10 to 110 at one year, and 90 to 190 at nine.
  for (years, missed, false_flag) in [(1.0, 130.0, 30.0), (9.0, 70.0, 170.0)] {
    for value in [5.0, 30.0, 70.0, 100.0, 130.0, 170.0, 200.0] {
      (x, y) = (years * 9.7, 100.0 - value * 0.4)
      expect is_shaded(tab, "polygon.missed", x, y) == (value == missed)
      expect is_shaded(tab, "polygon.false-flag", x, y) == (value == false_flag)
    }
  }

  expect tab.count(css(".opposite")) == 0
}

// A newborn's days are wide, and a curve may cross a band's limit between one and the next.
test "the shading stops at the curve between two wide days" {
  tab = open_with(study_of(bilirubin_rows))

  // The band ends at 120. The curve is at 100 on the day of birth and at 150 on the next, which are
  // drawn at 2.3% and 5.5% of the width. The chart's values go from 350 down to 0.
  for (shade, x, value, is_wanted) in [
    ("missed", 2.6, 115.0, true),
    ("missed", 4.0, 116.0, false),
    ("false-flag", 3.3, 124.0, false),
    ("false-flag", 5.0, 130.0, true),
  ] {
    expect is_shaded(tab, "polygon.{shade}", x, 100.0 - value / 3.5) == is_wanted
  }
}

test "a low that would read as high has a shade of its own" {
  steep = points_of([point(0, 0, 10), point(100, 90, 100)])
  tab = open_with(Study(Settings {}, steep, most_bands: 1))
  expect tab.count(css("polygon.opposite")) == 2 and tab.is_visible("Flagged the wrong way")
}

test "the strip shows each age's miss against the tolerance" {
  tab = open_with(steady_study(most_bands: 1))
  tab.click("Stretch infancy")
  enter(tab, "Tolerance, %", "20")
  expect text_of(tab, ".worst-tag") == "Worst miss 50.0%"
  expect tab.attribute(css(".miss-strip line"), "y1") == some("60")
  expect tab.attribute(css("clipPath rect"), "height") == some("60")

  // The miss falls from 50% at birth to nothing at five years, and then rises again.
  outline = corners(tab, ".all-misses")
  for (x, y) in outline[1..outline.size - 1] {
    expect y.is_near(100.0 - 200.0 * (min(x / 97.0, 1.0) - 0.5).abs(), 0.3)
  }
}

// Whether the middle of some element that matches is at these percentages of the plot.
fn is_centered(tab: BrowserTab, selector: Str, x: F64, y: F64? = none) -> Bool {
  plot = tab.bounding_box(css(".plot"))
  tab.bounding_boxes(css(selector)).any(box => {
    across = 100.0 * (box.x + box.width / 2.0 - plot.x) / plot.width
    down = 100.0 * (box.y + box.height / 2.0 - plot.y) / plot.height
    across.is_near(x, 0.3) and down.is_near(y else down, 0.3)
  })
}

test "each mark and label is at its own age and value" {
  tab = open_with(steady_study(most_bands: 2))
  tab.resize(1400, 900)
  tab.click("Stretch infancy")
  enter(tab, "Pin an edge at", "2 y")
  tab.press_in("Upper handle at birth: 100", "shift+up")

  // The reference value stays at 100 when its handle goes to 110.
  expect is_centered(tab, ".reference", 0.0, y: 60.0) and is_centered(tab, ".handle", 0.0, y: 56.0)
  expect is_centered(tab, ".reference", 97.0, y: 20.0)

  // The first band is 10 to 110. The second is 60 to 160, and starts where the curves are 20
  // to 120.
  tab.click("Undo")
  expect is_centered(tab, ".edge", 19.4) and is_centered(tab, ".edge-label button", 19.4)
  expect is_centered(tab, ".age-labels span:last-child", 97.0)
  expect is_centered(tab, ".jump.lower", 19.4, y: 86.0)
  expect is_centered(tab, ".band", 59.7, y: 56.0)
  expect is_centered(tab, ".worst-miss", 19.4, y: 44.0)
}

test "the whole of the worst miss's tag is on the plot, and clear of every ring" {
  set_time_limit(120s)
  tab = open_with(each(study_of(bilirubin_rows), Example.hemoglobin.study()))
  for width in [1400, 1000, 640, 390, 320] {
    tab.resize(width, 900)
    (box, plot) = (tab.bounding_box(css(".worst-tag span")), tab.bounding_box(css(".plot")))
    expect plot.x <= box.x and box.x + box.width <= plot.x + plot.width
    expect plot.y <= box.y and box.y + box.height <= plot.y + plot.height
    expect not tab.bounding_boxes(css(".handle")).any(ring => ring.overlaps(box))
  }
}
