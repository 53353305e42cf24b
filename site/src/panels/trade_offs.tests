import test_tabs { css, wait }
import ../rules/helpers { steady_study }
import ../visits { enter, first_days, open_with }

with test_tabs

test "a bar gives the miss that choosing it leads to" {
  tab = open_with(steady_study())
  wait(1s)
  expect tab.count(css(".bars button")) == 20
  expect tab.attribute(css("[aria-label='2 bands: 25.0%'] .bar"), "style") == some("height: 50%;")
  enter(tab, "Tolerance, %", "25")
  expect tab.attribute(css(".bars .allowed"), "style") == some("bottom: 50%;")
  expect tab.texts(css(".bars button:not(.met)")) == ["1"]
  tab.click("2 bands: 25.0%")
  expect first_days(tab) == ["0", "1826"] and tab.texts(css(".worst strong")) == ["25.0%"]
  expect tab.texts(css(".bars [aria-pressed=true]")) == ["2"]
}

test "the bars allow for the pins" {
  tab = open_with(steady_study())
  enter(tab, "Pin an edge at", "2 y")
  wait(1s)
  expect tab.texts(css(".bars button"))[0] == "2" and tab.is_visible("2 bands: 40.1%")
}

test "the bars follow the curves and the settings" {
  tab = open_with(steady_study())
  tab.focus("Upper handle at 10 y: 200")
  enter(tab, "Upper handle", "300")
  wait(1s)

  // The upper curve now goes from 100 to 300, and the range's width from 100 to 200. A limit of 167
  // is 67% off at birth, and one of 166 is 67% off at the end.
  expect tab.is_visible("1 band: 67.0%")
  tab.type("Decimals reported", "1")
  wait(1s)
  expect tab.is_visible("1 band: 66.7%")
}

test "the bars don't pass one test's figures off as another's" {
  tab = open_with(steady_study())
  wait(1s)
  expect tab.is_visible("8 bands: 10.0%")
  tab.click("Examples")
  tab.click("Creatinine")
  expect not tab.is_visible("8 bands: 10.0%") and tab.count(css(".bars .met")) == 0
  wait(1s)
  expect tab.is_visible("8 bands: 25.0%") and tab.count(css(".bars .met")) == 10
}
