import test_tabs { css }
import ../rules/helpers { bilirubin_rows, phosphatase_rows, point, points_of, steady_study }
import ../rules/study { Settings, Study }
import ../visits {
  add_value, enter, open_with, point_to, press_at, saved_study, start_with, text_of,
}

with test_tabs

test "a tolerance that can't be met gets its worst miss, and the number of bands that would do" {
  tab = open_with(steady_study(most_bands: 2))
  expect text_of(tab, ".verdict h2") == "2 bands can’t meet the 10% tolerance"
  expect text_of(tab, ".worst") == "25.0% worst miss, as a share of the range’s width"
  expect text_of(tab, ".where")
    == "At birth the upper limit is 125, and its curve is at 100.0. A result of 101 to 125 would read normal instead of high."
  expect tab.count(css(".verdict.met")) == 0
  enter(tab, "Tolerance, %", "16")
  tab.click("Use 4 bands")
  expect text_of(tab, ".verdict h2") == "Within the 16% tolerance"
  expect text_of(tab, ".advice") == "No fewer bands would do."
  expect tab.count(css(".band")) == 4 and tab.count(css(".verdict.met")) == 1
}

test "a miss that equals the tolerance meets it, and spare bands are pointed out" {
  tab = open_with(steady_study(most_bands: 5))
  enter(tab, "Tolerance, %", "25")
  expect text_of(tab, ".advice span") == "2 bands would be enough."
  tab.click("Use 2 bands")
  expect text_of(tab, ".verdict h2") == "Within the 25% tolerance"
  enter(tab, "Tolerance, %", "24.9")
  expect text_of(tab, ".verdict h2") == "2 bands can’t meet the 24.9% tolerance"
}

test "the page says when more bands wouldn't help" {
  tab = open_with(steady_study())
  enter(tab, "Tolerance, %", "2")
  expect text_of(tab, ".advice").starts_with("No number of bands can.")
  tab.type("Edges fall on", "Any day")

  // Each band covers 4 of the rise of 100.
  expect text_of(tab, ".advice")
    == "It would take 25 bands, and this page stops at 20. No setting will do at this tolerance."

  // With one decimal, each band covers 5.2, so 19 fall short.
  tab.type("Decimals reported", "1")
  enter(tab, "Tolerance, %", "2.6")
  tab.click("Use 20 bands")
  expect text_of(tab, ".verdict h2") == "Within the 2.6% tolerance"
}

test "the advice names the decimals that would do" {
  tab = start_with("birth, 4.0, 6.0\n1 y, 4.0, 5.0\n18 y, 3.0, 5.0")
  tab.type("Decimals reported", "0")
  expect tab.texts(css(".advice span"))
    == ["No number of bands can. It would take 1 decimal, Round ages and 8 bands."]
}

test "the advice names the edges that would do, and its button is one step of Undo" {
  tab = start_with(phosphatase_rows)
  before = saved_study(tab)
  expect text_of(tab, ".worst strong") == "31.0%"
  expect tab.texts(css(".advice span"))
    == ["No number of bands can. It would take 0 decimals, Whole months and 20 bands."]
  tab.click("Use these")
  expect text_of(tab, ".verdict h2") == "Within the 10% tolerance"
  expect tab.value("Edges fall on") == "months" and tab.value("Bands allowed") == "20"
  tab.click("Undo")
  expect tab.value("Edges fall on") == "round" and tab.value("Bands allowed") == "8"
  expect saved_study(tab) == before
}

test "the advice says when no setting will do, and has no button" {
  tab = start_with(phosphatase_rows)
  enter(tab, "Tolerance, %", "2")
  expect text_of(tab, ".advice") == "No number of bands can. No setting will do at this tolerance."
  expect tab.count(css(".advice button")) == 0
}

test "the advice goes on to other settings when it would take more than 20 bands" {
  tab = start_with(bilirubin_rows)
  expect text_of(tab, ".advice")
    == "It would take 27 bands, and this page stops at 20. No setting will do at this tolerance."
  enter(tab, "Tolerance, %", "12")
  expect text_of(tab, ".advice span")
    == "It would take 22 bands, and this page stops at 20. It can be done with 0 decimals, Whole months and 20 bands."
  tab.click("Use these")
  expect text_of(tab, ".verdict h2") == "Within the 12% tolerance"
}

test "advice on the settings waits until a drag ends" {
  tab = open_with(steady_study())
  tab.resize(1400, 900)
  enter(tab, "Tolerance, %", "4")
  press_at(tab, 97.0, 20.0)
  point_to(tab, 97.0, 16.0)
  expect text_of(tab, ".advice") == "No number of bands can."
  tab.pointer_up()
  tab.click("Use these")
  expect text_of(tab, ".verdict h2") == "Within the 4% tolerance"
}

test "the basis and the decimals change the miss" {
  values = points_of([point(0, 1, 10), point(100, 2, 10)])
  tab = open_with(Study(Settings { unit: "mg/L" }, values, most_bands: 1))
  expect text_of(tab, ".worst strong") == "11.2%"  // A limit of 2 is 1 from a range of 1 to 10.
  tab.type("Decimals reported", "1")
  expect text_of(tab, ".worst strong") == "6.3%"  // 1.5 is 0.5 from a range of 2 to 10.
  tab.type("As a share of", "the limit itself")
  expect text_of(tab, ".worst strong") == "35.0%"  // 1.3 is 0.7 from 2.
  expect text_of(tab, ".where")
    .starts_with("At 3 mo 9 d the lower limit is 1.3 mg/L, and its curve is at 2.00.")
}

test "level curves have no miss" {
  tab = open_with(Study(Settings {}, points_of([point(0, 1, 10)])))
  expect text_of(tab, ".where") == "The bands match the curves at every age."
  expect text_of(tab, ".advice") == "No fewer bands would do."
}

test "a value that the curves ignore is warned of under the verdict, on screen and in print" {
  tab = start_with("birth, 10, 20\n18 y, 10, 20")
  add_value(tab, "5 y", "10", "40")
  add_value(tab, "9 y", "10", "21")
  expect text_of(tab, ".verdict h2") == "Within the 10% tolerance"
  one = "1 reference value is outside the tolerance. The value at 5 y is 66.7% off the curves."
  expect tab.texts(css(".verdict .strays")) == [one]
  tab.set_printing(true)
  expect tab.is_visible(one)
  tab.set_printing(false)

  // The value at 9 y is 9.1% off.
  enter(tab, "Tolerance, %", "9.1")
  expect text_of(tab, ".strays") == one
  enter(tab, "Tolerance, %", "9")
  expect text_of(tab, ".strays")
    == "2 reference values are outside the tolerance. The farthest, at 5 y, is 66.7% off the curves."
  tab.click("Fit curves to values")
  expect tab.count(css(".strays")) == 0
}
