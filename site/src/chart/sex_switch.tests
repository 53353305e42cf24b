import test_tabs { BrowserTab, css }
import ../rules/examples { Example }
import ../rules/helpers { point, sexed_phosphatase_rows, split_rows, steady_study, study_of }
import ../rules/points { Point }
import ../visits {
  corners, enter, open_with, point_to, press_at, saved_handles, saved_study, start_with, text_of,
}

with test_tabs

// The other sex's chart is there too, but only for printing.
const shown = ".stage > .chart"

fn switch_to(tab: BrowserTab, sex: Str) { tab.click(css(".segmented button", text: sex)) }

test "the chart shows one sex, with the other's curves faint" {
  expect open_with(steady_study()).count(css(".segmented, .faint")) == 0
  tab = start_with(split_rows)
  (hers, his) = (corners(tab, "{shown} .curve.upper"), corners(tab, "{shown} .faint.upper"))
  expect tab.texts(css(".jump span")) == ["+2", "+2"] and tab.is_visible("Male curves")
  expect tab.is_visible("Upper handle at 12 y: 22") and tab.count(css(".handle")) == 6
  switch_to(tab, "Male")
  expect (corners(tab, "{shown} .faint.upper"), corners(tab, "{shown} .curve.upper")) == (hers, his)
    and hers != his
  expect tab.texts(css(".jump span")) == ["+20", "+20"] and tab.is_visible("Female curves")
  expect tab.is_visible("Upper handle at 12 y: 40") and tab.count(css("{shown} .reference")) == 6
  point_to(tab, 99.0, 50.0)
  expect text_of(tab, ".probe strong") == "25 at 12 y, male"
  expect tab.texts(css(".probe li"))[0] == "Band 3: 30 to 40 low"
}

test "switching lets go of a pair for both sexes, and isn't a step of Undo" {
  tab = open_with(Example.hemoglobin.study())
  tab.click("Examples")
  tab.click("Hemoglobin by sex")
  tab.click("Upper handle at 2 y: 137")
  expect tab.is_visible("For both sexes") and tab.count(css(".handle.selected")) == 2
  switch_to(tab, "Male")
  expect tab.count(css(".handle.selected")) == 0
  tab.click("Undo")
  expect saved_study(tab) == Example.hemoglobin.study()
}

test "the shading and the tag go by the sex on show" {
  var study = study_of("birth, F, 10, 20\nbirth, M, 30, 40\n1 y, M, 30, 60")
  study.allow_bands(2)
  tab = open_with(study)
  expect tab.count(css("{shown} .plot polygon")) == 0 and tab.count(css("{shown} .worst-tag")) == 0
  switch_to(tab, "Male")
  expect tab.count(css("{shown} .plot polygon")) == 2
    and text_of(tab, "{shown} .worst-tag") == "Worst miss 50.0%"
  switch_to(tab, "Female")
  tab.focus("Upper handle at birth: 20")
  enter(tab, "Upper handle", "19.9")
  expect text_of(tab, "{shown} .worst-tag") == "Worst female miss 1.1%"
}

// Takes a step that has to change just the handle at its age, and be one step of Undo.
fn expect_handle(tab: BrowserTab, wanted: fn(Point) -> Bool, step: fn()) {
  before = saved_handles(tab)
  step()
  [changed] = saved_handles(tab).filter(it => not before.has(it)) else panic("one handle is new")
  expect wanted(changed)
  expect before.all(
    it => saved_handles(tab).has(it) or (it.age, it.sex) == (changed.age, changed.sex)
  )
  tab.click("Undo")
  expect saved_handles(tab) == before
  tab.click("Redo")
}

test "a handle changes only the curves that it's for" {
  set_time_limit(120s)
  tab = start_with(sexed_phosphatase_rows)
  expect_handle(
    tab,
    it => it == point(6574, 48, 110, sex: :female),
    () => {
      tab.focus("Upper handle at 18 y: 95")
      expect tab.is_visible("For females")
      enter(tab, "Upper handle", "110")
    },
  )
  expect_handle(
    tab,
    it => it == point(2008, 156, 400),
    () => {
      tab.focus("Upper handle at 5 y 6 mo: 369")
      expect tab.is_visible("For both sexes")
      enter(tab, "Upper handle", "400")
    },
  )
  expect_handle(
    tab,
    it => (it.age, it.sex) == (1095, :both),
    () => enter(tab, "Add handles at", "3 y"),
  )
  expect_handle(
    tab,
    it => (it.age, it.sex) == (6209, :female),
    () => enter(tab, "Add handles at", "17 y"),
  )
  switch_to(tab, "Male")
  expect tab.is_visible("Upper handle at 5 y 6 mo: 400")
    and tab.is_visible("Upper handle at 18 y: 164")
  expect_handle(
    tab,
    it => (it.age, it.sex) == (6209, :male),
    () => enter(tab, "Add handles at", "17 y"),
  )
  expect_handle(
    tab,
    it => it == point(6574, 60, 164, sex: :male),
    () => tab.press_in("Lower handle at 18 y: 59", "up"),
  )
  tab.press_in("Lower handle at 18 y: 60", "delete")
  expect saved_handles(tab).last() == some(point(6574, 48, 110, sex: :female))
}

// A year is 9.7% of this chart's width, and 10 is 4% of its height.
test "a drag moves the sex on show, and can't move a fixed parting" {
  var study = study_of("birth, 0, 100\n10 y, F, 100, 200\n10 y, M, 50, 150")
  study.fix_parting(1826)
  tab = open_with(study)
  tab.resize(1400, 900)
  tab.click("Stretch infancy")
  switch_to(tab, "Male")
  press_at(tab, 48.5, 10.0)
  point_to(tab, 27.0, 10.0)
  tab.pointer_up()
  expect saved_study(tab) == study and tab.count(css("{shown} .edge.pinned.parts")) == 1
  expect_handle(
    tab,
    it => it == point(3652, 50, 160, sex: :male),
    () => {
      press_at(tab, 97.0, 40.0)
      point_to(tab, 97.0, 36.0)
      tab.pointer_up()
    },
  )
  expect saved_study(tab).parting == some(1826)
}

test "a printout has each sex's chart, female first, whichever is on show" {
  tab = start_with(split_rows)
  switch_to(tab, each("Female", "Male"))
  expect tab.texts(css(".stage h2")) == []
  tab.set_printing(true)
  expect tab.texts(css(".stage h2, .jump span")) == ["Female", "+2", "+2", "Male", "+20", "+20"]
  expect tab.is_visible("The sexes part at 12 y.") and tab.texts(css(".segmented button")) == []
}
