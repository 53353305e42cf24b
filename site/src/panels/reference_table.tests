import json
import test_tabs { BrowserTab, css, open_tab, role }
import ../rules/examples { Example }
import ../rules/helpers { point, sexed_phosphatase_rows, steady_study, study_of }
import ../rules/points { Point }
import ../rules/sheet
import ../visits {
  add_value, cells, enter, open_file, open_on_touch_screen, open_with, press_on, saved_handles,
  saved_study, start_another, start_with,
}

with test_tabs

fn edit_cell(tab: BrowserTab, shown: Str, text: Str) {
  tab.double_click(css(".values td", text: shown))
  enter(tab, css(".values td input:not([type=checkbox])"), text)
}

test "a new value shows how far the curves are from it, until they're fitted" {
  tab = open_with(steady_study())
  expect tab.is_disabled("Fit curves to values")
  add_value(tab, "5 y", "50", "175")
  expect cells(tab, ".values") == [
    " | birth | Both | 0 | 100 | 0.0%",
    " | 5 y | Both | 50 | 175 | 20.0%",
    " | 10 y | Both | 100 | 200 | 0.0%",
  ]
  expect tab.count(css(".reference")) == 6 and tab.count(css(".handle")) == 4
  tab.click("Fit curves to values")
  expect saved_handles(tab)[1] == point(1826, 50, 175)
  expect cells(tab, ".values")[1] == " | 5 y | Both | 50 | 175 | 0.0%"
}

test "a value that's half filled in, crossed or repeated is kept in the form" {
  tab = open_with(steady_study())
  add_value(tab, "5 y", "50", "")
  expect tab.is_visible("The upper limit is missing.")
  add_value(tab, "5 y", "50", "40")
  expect tab.is_visible("The lower limit has to be below the upper.")
  add_value(tab, "120 mo", "50", "60")
  expect tab.is_visible("There’s already a value at 10 y.")
  expect tab.value("Upper limit") == "60" and tab.is_disabled("Undo")
}

test "a value can be changed in its cell, but not so that its limits cross" {
  tab = open_with(steady_study())
  edit_cell(tab, "200", "90")
  expect tab.has_text(css(".toasts"), "The lower limit has to be below the upper.")
  edit_cell(tab, "200", "150")
  edit_cell(tab, "birth", "11 y")
  expect cells(tab, ".values")
    == [" | 10 y | Both | 100 | 150 | 100.0%", " | 11 y | Both | 0 | 100 | 100.0%"]
}

test "the curves remain when every value is removed" {
  tab = open_with(steady_study())
  tab.click(css(".values thead input"))
  tab.click("Remove ticked")
  expect tab.is_visible("There are no values. Add one below.")
  expect tab.is_disabled("Fit curves to values") and tab.count(css(".band")) == 5
}

// The test scrolls only as far as it must to see the box, which leaves the rest of the grid hidden.
test "a value can be ticked when its row is at the bottom of the window" {
  tab = open_tab("/")
  tab.resize(1280, 720)
  tab.click("Select 18 y")
  expect tab.is_checked("Select 18 y")
}

test "every value can be ticked, whichever edge of the window it's scrolled to" {
  set_time_limit(120s)
  tab = open_tab("/")
  tab.resize(1400, 300)
  far_end = each("New test", "Add value")
  for value in Example.hemoglobin.study().references.list {
    tab.hover(far_end)
    tab.click("Select {age.write(value.age)}")
    expect tab.is_checked("Select {age.write(value.age)}")
  }
}

test "a half-hidden grid stays put under a double click or a finger, and still follows the keys" {
  tab = open_on_touch_screen(Example.hemoglobin.study())
  tab.resize(1400, 720)
  tab.tap("Select birth")
  expect tab.is_checked("Select birth") and tab.bounding_box("Select birth").y > 680.0
  tab.hover("New test")
  edit_cell(tab, "215", "216")
  expect cells(tab, ".values")[0].contains("birth | Both | 142 | 216")
  for _ in 0..8 { tab.press("down") }
  expect tab.bounding_box("Select 18 y").y < 720.0
}

test "a value can be given a sex in the form or in its cell, unless that sex has one already" {
  tab = open_with(steady_study())
  add_value(tab, "10 y", "100", "250", sex: "Male")
  expect tab.is_visible("There’s already a value at 10 y.")
  tab.double_click(css(".values [aria-rowindex='3'] td", text: "Both"))
  enter(tab, css(".values td input:not([type=checkbox])"), "f")
  tab.click("Add value")
  edit_cell(tab, "Male", "both")
  expect tab.has_text(css(".toasts"), "There’s already a female value at 10 y.")
  edit_cell(tab, "Male", "X")
  expect tab.has_text(css(".toasts"), "“X” isn’t a sex.")
  edit_cell(tab, "250", "300")
  expect saved_study(tab).references.list
    == [point(0, 0, 100), point(3652, 100, 200, sex: :female), point(3652, 100, 300, sex: :male)]
}

test "removing one sex's value leaves the other's, which can't be fitted alone" {
  tab = start_with("5 y, F, 1, 2\n5 y, M, 3, 4")
  tab.click(css(".values [aria-rowindex='3'] input"))
  tab.click("Remove ticked")
  expect saved_study(tab).references.list == [point(1826, 1, 2, sex: :female)]
  tab.click("Fit curves to values")
  expect tab.has_text(css(".toasts"), "There are no male values") and saved_handles(tab).size == 2
  tab.click("Edit test")
  tab.type("Name", "Renamed")
  tab.click("Save")
  expect saved_study(tab).settings.name == "Renamed" and saved_handles(tab).size == 2
}

test "a female and a male value at one age have checkboxes with different names" {
  tab = start_with(sexed_phosphatase_rows)
  expect tab.is_visible("Select 11 y 6 mo") and tab.is_visible("Select 14 y, female")
  tab.click("Select 14 y, male")
  tab.click("Remove ticked")
  expect saved_study(tab).references.list.filter(value => value.age == 5113)
    == [point(5113, 62, 280, sex: :female)]
}

test "on a phone, each value can be read as far as its upper limit without scrolling sideways" {
  tab = start_with("{sexed_phosphatase_rows}\n18 y 11 mo 29 d, F, -12345.5, 999999.25")
  tab.resize(390, 800)
  grid_box = tab.bounding_box(css(".values"))
  expect tab.texts(css(".values td:nth-child(5)"))[4..6] == ["280", "517"]
  for box in tab.bounding_boxes(css(".values :is(th, td):nth-child(5)")) {
    expect box.x + box.width <= min(grid_box.x + grid_box.width, 390.0)
  }

  for place in 2..=5 {
    expect not tab.overflows_horizontally(css(".values [aria-rowindex='12'] td:nth-child({place})"))
  }
}

fn saved_values(tab: BrowserTab) -> Text {
  sheet.write(saved_study(tab).references).replace("\n", " / ")
}

test "a paste down a column changes every value as one step of Undo, or else none" {
  tab = start_with("birth, 10, 20\n1 y, 12, 24")
  tab.click(css(".values td", text: "10"))
  tab.paste(css(".values table"), "11\n200")
  expect tab.has_text(css(".toasts"), "The lower limit has to be below the upper.")
  expect saved_values(tab) == "birth, 10, 20 / 1 y, 12, 24"
  tab.paste(css(".values table"), "11\n13")
  expect saved_values(tab) == "birth, 11, 20 / 1 y, 13, 24"
  tab.click("Undo")
  expect saved_values(tab) == "birth, 10, 20 / 1 y, 12, 24"
}

test "a value with the most extreme limits can be changed in its cell" {
  tab = start_with("120 y, -1000000, 999999.999")
  edit_cell(tab, "120 y", "1 d")
  expect saved_values(tab) == "1 d, -1000000, 999999.999"
}

// Types in whichever cell has the cursor, with Tab between the texts.
fn type_along(tab: BrowserTab, texts: [Str]) {
  for i, text in texts {
    if i > 0 { tab.press("tab") }
    for key in text.chars {
      tab.press(if key == ' ' { "space" } else { "{key}" })
    }
  }
}

test "Tab goes along the value that's being retyped, wherever its new age puts it" {
  tab = start_with("birth, 10, 20\n1 y, 12, 24\n2 y, 14, 28\n3 y, 16, 32")
  tab.click(css(".values td", text: "1 y"))
  type_along(tab, ["5 y", "Both", "18", "36"])
  tab.press("enter")
  expect saved_values(tab) == "birth, 10, 20 / 2 y, 14, 28 / 3 y, 16, 32 / 5 y, 18, 36"
  tab.click(css(".values td", text: "3 y"))
  type_along(tab, ["6 mo", "Both", "11", "22"])
  tab.press("enter")
  expect saved_values(tab) == "birth, 10, 20 / 6 mo, 11, 22 / 2 y, 14, 28 / 5 y, 18, 36"
}

// Ways to take aim at a value, while a value gets an age that may reorder the rows.
type Aim =
  | tab_on
  | click
  | double_click
  | tap
  | tick_before
  | tick_after
  | tick_twice
  | undo
  | paste

fn lower_to_one(tab: BrowserTab) {
  type_along(tab, ["1"])
  tab.press("enter")
}

fn remove_any_ticked(tab: BrowserTab) {
  if tab.is_visible("Remove ticked") { tab.click("Remove ticked") }
}

// Types an age in its cell, and leaves the edit open.
fn begin_retyping(tab: BrowserTab, age_cell: Str, typed: Str) {
  tab.click(age_cell)
  type_along(tab, [typed])
}

// Each value can be told by its upper limit. Those that are aimed at get a lower limit of 1, or go.
fn retype_and_act(tab: BrowserTab, aim: Aim, retyped: Point, typed: Str, aimed: Point) {
  row = ".values tr:has([aria-label='Select {age.write(aimed.age)}'])"
  (box, lower_cell) = (css("{row} [type=checkbox]"), css("{row} td:nth-child(4)"))
  age_cell = css(".values td", text: age.write(retyped.age))
  match aim {
    :tab_on => {
      begin_retyping(tab, age_cell, typed)
      type_along(tab, ["", "Both", "1"])
      tab.press("enter")
    }
    :click => {
      begin_retyping(tab, age_cell, typed)
      press_on(tab, lower_cell)
      tab.pointer_up()
      lower_to_one(tab)
    }
    :double_click => {
      begin_retyping(tab, age_cell, typed)
      tab.double_click(lower_cell)
      tab.press("ctrl+a")
      lower_to_one(tab)
    }
    :tap => {
      begin_retyping(tab, age_cell, typed)
      tab.hover(lower_cell)
      tab.finger_down(lower_cell, 10.0, 10.0)
      tab.finger_up()
      lower_to_one(tab)
    }
    :tick_before => {
      tab.click(box)
      begin_retyping(tab, age_cell, typed)
      tab.press("enter")
      remove_any_ticked(tab)
    }
    :tick_after => {
      begin_retyping(tab, age_cell, typed)
      press_on(tab, box)
      tab.pointer_up()
      remove_any_ticked(tab)
    }
    :tick_twice => {
      begin_retyping(tab, age_cell, typed)
      tab.double_click(box)
      remove_any_ticked(tab)
    }
    :undo => {
      begin_retyping(tab, age_cell, typed)
      tab.press("tab")
      tab.press("ctrl+z")
      type_along(tab, ["Both", "1"])
      tab.press("enter")
    }
    :paste => {
      tab.click(box)
      tab.click(age_cell)
      tab.paste(css(".values table"), typed)
      remove_any_ticked(tab)
    }
  }
}

test "however a new age reorders the values, only the one that's aimed at is changed or removed" {
  set_time_limit(300s)
  aim = each(Aim.all)
  study = study_of("1 y, 11, 21\n2 y, 12, 22\n3 y, 13, 23\n4 y, 14, 24")
  values = study.references.list
  tab = open_with(study)
  tab.resize(1400, 900)

  // A paste can give one value the age that another had.
  for (from, typed) in if aim is :paste {
    [(0, "2 y\n1 y"), (1, "3 y\n9 y")]
  } else {
    [(0, "9 y"), (2, "birth")]
  } {
    for aimed in values {
      if aim is :tab_on | :undo and aimed != values[from] { continue }
      tab.store(:local, "study", json.encode(study))
      tab.reload()
      retype_and_act(tab, aim, values[from], typed, aimed)
      after = saved_study(tab).references.list
      changed =
        values.filter(it => not after.any(now => (now.lower, now.upper) == (it.lower, it.upper)))

      // A box that leaves from under the mouse may go unticked.
      if aim is :tick_after | :tick_twice and changed.is_empty() { continue }
      expect (typed, changed) == (typed, [aimed])
    }
  }
}

test "Tab follows a value to the far end of a long table" {
  set_time_limit(120s)
  tab = open_with(study_of(List.filled_by(100, i => "{i + 1} y, 10, 20").join("\n")))
  before = saved_study(tab).references.list
  tab.click(css(".values td", text: "2 y"))
  type_along(tab, ["110 y", "F", "18", "36"])
  tab.press("enter")
  expect saved_study(tab).references.list
    == before.filter(it => it.age != 730) + [point(40_177, 18, 36, sex: :female)]
}

fn ticked(tab: BrowserTab) -> Int { tab.count(css(".values tbody :checked")) }

test "Remove ticked removes only what was ticked in this test" {
  set_time_limit(120s)
  tab = start_with("1 y, 10, 20\n2 y, 14, 28\n3 y, 16, 32")
  tab.click("Select 2 y")
  start_another(tab, "1 y, 1, 2\n2 y, 3, 4\n3 y, 5, 6")
  expect ticked(tab) == 0 and not tab.is_visible("Remove ticked")
  tab.click("Select 1 y")
  enter(tab, "Tolerance, %", "15")
  expect tab.is_checked("Select 1 y")
  tab.click("Remove ticked")
  expect saved_values(tab) == "2 y, 3, 4 / 3 y, 5, 6"

  tab.click("Select 2 y")
  tab.click("Examples")
  tab.click("Creatinine")
  expect ticked(tab) == 0
  tab.click("Select 2 y")
  tab.click("Undo")
  expect saved_values(tab) == "2 y, 3, 4 / 3 y, 5, 6" and ticked(tab) == 0
}

type Opening = new_test | example | file | earlier_test | undo | redo | another_tab

// The tests differ only in their tolerance, or not at all, so nothing in them tells them apart.
test "however another test comes to be open, nothing in it is ticked" {
  set_time_limit(120s)
  opening = each(Opening.all)
  var first = Example.creatinine.study()
  first.settings.tolerance = 33
  tab = open_with(first)
  tab.click("Select birth")
  tab.click("Examples")
  tab.click("Creatinine")
  if opening is :redo { tab.click("Undo") }
  tab.click("Select 2 y")
  expect ticked(tab) == 1
  match opening {
    :new_test => start_another(tab, sheet.write(first.references))
    :example => {
      tab.click("Examples")
      tab.click("Creatinine")
    }
    :file => open_file(tab, json.encode(first))
    :earlier_test => {
      tab.click("Earlier tests")
      tab.click(role(:menuitem))
    }
    :undo => tab.click("Undo")
    :redo => tab.click("Redo")
    :another_tab => tab.store(:local, "study", json.encode(first))
  }

  expect ticked(tab) == 0 and not tab.is_visible("Remove ticked")
}

test "a tick outlasts changes to its own test, with their Undo and Redo" {
  set_time_limit(120s)
  tab = start_with("1 y, 10, 20\n2 y, 14, 28")
  tab.click("Select 2 y")
  enter(tab, "Tolerance, %", "15")
  tab.click("Edit test")
  tab.type("Name", "Renamed")
  tab.click("Save")
  for button in ["Undo", "Undo", "Redo"] { tab.click(button) }
  expect tab.is_checked("Select 2 y") and ticked(tab) == 1
}

test "a tick follows its value to a new age and back, past the other sex's" {
  tab = start_with("birth, 10, 20\n5 y, F, 12, 22\n5 y, M, 15, 30")
  tab.click("Select 5 y, male")
  tab.double_click(css(".values [aria-rowindex='4'] td", text: "5 y"))
  enter(tab, css(".values td input:not([type=checkbox])"), "1 y")
  expect tab.is_checked("Select 1 y, male")
  tab.click("Undo")
  expect tab.is_checked("Select 5 y, male") and not tab.is_checked("Select 5 y, female")
  tab.click("Redo")
  tab.click("Remove ticked")
  expect saved_study(tab).references.list == [point(0, 10, 20), point(1826, 12, 22, sex: :female)]
}
