import test_tabs { BrowserTab, css }
import ../rules/age { Age }
import ../rules/examples { Example }
import ../rules/helpers { point, steady_study, study_of }
import ../visits { drag_by, enter, open_on_touch_screen, open_with, saved_handles, saved_study }

with test_tabs

test "the selected handles can be given exact values, and removed" {
  tab = open_with(steady_study())
  tab.focus("Upper handle at 10 y: 200")
  enter(tab, "Handles at", "12 y")
  enter(tab, "Lower handle", "90.5")
  enter(tab, "Upper handle", "210")
  expect saved_handles(tab) == [point(0, 0, 100), point(4383, 90.5, 210)]
  tab.click("Remove handles")
  expect saved_handles(tab) == [point(0, 0, 100)] and not tab.is_visible("Remove handles")
}

test "an entry that would cross the curves or land on another handle is turned down" {
  tab = open_with(steady_study())
  tab.focus("Upper handle at 10 y: 200")
  enter(tab, "Lower handle", "200")
  expect tab.has_text(css(".toasts"), "The lower limit has to be below the upper.")
  enter(tab, "Handles at", "birth")
  expect tab.has_text(css(".toasts"), "There are already handles at that age.")
  expect tab.value("Lower handle") == "100" and tab.value("Handles at") == "10 y"
  expect tab.is_disabled("Undo")
}

// A finger on the chart doesn't take the focus from a field, as a mouse does.
fn type_on_a_tablet(field: Str, text: Str) -> BrowserTab {
  tab = open_on_touch_screen(steady_study())
  tab.resize(1400, 900)
  tab.tap(css("#handle-1-upper"))
  tab.type(field, text)
  tab
}

test "a typed value isn't lost by tapping another handle" {
  tab = type_on_a_tablet("Lower handle", "90")
  tab.tap(css("#handle-0-upper"))
  expect saved_handles(tab) == [point(0, 0, 100), point(3652, 90, 200)]
}

test "a typed value is kept, whatever a finger does to the chart next" {
  set_time_limit(120s)
  tab = type_on_a_tablet("Lower handle", "90")
  (target, x, y, is_dragged) = each(
    (".plot", 100.0, 10.0, false),
    ("#handle-0-upper", 13.0, 13.0, true),
    ("#handle-1-upper", 13.0, 13.0, true),
    (".edge:nth-child(2)", 5.0, 10.0, true),
  )
  tab.finger_down(css(target), x, y)
  if is_dragged { tab.finger_move(css(target), x - 60.0, y - 30.0) }
  tab.finger_up()
  expect saved_handles(tab).map(handle => handle.lower) == [0, 90]

  // The drag is kept too, as a step of its own.
  tab.click("Undo")
  expect tab.is_enabled("Undo") == is_dragged
}

test "the page doesn't scroll when a finger takes hold of a handle" {
  tab = type_on_a_tablet("Lower handle", "90")
  tab.resize(800, 450)
  before = tab.bounding_box(css(".plot"))
  expect before.y + before.height > 450.0
  tab.finger_down(css("#handle-1-upper"), 13.0, 13.0)
  expect tab.bounding_box(css(".plot")) == before
}

test "the keyboard reaches the fields of a handle that isn't the last" {
  tab = open_with(steady_study())
  tab.press_in("Upper handle at birth: 100", "enter")
  expect tab.is_focused("Upper handle") and tab.value("Handles at") == "birth"
}

test "handles can be added without a pointer" {
  tab = open_with(steady_study())
  enter(tab, "Add handles at", "5 y")
  expect saved_handles(tab) == [point(0, 0, 100), point(1826, 50, 150), point(3652, 100, 200)]
  expect saved_study(tab).references == steady_study().references
}

test "Add handles at refuses what isn't an age, and only selects a pair that's there already" {
  tab = open_with(Example.hemoglobin.study())
  enter(tab, "Add handles at", "4")
  expect tab.has_text(css(".add-handles .problem"), "“4” isn’t an age.")
  tab.type("Add handles at", "2 y")
  expect tab.count(css(".problem")) == 0
  tab.press_in("Add handles at", "enter")
  expect tab.value("Handles at") == "2 y" and tab.value("Add handles at") == ""
  expect tab.count(css(".handle.selected")) == 2 and tab.count(css(".handle")) == 18
  expect tab.is_disabled("Undo")
}

fn tab_to(tab: BrowserTab, target: Str) {
  for _ in 0..30 {
    if tab.is_focused(target) { return }
    tab.press("tab")
  }

  panic("the keyboard gets there")
}

// Types only where the focus already is.
fn key_in(tab: BrowserTab, field: Str, text: Str) {
  tab_to(tab, field)
  enter(tab, field, text)
}

test "the keys alone can give the curves handles at any ages, with any values" {
  set_time_limit(120s)
  tab = open_with(steady_study())
  tab.focus("Stretch infancy")
  wanted = [point(0, -1.5, 0.125), point(1000, 7, 7.001), point(3652, 1, 2), point(9000, 0, 5000)]
  for position, handle in wanted {
    key_in(tab, "Add handles at", "{handle.age} d")
    expect tab.is_focused(css("#handle-{position}-lower"))
    tab.press("enter")
    key_in(tab, "Lower handle", amount.write(handle.lower))
    key_in(tab, "Upper handle", amount.write(handle.upper))
  }

  expect saved_handles(tab) == wanted
}

test "a typed value stays with its own sex when a finger switches to the other" {
  tab = open_on_touch_screen(study_of("birth, F, 1, 2\nbirth, M, 3, 4"))
  tab.tap(css("#handle-0-upper"))
  tab.type("Upper handle", "9")
  tab.tap(css(".segmented button", text: "Male"))
  expect saved_handles(tab) == [point(0, 1, 9, sex: :female), point(0, 3, 4, sex: :male)]
}

test "a drag that ends an entry in Handles at moves the ring that was pressed" {
  (typed, day): (Str, Age) = each(("8 y", 2922), ("12 y", 4383))
  study = Example.hemoglobin.study()
  tab = open_with(study)
  tab.resize(1400, 900)
  tab.click("Lower handle at 2 y: 107")
  tab.type("Handles at", typed)
  drag_by(tab, "Lower handle at 6 y: 113", 0.0, 40.0)
  var expected = copy study.handles
  expected.remove(730, :both)
  expected.put(point(day, 107, 137))
  expected.put(point(2191, 99, 144))
  expect saved_study(tab).handles == expected
}
