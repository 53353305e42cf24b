import test_tabs { BrowserTab, css }
import ../rules/helpers { point, steady_study }
import ../visits { band_column, enter, first_days, open_with, point_to, press_at, saved_handles }

with test_tabs

// A year is 9.7% of this chart's width, and 10 is 4% of its height. The handles are at birth, on 0
// and 100, and at ten years, on 100 and 200.
fn open_chart() -> BrowserTab {
  tab = open_with(steady_study(most_bands: 1))
  tab.resize(1400, 900)
  tab.click("Stretch infancy")
  tab
}

const untouched = [point(0, 0, 100), point(3652, 100, 200)]

test "the table follows a dragged handle, and the whole drag is one step of Undo" {
  tab = open_chart()
  press_at(tab, 97.0, 60.0)
  point_to(tab, 97.0, 70.0)
  point_to(tab, 97.3, 100.0)
  expect band_column(tab, "Lower") == ["0"]
  expect saved_handles(tab) == untouched
  tab.pointer_up()
  expect saved_handles(tab) == [point(0, 0, 100), point(3652, 0, 200)]
  tab.click("Undo")
  expect saved_handles(tab) == untouched and tab.is_disabled("Undo")
}

test "a handle can't be dragged past its partner or its neighbor" {
  tab = open_chart()
  press_at(tab, 97.0, 20.0)
  point_to(tab, -3.0, 95.0)
  tab.pointer_up()
  expect saved_handles(tab) == [point(0, 0, 100), point(1, 100, 101)]
}

test "dragging a curve adds a pair of handles, at a whole month" {
  tab = open_chart()
  press_at(tab, 48.6, 40.0)
  point_to(tab, 48.6, 28.0)
  tab.pointer_up()
  expect saved_handles(tab) == [point(0, 0, 100), point(1826, 50, 180), point(3652, 100, 200)]
  expect tab.is_focused("Upper handle at 5 y: 180")
}

test "a click on a handle changes nothing" {
  tab = open_chart()
  tab.click("Upper handle at 10 y: 200")
  expect tab.count(css(".handle.selected")) == 2 and tab.is_disabled("Undo")
}

test "Escape gives up a drag" {
  tab = open_chart()
  press_at(tab, 48.6, 40.0)
  point_to(tab, 48.6, 28.0)
  expect tab.count(css(".handle")) == 6
  tab.press("escape")
  point_to(tab, 48.6, 20.0)
  tab.pointer_up()
  expect tab.count(css(".handle")) == 4 and saved_handles(tab) == untouched
}

test "Undo in the middle of a drag isn't overwritten when the drag ends" {
  tab = open_chart()
  enter(tab, "Bands allowed", "3")
  press_at(tab, 97.0, 20.0)
  point_to(tab, 97.0, 10.0)
  tab.press("ctrl+z")
  point_to(tab, 97.0, 5.0)
  tab.pointer_up()
  expect saved_handles(tab) == untouched and tab.value("Bands allowed") == "1"
}

test "a touch that the browser takes over leaves the curve as it was" {
  tab = open_chart()
  tab.finger_down(css("#handle-1-upper"), 13.0, 13.0)
  tab.finger_move(css(".plot"), 500.0, 20.0)
  expect not tab.is_visible("Upper handle at 10 y: 200")
  tab.cancel_touch()
  expect tab.is_visible("Upper handle at 10 y: 200") and saved_handles(tab) == untouched
}

test "a dragged edge is pinned on the nearest birthday, and then can't be dragged" {
  tab = open_chart()
  enter(tab, "Bands allowed", "2")
  press_at(tab, 48.5, 10.0)
  point_to(tab, 27.0, 10.0)
  tab.pointer_up()
  expect first_days(tab) == ["0", "1095"] and tab.count(css(".edge.pinned")) == 1
  press_at(tab, 29.1, 10.0)
  point_to(tab, 70.0, 10.0)
  tab.pointer_up()

  // A drag of it would have asked for a second pin, and been refused aloud.
  expect first_days(tab) == ["0", "1095"] and tab.count(css(".toast")) == 0
  tab.click(css(".edge-label button", text: "3 y"))
  expect first_days(tab) == ["0", "1826"]
}

test "a pin stays put through every move of a curve" {
  tab = open_chart()
  enter(tab, "Bands allowed", "2")
  enter(tab, "Pin an edge at", "8 y")
  press_at(tab, 97.0, 20.0)
  for x in [90.0, 50.0, 10.0] {
    point_to(tab, x, 5.0)
    expect first_days(tab) == ["0", "2922"]
  }

  tab.pointer_up()
  expect saved_handles(tab)[1].age == 365 and first_days(tab) == ["0", "2922"]
}

test "a value that's typed just before a drag isn't lost" {
  tab = open_chart()
  tab.focus("Upper handle at 10 y: 200")
  tab.type("Lower handle", "90")
  press_at(tab, 97.0, 20.0)
  point_to(tab, 97.0, 16.0)
  tab.pointer_up()
  expect saved_handles(tab) == [point(0, 0, 100), point(3652, 90, 210)]
}

test "a click on a curve adds handles, and a click beside it lets them go" {
  tab = open_chart()
  press_at(tab, 48.6, 40.0)
  tab.pointer_up()
  tab.type("Upper handle", "160")
  press_at(tab, 20.0, 5.0)
  tab.pointer_up()
  expect saved_handles(tab)[1] == point(1826, 50, 160)
  expect tab.count(css(".handle.selected")) == 0
}
