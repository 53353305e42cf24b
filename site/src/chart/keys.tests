import test_tabs { css }
import ../rules/examples { Example }
import ../rules/helpers { point, steady_study }
import ../visits { open_with, saved_handles, saved_study }

with test_tabs

test "the keys move a handle and remove it, but not the last one" {
  tab = open_with(steady_study())
  tab.focus("Lower handle at 10 y: 100")
  for key in ["up", "up", "shift+down", "left"] { tab.press(key) }
  expect saved_handles(tab) == [point(0, 0, 100), point(3622, 92, 200)]
  tab.press("delete")
  tab.press_in("Lower handle at birth: 0", "left")
  tab.press("delete")
  expect saved_handles(tab) == [point(0, 0, 100)]
  expect tab.has_text(css(".toasts"), "The curves need at least one pair of handles.")
}

test "Ctrl and Alt stop an arrow key, and a pair that Undo brings back isn't selected" {
  study = Example.hemoglobin.study()
  tab = open_with(study)
  tab.click("Upper handle at 2 y: 137")
  for key in ["ctrl+up", "alt+up"] { tab.press(key) }
  expect saved_study(tab) == study
  tab.press("backspace")
  expect saved_handles(tab) == study.handles.list.filter(it => it.age != 730)
  tab.press("ctrl+z")
  expect saved_study(tab) == study and tab.count(css(".handle.selected")) == 0
}
