import json
import test_tabs { css, open_tab }
import ./rules/helpers { steady_study }
import ./visits { enter }

with test_tabs

test "a change can be undone and redone, and outlasts a reload" {
  tab = open_tab("/")
  expect tab.is_disabled("Undo")
  enter(tab, "Bands allowed", "3")
  tab.click("Undo")
  expect tab.count(css(".band")) == 8 and tab.is_disabled("Undo")
  tab.press("ctrl+shift+z")
  expect tab.count(css(".band")) == 3
  tab.reload()
  expect tab.value("Bands allowed") == "3"
}

test "an entry that's out of range changes nothing" {
  tab = open_tab("/")
  for count in ["0", "21", ""] { enter(tab, "Bands allowed", count) }
  for percent in ["-1", "lots"] { enter(tab, "Tolerance, %", percent) }
  expect tab.count(css(".band")) == 8 and tab.is_disabled("Undo")
}

test "Undo can't erase what another tab did" {
  (first, second) = (open_tab("/"), open_tab("/"))
  enter(first, "Bands allowed", "3")
  enter(second, "Tolerance, %", "33")
  expect first.value("Tolerance, %") == "33.0" and second.value("Bands allowed") == "3"
  expect first.is_disabled("Undo")
}

test "work goes on when the browser can't save it" {
  tab = open_tab("/")
  tab.set_storage_full(true)
  enter(tab, "Bands allowed", "3")
  expect tab.count(css(".band")) == 3
}

test "a saved study that breaks the rules isn't mistaken for the example" {
  tab = open_tab("/")
  tab.store(:local, "study", json.encode(steady_study()).replace(`"upper":100`, `"upper":0`))
  tab.reload()
  expect tab.has_text(css("main > .alert"), "couldn’t be read, so this is an example.")
}
