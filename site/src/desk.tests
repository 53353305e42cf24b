import json
import test_tabs { css, open_tab }
import ./rules/examples { Example }
import ./rules/helpers { point, put_value, steady_study }
import ./visits { enter, first_days, open_with, saved_study }

with test_tabs

test "a change can be undone and redone, and outlasts a reload" {
  tab = open_tab("/")
  expect tab.is_disabled("Undo")
  enter(tab, "Bands allowed", "3")
  tab.click("Undo")
  expect tab.count(css(".band")) == 8 and tab.is_disabled("Undo")
  tab.press("ctrl+shift+z")
  expect tab.count(css(".band")) == 3
  tab.reload()
  expect tab.value("Bands allowed") == "3"
}

test "an entry that's out of range changes nothing" {
  tab = open_tab("/")
  for count in ["0", "21", ""] { enter(tab, "Bands allowed", count) }
  for percent in ["-1", "lots"] { enter(tab, "Tolerance, %", percent) }
  expect tab.count(css(".band")) == 8 and tab.is_disabled("Undo")
}

test "Undo can't erase what another tab did" {
  (first, second) = (open_tab("/"), open_tab("/"))
  enter(first, "Bands allowed", "3")
  enter(second, "Tolerance, %", "33")
  expect first.value("Tolerance, %") == "33.0" and second.value("Bands allowed") == "3"
  expect first.is_disabled("Undo")
}

test "work goes on when the browser can't save it" {
  tab = open_tab("/")
  tab.set_storage_full(true)
  enter(tab, "Bands allowed", "3")
  expect tab.count(css(".band")) == 3
  enter(tab, "Pin an edge at", "1000 d")
  enter(tab, "Tolerance, %", "33")
  expect first_days(tab).size == 3 and first_days(tab).has("1000")
}

test "a saved study that breaks the rules isn't mistaken for the example" {
  tab = open_tab("/")
  tab.store(:local, "study", json.encode(steady_study()).replace(`"upper":100`, `"upper":0`))
  tab.reload()
  expect tab.has_text(css("main > .alert"), "couldn’t be read, so this is an example.")
}

// News of a save takes a while to reach the other tabs.
test "a pin from another tab isn't lost by a tab that hasn't heard of it" {
  set_time_limit(120s)
  tab = open_with(steady_study())
  enter(tab, "Pin an edge at", "1 y")
  var pinned = saved_study(tab)
  pinned.pin(1000)
  tab.store(:local, "study", json.encode(pinned), is_heard: false)
  match each("a setting", "a key", "a click", "a pin", "an unpin", "Undo") {
    "a setting" => enter(tab, "Tolerance, %", "33")
    "a key" => tab.press_in("Upper handle at birth: 100", "up")
    "a click" => tab.click(css("#handle-1-upper"))
    "a pin" => enter(tab, "Pin an edge at", "8 y")
    "an unpin" => tab.click(css(".band-table [aria-label='Pin 1 y']"))
    else => tab.click("Undo")
  }

  expect saved_study(tab).pins.has(1000) and first_days(tab).has("1000")
}

test "Edit test doesn't save one test's values into another that a second tab has opened" {
  first = open_with(steady_study())
  first.click("Edit test")
  first.type("Name", "Renamed")
  second = open_tab("/")
  second.click("Examples")
  second.click("Creatinine")
  first.click("Save")
  expect saved_study(first) == Example.creatinine.study()
  expect first.value("Name") == "Renamed" and first.has_text(css(".toasts"), "Another tab")
}

// An edit that was meant for the study on the screen mustn't land on whichever is saved by then.
test "no control changes a test that this tab hasn't shown yet" {
  set_time_limit(120s)
  var shown = steady_study()
  shown.pin(365)
  var other = Example.creatinine.study()
  other.pin(365)
  tab = open_with(shown)
  for control in ["a setting", "a key", "a field", "a pin", "an unpin", "a value", "a cell"] {
    tab.store(:local, "study", json.encode(shown))
    tab.focus(css("#handle-0-upper"))
    tab.store(:local, "study", json.encode(other), is_heard: false)
    match control {
      "a setting" => enter(tab, "Tolerance, %", "33")
      "a key" => tab.press("up")
      "a field" => enter(tab, "Lower handle", "5")
      "a pin" => enter(tab, "Pin an edge at", "8 y")
      "an unpin" => tab.click(css(".band-table [aria-label='Pin 1 y']"))
      "a value" => {
        tab.type("Age", "5 y")
        tab.type("Lower limit", "1")
        enter(tab, "Upper limit", "2")
        expect tab.value("Age") == "5 y"
      }
      else => {
        tab.double_click(css(".values td", text: "200"))
        enter(tab, css(".values td input:not([type=checkbox])"), "150")
      }
    }

    expect (control, saved_study(tab)) == (control, other)
  }
}

test "a cell that's being edited doesn't bring back its row's old limits" {
  tab = open_with(steady_study())
  tab.double_click(css(".values td", text: "200"))
  var other = steady_study()
  put_value(edit other, point(3652, 90, 200))
  tab.store(:local, "study", json.encode(other))
  enter(tab, css(".values td input:not([type=checkbox])"), "150")
  expect saved_study(tab).references.at(3652)?.lower == some(90)
}

test "a parting from another tab isn't lost or replaced by a tab that hasn't heard of it" {
  var other = Example.by_sex.study()
  tab = open_with(other)
  other.fix_parting(3652)
  tab.store(:local, "study", json.encode(other), is_heard: false)
  enter(tab, each("Sexes part at", "Pin an edge at"), "5 y")
  expect saved_study(tab) == other and tab.value("Sexes part at") == "10 y"
}

test "the rings and the values follow a saved study that another tab removes" {
  tab = open_with(steady_study())
  tab.click("Select 10 y")
  tab.store(:local, "study", none)
  expect tab.count(css(".handle")) == 18 and tab.count(css(".values tbody [type=checkbox]")) == 9
  expect not tab.is_visible("Remove ticked")
}
