import test_tabs { css }
import ../rules/helpers { Space, phosphatase_rows, study_of }
import ../visits { enter, open_with, saved_study, start_with, text_of }

with test_tabs

test "the tolerance may have a percent sign or a decimal comma" {
  tab = start_with(phosphatase_rows)
  enter(tab, "Tolerance, %", "2%")
  expect saved_study(tab).settings.tolerance == 2 and tab.value("Tolerance, %") == "2.0"
  expect text_of(tab, ".advice").ends_with("No setting will do at this tolerance.")
  enter(tab, "Tolerance, %", "7,5")
  expect saved_study(tab).settings.tolerance == 7.5 and tab.value("Tolerance, %") == "7.5"
}

test "the tolerance is read with any mix of spaces, decimal mark and percent sign" {
  set_time_limit(120s)
  tab = open_with(study_of("birth, 1, 2"))
  var whole = 0
  for space in Space.all {
    for mark in [".", ","] {
      for ending in ["", "%", "{space.text}%"] {
        whole += 1
        enter(tab, "Tolerance, %", "{space.text}{whole}{mark}5{ending}{space.text}")
        expect saved_study(tab).settings.tolerance.units == whole * 10 + 5
      }
    }
  }
}

test "what isn't a tolerance is turned down aloud, and is never rounded into one" {
  set_time_limit(120s)
  tab = open_with(study_of("birth, 1, 2"))
  for wrong in ["", "%", "5%%", "%5", "7,55", "100.1%", "-1%", "1,000", "1 0"] {
    enter(tab, "Tolerance, %", wrong)
    expect tab.has_text(css(".toasts"), "Write a tolerance like 5% or 7.5")
    expect tab.value("Tolerance, %") == "10.0" and tab.is_disabled("Undo")
    tab.click("Dismiss")
  }
}
