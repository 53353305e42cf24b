import test_tabs
import ../rules/helpers { phosphatase_rows }
import ../visits { enter, saved_study, start_with, text_of }

with test_tabs

test "the tolerance may have a percent sign or a decimal comma" {
  tab = start_with(phosphatase_rows)
  enter(tab, "Tolerance, %", "2%")
  expect saved_study(tab).settings.tolerance == 2 and tab.value("Tolerance, %") == "2.0"
  expect text_of(tab, ".advice").ends_with("No setting will do at this tolerance.")
  enter(tab, "Tolerance, %", "7,5")
  expect saved_study(tab).settings.tolerance == 7.5 and tab.value("Tolerance, %") == "7.5"
}
