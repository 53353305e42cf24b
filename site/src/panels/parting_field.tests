import test_tabs { BrowserTab, css, open_tab, wait }
import ../rules/helpers { sexed_phosphatase_rows, split_rows, steady_study }
import ../visits {
  add_value, cells, download, enter, first_days, open_file, open_with, row_sexes, saved_study,
  start_with, text_of,
}

with test_tabs

const field = "Sexes part at"

fn outcome(tab: BrowserTab) -> Text { "{text_of(tab, ".worst strong")} {text_of(tab, ".parting")}" }

test "a pin after the parting takes two rows, and a fixed parting is kept" {
  set_time_limit(120s)
  tab = start_with(split_rows)
  enter(tab, "Bands allowed", "3")
  enter(tab, "Pin an edge at", "15 y")
  expect outcome(tab) == "90.0% The sexes never part."
  enter(tab, "Bands allowed", "5")
  expect outcome(tab) == "0.0% The sexes part at 12 y."
  expect cells(tab, ".band-table").filter(row => row.ends_with("Pinned")) == [
    "3 | 15 y and over | Female | 5478 | no end | 12 | 22 | 0.0% | Pinned",
    "5 | 15 y and over | Male | 5478 | no end | 30 | 40 | 0.0% | Pinned",
  ]
  enter(tab, field, "birth")
  expect outcome(tab) == "10.0% The sexes part at birth, which is fixed."
  expect row_sexes(tab) == ["Female", "Female", "Male", "Male", "Male"]
  enter(tab, "Bands allowed", "4")
  enter(tab, "Bands allowed", "3")
  expect tab.has_text(css(".toasts"), "The pins and the fixed parting would take 4 rows.")
  expect tab.value("Bands allowed") == "4"
  tab.reload()
  expect outcome(tab) == "100.0% The sexes part at birth, which is fixed."
  wait(1s)
  expect tab.texts(css(".bars button"))[0] == "4" and tab.is_visible("5 bands: 10.0%")

  other = open_tab("/", browser: "colleague")
  open_file(other, download(tab, "Save file"))
  expect other.value(field) == "birth" and outcome(other) == outcome(tab)
}

test "the page chooses the oldest of the best partings, unless one is fixed" {
  set_time_limit(120s)
  tab = start_with(sexed_phosphatase_rows)
  expect outcome(tab) == "39.7% The sexes part at 14 y."
  expect tab.attribute(field, "placeholder") == some("the page’s choice: 14 y")
  enter(tab, field, "18 d")
  expect outcome(tab) == "39.7% The sexes part at 18 d, which is fixed."
  enter(tab, field, "")
  enter(tab, "Bands allowed", "9")
  expect outcome(tab) == "35.0% The sexes part at 13 y."
  enter(tab, "Bands allowed", "8")
  enter(tab, field, "10 y")
  expect outcome(tab) == "42.7% The sexes part at 10 y, which is fixed."
  tab.click("Clear the parting")
  enter(tab, "Tolerance, %", "20")
  expect text_of(tab, ".advice span").ends_with("0 decimals, Whole months and 15 bands.")
  tab.click("Use these")
  expect text_of(tab, ".verdict h2") == "Within the 20% tolerance"
}

test "fixing and clearing are steps of Undo, and an entry that's refused changes nothing" {
  tab = start_with(split_rows)
  enter(tab, field, "1000 d")
  enter(tab, field, "12")
  expect tab.has_text(css(".toasts"), "“12” isn’t an age.") and tab.value(field) == "2 y 8 mo 26 d"
  tab.click("Clear the parting")
  tab.click("Undo")
  expect saved_study(tab).parting == some(1000)
  tab.click("Undo")
  enter(tab, "Bands allowed", "2")
  enter(tab, field, "5 y")
  expect tab.has_text(css(".toasts"), "would take 3 rows.") and tab.value(field) == ""
  expect saved_study(tab).parting is none
}

test "a fixed parting waits while a test has no sexes" {
  tab = open_with(steady_study())
  expect not tab.is_visible(field) and tab.count(css(".parting")) == 0
  add_value(tab, "5 y", "50", "150", sex: "Male")
  enter(tab, field, "3 y")
  tab.click("Select 5 y, male")
  tab.click("Remove ticked")
  expect tab.value(field) == "3 y" and tab.is_visible("This test has no sexes, so that isn’t used.")
  expect first_days(tab) == ["0", "730", "1461", "2191", "2922"]
  enter(tab, "Bands allowed", "2")
  add_value(tab, "5 y", "50", "150", sex: "Male")
  expect tab.has_text(css(".toasts"), "would take 3 rows.") and tab.value("Age") == "5 y"
}
