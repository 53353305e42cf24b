import json
import test_tabs { css, open_tab }
import ../rules/examples { Example }
import ../rules/helpers { steady_study }
import ../rules/study { Settings, Study }
import ../visits { enter, first_days, open_with, saved_study, text_of }

with test_tabs

test "opening an example can be undone" {
  tab = open_with(steady_study(most_bands: 2))
  tab.click("Examples")
  tab.click("Creatinine")
  expect text_of(tab, "h1") == "Creatinine (made-up example) mg/dL"
  tab.click("Undo")
  expect first_days(tab) == ["0", "1826"]
}

test "a saved file opens in another browser, and a damaged one is refused" {
  tab = open_with(steady_study(most_bands: 2))
  enter(tab, "Pin an edge at", "3 y")
  tab.click("Save file")
  saved = tab.downloads()[0].text()

  other = open_tab("/", browser: "colleague")
  other.add_file("bad.json", "application/json", saved.replace("[1095]", "[0]").bytes)
  other.type(css(".top-bar input[type=file]"), "bad.json")
  expect other.has_text(css(".toasts"), "That isn’t a file that this page saved.")
  expect other.is_disabled("Undo")
  other.add_file("good.json", "application/json", saved.bytes)
  other.type(css(".top-bar input[type=file]"), "good.json")
  expect first_days(other) == ["0", "1095"]
}

test "a test can be had back on a later visit, however it was replaced" {
  set_time_limit(120s)
  var ferritin = steady_study()
  ferritin.settings.name = "Ferritin"
  ferritin.pin(1000)
  tab = open_with(ferritin)
  match each("an example", "a new test", "a file", "another tab") {
    "a new test" => {
      tab.click("New test")
      tab.type("Name", "Urea")
      tab.type("Age, lower limit and upper limit", "birth, 1, 2")
      tab.click("Draw the curves")
    }
    "a file" => {
      tab.add_file("other.json", "application/json", json.encode(steady_study()).bytes)
      tab.type(css(".top-bar input[type=file]"), "other.json")
    }
    way => {
      used = if way == "another tab" { open_tab("/") } else { tab }
      for example in Example.all {
        used.click("Examples")
        used.click(example.label)
      }
    }
  }

  tab.reload()
  expect saved_study(tab) != ferritin
  tab.click("Earlier tests")
  expect tab.texts(css("[role=menuitem]")) == ["Ferritin"]
  tab.click("Ferritin")
  expect saved_study(tab) == ferritin
}

test "the twenty latest tests are kept, newest first and once each" {
  earlier = List.filled_by(20, i => Study(Settings { name: "Test {i}" }, steady_study().references))
  tab = open_with(earlier[5])
  tab.store(:local, "earlier", json.encode(earlier))
  tab.click("Examples")
  tab.click("Creatinine")
  enter(tab, "Tolerance, %", "33")
  tab.click("Earlier tests")
  expect tab.texts(css("[role=menuitem]"))[..3] == ["Test 5", "Test 0", "Test 1"]
  tab.click("Test 19")
  tab.click("Earlier tests")
  names = tab.texts(css("[role=menuitem]"))
  expect names.size == 20 and names[0] == "Creatinine (made-up example)"
  expect names.count(name => name == "Test 5") == 1 and text_of(tab, "h1") == "Test 19"
  tab.resize(390, 800)
  expect not tab.overflows_horizontally(css("html"))
}
