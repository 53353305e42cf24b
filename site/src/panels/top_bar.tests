import json
import test_tabs { css, open_tab }
import ../rules/examples { Example }
import ../rules/helpers { phosphatase_rows, steady_study }
import ../rules/study { Settings, Study }
import ../visits {
  download, enter, exported_lines, first_days, open_with, saved_study, start_with, text_of,
}

with test_tabs

test "opening an example can be undone" {
  tab = open_with(steady_study(most_bands: 2))
  tab.click("Examples")
  tab.click("Creatinine")
  expect text_of(tab, "h1") == "Creatinine (made-up example) mg/dL"
  tab.click("Undo")
  expect first_days(tab) == ["0", "1826"]
}

test "a saved file opens in another browser, and a damaged one is refused" {
  tab = open_with(steady_study(most_bands: 2))
  enter(tab, "Pin an edge at", "3 y")
  saved = download(tab, "Save file")

  other = open_tab("/", browser: "colleague")
  visits.open_file(other, saved.replace("[1095]", "[0]"))
  expect other.has_text(css(".toasts"), "That isn’t a file that this page saved.")
  expect other.is_disabled("Undo")
  visits.open_file(other, saved)
  expect first_days(other) == ["0", "1095"]
}

test "a test can be had back on a later visit, however it was replaced" {
  set_time_limit(120s)
  var ferritin = steady_study()
  ferritin.settings.name = "Ferritin"
  ferritin.pin(1000)
  tab = open_with(ferritin)
  match each("an example", "a new test", "a file", "another tab") {
    "a new test" => {
      tab.click("New test")
      tab.type("Name", "Urea")
      tab.type("Age, lower limit and upper limit", "birth, 1, 2")
      tab.click("Draw the curves")
    }
    "a file" => visits.open_file(tab, json.encode(steady_study()))
    way => {
      used = if way == "another tab" { open_tab("/") } else { tab }
      for example in Example.all {
        used.click("Examples")
        used.click(example.label)
      }
    }
  }

  tab.reload()
  expect saved_study(tab) != ferritin
  tab.click("Earlier tests")
  expect tab.texts(css("[role=menuitem]")) == ["Ferritin"]
  tab.click("Ferritin")
  expect saved_study(tab) == ferritin
}

test "the twenty latest tests are kept, newest first and once each" {
  earlier = List.filled_by(20, i => Study(Settings { name: "Test {i}" }, steady_study().references))
  tab = open_with(earlier[5])
  tab.store(:local, "earlier", json.encode(earlier))
  tab.click("Examples")
  tab.click("Creatinine")
  enter(tab, "Tolerance, %", "33")
  tab.click("Earlier tests")
  expect tab.texts(css("[role=menuitem]"))[..3] == ["Test 5", "Test 0", "Test 1"]
  tab.click("Test 19")
  tab.click("Earlier tests")
  names = tab.texts(css("[role=menuitem]"))
  expect names.size == 20 and names[0] == "Creatinine (made-up example)"
  expect names.count(name => name == "Test 5") == 1 and text_of(tab, "h1") == "Test 19"
  tab.resize(390, 800)
  expect not tab.overflows_horizontally(css("html"))
}

// Just what Save file wrote for `phosphatase_rows`, before a value could have a sex.
fn file_without_sexes() -> Text {
  points = [
    `{"age":7,"lower":90.000,"upper":273.000}`,
    `{"age":182,"lower":134.000,"upper":518.000}`,
    `{"age":2008,"lower":156.000,"upper":369.000}`,
    `{"age":4200,"lower":141.000,"upper":460.000}`,
    `{"age":5113,"lower":62.000,"upper":280.000}`,
    `{"age":5844,"lower":54.000,"upper":128.000}`,
    `{"age":6574,"lower":48.000,"upper":95.000}`,
  ].join(",")
  `{"settings":{"name":"Pasted","unit":"","places":0,"tolerance":10.0,"basis":"width","spacing":"round"},"references":{"list":[?]},"handles":{"list":[?]},"pins":[],"most_bands":8}`.replace(
    "?",
    points,
  )
}

test "a test without sexes has the export that it always had, however it was kept" {
  tab = match each("pasted", "a file", "the browser", "Earlier tests") {
    "pasted" => start_with(phosphatase_rows)
    way => {
      opened = open_tab("/")
      if way == "a file" {
        visits.open_file(opened, file_without_sexes())
      } else if way == "the browser" {
        opened.store(:local, "study", file_without_sexes())
      } else {
        opened.store(:local, "earlier", "[{file_without_sexes()}]")
        opened.click("Earlier tests")
        opened.click("Pasted")
      }

      opened
    }
  }

  expect text_of(tab, ".worst strong") == "31.0%"
  expect not tab.texts(css(".band-table th")).has("Sex")
  expect exported_lines(tab) == [
    "Test,Band,Ages,First day,Last day,Lower,Upper,Unit,Worst miss (of the range’s width),Within 10%,Pinned,Note",
    "Pasted,1,birth to under 9 wk,0,62,97,311,,21.4%,no,no,Nothing describes ages under 1 wk.",
    "Pasted,2,9 wk to under 4 y,63,1460,131,429,,23.3%,no,no,",
    "Pasted,3,4 y to under 13 y,1461,4747,128,405,,17.3%,no,no,",
    "Pasted,4,13 y to under 14 y,4748,5112,75,319,,18.3%,no,no,",
    "Pasted,5,14 y to under 15 y,5113,5477,59,226,,24.8%,no,no,",
    "Pasted,6,15 y to under 16 y,5478,5843,55,151,,31.0%,no,no,",
    "Pasted,7,16 y to under 17 y,5844,6208,52,117,,14.9%,no,no,",
    "Pasted,8,17 y and over,6209,,49,101,,13.6%,no,no,Nothing describes ages past 18 y.",
  ]
}
