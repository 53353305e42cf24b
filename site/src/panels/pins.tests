import json
import test_tabs { BrowserTab, css, wait }
import ../rules/age { Age }
import ../rules/examples { Example }
import ../rules/helpers { steady_study }
import ../visits {
  band_column, enter, first_days, open_with, point_to, press_at, press_on, saved_study,
}

with test_tabs

test "a pinned edge stays while the others move, until it's unpinned" {
  tab = open_with(steady_study(most_bands: 5))
  tab.click(css(".band-table [aria-label='Pin 2 y']"))
  enter(tab, "Bands allowed", "3")
  expect first_days(tab) == ["0", "730", "2191"]
  enter(tab, "Bands allowed", "2")
  tab.reload()
  expect first_days(tab) == ["0", "730"]
  tab.click(css(".band-table [aria-label='Pin 2 y']"))
  expect first_days(tab) == ["0", "1826"]
}

test "a typed pin can be on a day that the page wouldn't choose" {
  tab = open_with(steady_study(most_bands: 2))
  enter(tab, "Pin an edge at", "1000 d")
  expect first_days(tab) == ["0", "1000"] and tab.value("Pin an edge at") == ""
}

test "a pin is never given up to fit the number of bands" {
  tab = open_with(steady_study(most_bands: 2))
  enter(tab, "Pin an edge at", "1 y")
  enter(tab, "Bands allowed", "1")
  expect tab.has_text(css(".toasts"), "There has to be one more band than there are pins.")
  expect tab.value("Bands allowed") == "2"
  enter(tab, "Pin an edge at", "3 y")
  expect first_days(tab) == ["0", "365"] and tab.value("Pin an edge at") == "3 y"
}

test "an age with no unit isn't guessed at" {
  tab = open_with(steady_study(most_bands: 2))
  enter(tab, "Pin an edge at", "3")
  expect tab.has_text(css(".problem"), "“3” isn’t an age.") and first_days(tab) == ["0", "1826"]
}

// The first days of the rows that are marked as pinned.
fn pinned_days(tab: BrowserTab) -> List<Text> {
  band_column(tab, "First day", rows: "tr:has([aria-pressed=true])")
}

// Takes a step that has to change the study, and leave both pins where they are.
fn expect_pins_outlast(tab: BrowserTab, step: fn()) {
  before = saved_study(tab)
  step()
  expect saved_study(tab) != before
  expect saved_study(tab).pins == [1000, 5000] and pinned_days(tab) == ["1000", "5000"]
}

test "pins outlast each control that changes the study, and unpinning one leaves the other" {
  set_time_limit(120s)
  var study = steady_study()
  study.pin(1000)
  study.pin(5000)
  tab = open_with(study)
  tab.resize(1400, 900)
  expect_pins_outlast(tab, () => {
    box = tab.bounding_box(css("#handle-1-upper"))
    tab.point_at(css("#handle-1-upper"), box.width / 2.0, box.height / 2.0)
    tab.pointer_down()
    point_to(tab, 20.0, 5.0)
    expect pinned_days(tab) == ["1000", "5000"]
    tab.pointer_up()
  })

  expect_pins_outlast(tab, () => tab.click("Remove handles"))
  expect_pins_outlast(tab, () => tab.click("Fit curves to values"))
  expect_pins_outlast(tab, () => tab.type("Edges fall on", "Birthdays"))
  expect_pins_outlast(tab, () => tab.type("Decimals reported", "2"))
  expect_pins_outlast(tab, () => tab.type("As a share of", "the limit itself"))
  expect_pins_outlast(tab, () => enter(tab, "Tolerance, %", "50"))
  wait(1s)
  expect_pins_outlast(tab, () => tab.click(css(".bars button", text: "3")))
  expect_pins_outlast(tab, () => {
    tab.click("Edit test")
    tab.type("Name", "Renamed")
    tab.type("Age, lower limit and upper limit", "birth, 5, 6")
    tab.click("Save")
  })

  expect_pins_outlast(tab, () => tab.click("Undo"))
  expect_pins_outlast(tab, () => tab.click("Redo"))
  tab.click(css(".band-table [aria-label='Pin 2 y 8 mo 26 d']"))
  expect saved_study(tab).pins == [5000] and pinned_days(tab) == ["5000"]
}

fn open_hemoglobin(pins: [Age]) -> BrowserTab {
  var study = Example.hemoglobin.study()
  for day in pins { study.pin(day) }
  tab = open_with(study)
  tab.resize(1400, 900)
  tab
}

fn in_table(age_text: Str) -> Text { css(".band-table [aria-label='Pin {age_text}']") }

test "birth can't be pinned, and nor can a pinned age in other words" {
  tab = open_hemoglobin([])
  enter(tab, "Pin an edge at", "birth")
  expect tab.has_text(css(".toasts"), "The first band always starts at birth.")
  for typed in ["13 y", "156 mo"] { enter(tab, "Pin an edge at", typed) }
  expect tab.has_text(css(".toasts"), "That edge is already pinned.")
  expect tab.value("Pin an edge at") == "156 mo" and saved_study(tab).pins == [4748]
}

test "a click that ends an entry in Bands allowed pins or unpins no other age" {
  (pins, row, day): (List<Age>, Str, Age) = each(([4748], "4 mo", 121), ([], "6 wk", 42))
  tab = open_hemoglobin(pins)
  tab.type("Bands allowed", "5")
  press_on(tab, in_table(row))
  tab.pointer_up()
  expect saved_study(tab).most_bands == 5
  expect saved_study(tab).pins.filter(pin => pin != day) == pins
}

test "unpinning an age twice in a row pins no other" {
  tab = open_hemoglobin([1826, 2191])
  match each("in the table", "above the chart", "by Enter") {
    "in the table" => tab.double_click(in_table("5 y"))
    "above the chart" => tab.double_click(css(".edge-label button", text: "5 y"))
    else => {
      tab.press_in(in_table("5 y"), "enter")
      tab.press("enter")
    }
  }

  expect saved_study(tab).pins == [2191]
}

test "a click a second later pins the age that has taken an unpinned one's place" {
  tab = open_hemoglobin([1826, 2191])
  tab.click(in_table("5 y"))
  expect saved_study(tab).pins == [2191]
  wait(1s)
  tab.click(in_table("1 y 6 mo"))
  expect saved_study(tab).pins == [2191, 547]
}

// Ways to press a button that change the table before they're over.
type Way = after_typing | tap_after_typing | double_click | enter_twice | space_across_undo

fn press_by(tab: BrowserTab, way: Way, button: Str) {
  match way {
    :after_typing => {
      tab.type("Bands allowed", "5")
      press_on(tab, button)
      tab.pointer_up()
    }
    :tap_after_typing => {
      tab.type("Bands allowed", "5")
      tab.hover(button)
      tab.finger_down(button, 10.0, 10.0)
      tab.finger_up()
    }
    :double_click => tab.double_click(button)
    :enter_twice => {
      tab.press_in(button, "enter")
      tab.press("enter")
    }
    :space_across_undo => {
      enter(tab, "Bands allowed", "5")
      tab.click("Undo")
      tab.focus(button)
      tab.press("ctrl+y")
      tab.press("space")
    }
  }
}

test "however a Pin button is pressed, no age but its own gains or loses a pin" {
  set_time_limit(300s)
  var study = each(Example.hemoglobin, :by_sex).study()
  study.settings.wants_unknown_rows = true
  for day in [1826, 2191] { study.pin(Age(day)) }
  way = each(Way.all)
  tab = open_with(study)
  tab.resize(1400, 900)
  in_rows = List.filled_by(
    tab.count(css(".band-table tbody tr")),
    i => css(".band-table tbody tr:nth-child({i + 1}) .pin"),
  )
  on_chart = tab.texts(css(".edge-label .pin")).map(text => css(".edge-label .pin", text: text))
  buttons = (in_rows + on_chart).filter(button => tab.is_visible(button))
  expect buttons.size >= 12
  for button in buttons {
    own = age.read(tab.name_of(button).replace("Pin ", ""))
    press_by(tab, way, button)
    expect (own, saved_study(tab).pins.filter(pin => some(pin) != own))
      == (own, study.pins.filter(pin => some(pin) != own))
    tab.store(:local, "study", json.encode(study))
  }
}
