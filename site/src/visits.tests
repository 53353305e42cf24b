// Helpers for the page tests.
import json
import test_tabs { BrowserTab, css, open_blank_tab, open_tab }
import ./rules/points { Point }
import ./rules/study { Study }

// Opens the page as someone who left this study on it.
pub fn open_with(study: Study) -> BrowserTab {
  tab = open_tab("/")
  tab.store(:local, "study", json.encode(study))
  tab.reload()
  tab
}

// The same, on a device with a touch screen.
pub fn open_on_touch_screen(study: Study) -> BrowserTab {
  tab = open_blank_tab()
  tab.add_touch_screen()
  tab.store(:local, "study", json.encode(study))
  tab.visit("/")
  tab
}

// Opens the page, and pastes these rows into a new test.
pub fn start_with(rows: Str) -> BrowserTab {
  tab = open_tab("/")
  start_another(tab, rows)
  tab
}

pub fn start_another(tab: BrowserTab, rows: Str) {
  tab.click("New test")
  tab.type("Name", "Pasted")
  tab.type("Age, lower limit and upper limit", rows)
  tab.click("Draw the curves")
  expect tab.texts(css("dialog .problem")) == []
}

// Gives Open file a file that has this text.
pub fn open_file(tab: BrowserTab, text: Str) {
  tab.add_file("saved.json", "application/json", text.bytes)
  tab.type(css(".top-bar input[type=file]"), "saved.json")
}

// Clicks a button, and returns the text of the one file that it downloads.
pub fn download(tab: BrowserTab, button: Str) -> Text {
  earlier = tab.downloads().size
  tab.click(button)
  [file] = tab.downloads()[earlier..] else panic("a click downloads one file")
  file.text()
}

pub fn exported_lines(tab: BrowserTab) -> List<Text> {
  download(tab, "Download CSV").lines().map(line => copy line)
}

// The corners of a polygon or a polyline.
pub fn corners(tab: BrowserTab, selector: Str) -> List<(F64, F64)> {
  read_corners(tab.attribute(css(selector), "points") else panic("the shape has points"))
}

pub fn read_corners(points: Str) -> List<(F64, F64)> {
  points.split(' ').list().map(pair => {
    (x, some(y)) = pair.cut(',') else panic("a corner has two numbers")
    (x.to_float() else F64.nan(), y.to_float() else F64.nan())
  })
}

// Types in a field, and leaves it by pressing Enter.
pub fn enter(tab: BrowserTab, field: Str, text: Str) {
  tab.type(field, text)
  tab.press_in(field, "enter")
}

pub fn add_value(tab: BrowserTab, age_text: Str, lower: Str, upper: Str, sex: Str = "Both") {
  tab.type("Age", age_text)
  tab.type(css(".reference-table form select"), sex)
  tab.type("Lower limit", lower)
  tab.type("Upper limit", upper)
  tab.click("Add value")
}

// The text of the one element that matches.
pub fn text_of(tab: BrowserTab, selector: Str) -> Text {
  [text] = tab.texts(css(selector)) else panic("just one element matches")
  text
}

// A table's rows, each with a bar between its cells.
pub fn cells(tab: BrowserTab, table: Str) -> List<Text> {
  columns = tab.count(css("{table} thead th"))
  tab.texts(css("{table} tbody td")).chunks(columns).map(row => row.join(" | "))
}

// The cells under one heading of the table for review, in the rows that match.
pub fn band_column(tab: BrowserTab, heading: Str, rows: Str = "tr") -> List<Text> {
  position = tab.texts(css(".band-table th")).find(heading) else panic("the table has the heading")
  tab.texts(css(".band-table {rows} td:nth-child({position + 1})"))
}

pub fn first_days(tab: BrowserTab) -> List<Text> { band_column(tab, "First day") }

pub fn row_sexes(tab: BrowserTab) -> List<Text> { band_column(tab, "Sex") }

// Moves the pointer to percentages of the chart's width and height.
pub fn point_to(tab: BrowserTab, x: F64, y: F64) {
  plot = css(".stage > .chart .plot")
  box = tab.bounding_box(plot)
  tab.point_at(plot, box.width * x / 100.0, box.height * y / 100.0)
}

pub fn press_at(tab: BrowserTab, x: F64, y: F64) {
  point_to(tab, x, y)
  tab.pointer_down()
}

// Presses the mouse on something, which may not be there by the time that it's let go.
pub fn press_on(tab: BrowserTab, target: Str) {
  tab.hover(target)
  tab.pointer_down()
}

// Drags the mouse from the middle of something on the chart, by so many pixels.
pub fn drag_by(tab: BrowserTab, target: Str, across: F64, down: F64) {
  plot = css(".stage > .chart .plot")
  tab.hover(target)
  (x, y) = middle_of(tab, target)
  tab.pointer_down()
  tab.point_at(plot, x + across, y + down)
  tab.pointer_up()
}

// In pixels from the plot's top left corner.
pub fn middle_of(tab: BrowserTab, target: Str) -> (F64, F64) {
  (box, plot) = (tab.bounding_box(target), tab.bounding_box(css(".stage > .chart .plot")))
  (box.x + box.width / 2.0 - plot.x, box.y + box.height / 2.0 - plot.y)
}

// The study as it was last saved.
pub fn saved_study(tab: BrowserTab) -> Study {
  json.try_decode<Study>(tab.stored(:local, "study") else "") else panic("a study is saved")
}

pub fn saved_handles(tab: BrowserTab) -> List<Point> { saved_study(tab).handles.list }
