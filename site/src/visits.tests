// Helpers for the page tests.
import json
import test_tabs { BrowserTab, css, open_tab }
import ./rules/study { Study }

// Opens the page as someone who left this study on it.
pub fn open_with(study: Study) -> BrowserTab {
  tab = open_tab("/")
  tab.store(:local, "study", json.encode(study))
  tab.reload()
  tab
}

// The corners of a polygon or a polyline.
pub fn corners(tab: BrowserTab, selector: Str) -> List<(F64, F64)> {
  points = tab.attribute(css(selector), "points") else panic("the shape has points")
  points.split(' ').list().map(pair => {
    (x, some(y)) = pair.cut(',') else panic("a corner has two numbers")
    (x.to_float() else F64.nan(), y.to_float() else F64.nan())
  })
}

// Types in a field, and leaves it by pressing Enter.
pub fn enter(tab: BrowserTab, field: Str, text: Str) {
  tab.type(field, text)
  tab.press_in(field, "enter")
}

// The text of the one element that matches.
pub fn text_of(tab: BrowserTab, selector: Str) -> Text {
  [text] = tab.texts(css(selector)) else panic("just one element matches")
  text
}
