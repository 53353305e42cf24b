import test_tabs { css, open_tab }

with test_tabs

test "the first visit opens an example that says it's made up" {
  tab = open_tab("/")
  expect tab.texts(css("h1")) == ["Hemoglobin (made-up example) g/L"]
  expect tab.count(css(".band")) == 8
}

test "the page fits a phone" {
  tab = open_tab("/")
  tab.resize(390, 800)
  expect not tab.overflows_horizontally(css("html"))
}
