import test_tabs { css, open_tab }

with test_tabs

test "the first visit opens an example that says it's made up" {
  tab = open_tab("/")
  expect tab.texts(css("h1")) == ["Hemoglobin (made-up example) g/L"]
  expect tab.count(css(".band")) == 8
}

test "the page fits a phone" {
  tab = open_tab("/")
  tab.resize(390, 800)
  expect not tab.overflows_horizontally(css("html"))
}

test "a printout has the verdict, the table and room to sign, and none of the controls" {
  tab = open_tab("/")
  expect tab.is_visible("Download CSV") and not tab.is_visible("Reviewed by")
  tab.set_printing(true)
  expect tab.is_visible("Reviewed by") and tab.is_visible("Within the 20% tolerance")
  expect tab.is_visible("13 y and over") and not tab.is_visible("Download CSV")
  expect tab.texts(css(".sign-off p"))
    == ["Made with up to 8 bands, 0 pins and 0 decimals. Other edges fall on: round ages."]
}
