import test_tabs { css, role }
import ../rules/helpers { steady_study }
import ../visits { enter, first_days, open_with }

with test_tabs

test "a pinned edge stays while the others move, until it's unpinned" {
  tab = open_with(steady_study(most_bands: 5))
  tab.click(css(".band-table [aria-label='Pin 2 y']"))
  enter(tab, "Bands allowed", "3")
  expect first_days(tab) == ["0", "730", "2191"]
  enter(tab, "Bands allowed", "2")
  tab.reload()
  expect first_days(tab) == ["0", "730"]
  tab.click(css(".band-table [aria-label='Pin 2 y']"))
  expect first_days(tab) == ["0", "1826"]
}

test "a typed pin can be on a day that the page wouldn't choose" {
  tab = open_with(steady_study(most_bands: 2))
  enter(tab, "Pin an edge at", "1000 d")
  expect first_days(tab) == ["0", "1000"] and tab.value("Pin an edge at") == ""
}

test "a pin is never given up to fit the number of bands" {
  tab = open_with(steady_study(most_bands: 2))
  enter(tab, "Pin an edge at", "1 y")
  enter(tab, "Bands allowed", "1")
  expect tab.has_text(css(".toasts"), "There has to be one more band than there are pins.")
  expect tab.value("Bands allowed") == "2"
  enter(tab, "Pin an edge at", "3 y")
  expect first_days(tab) == ["0", "365"] and tab.value("Pin an edge at") == "3 y"
}

test "an age with no unit isn't guessed at" {
  tab = open_with(steady_study(most_bands: 2))
  enter(tab, "Pin an edge at", "3")
  expect tab.has_text(css(".problem"), "“3” isn’t an age.") and first_days(tab) == ["0", "1826"]
}
