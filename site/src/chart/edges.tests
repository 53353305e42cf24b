import test_tabs { BoundingBox, BrowserTab, css }
import ../rules/helpers { bilirubin_rows, phosphatase_rows, study_of }
import ../visits { open_with, saved_study, start_with }

with test_tabs

const any_label = ".edge-label button"

fn expect_apart(boxes: [BoundingBox]) {
  for i, box in boxes {
    for other in boxes[..i] { expect not box.overlaps(other) }
  }
}

fn expect_readable_labels(tab: BrowserTab) {
  expect_apart(tab.bounding_boxes(css(any_label)))
  expect not tab.overflows_horizontally(css(any_label))
  expect not tab.overflows_horizontally(css("html"))
}

test "a newborn's rings and edge labels have room, on a chart of a lifetime" {
  set_time_limit(120s)
  tab = start_with(bilirubin_rows)
  tab.resize(1400, 900)
  expect_apart(List.filled_by(4, i => tab.bounding_box(css("#handle-{i}-lower"))))
  ages: List<Text> = ["2 d", "11 d", "16 d", "22 d", "27 d", "4 mo", "13 y"]
  for text in ages {
    expect tab.texts(css(any_label)) == ages
    expect_readable_labels(tab)
    tab.click(css(any_label, text: text))
  }

  expect saved_study(tab).pins == [2, 11, 16, 22, 27, 121, 4748]
  tab.resize(390, 800)
  expect_readable_labels(tab)
  expect_apart(tab.bounding_boxes(css(".age-labels span")))
}

test "no edge label covers another or is cut short, at any width or in print" {
  set_time_limit(120s)
  var study = study_of(phosphatase_rows)
  study.settings.spacing = each(:months, :days)
  study.allow_bands(20)
  for pin in [1, 5842, 6573] { study.pin(Age(pin)) }
  tab = open_with(study)
  for _ in 0..2 {
    for width in List.filled_by(22, i => 1600 - 60 * i) {
      tab.resize(width, 900)
      expect_readable_labels(tab)
      expect tab.texts(css("{any_label}[aria-pressed=true]")).size == 3
    }

    tab.set_printing(true)
    tab.resize(700, 900)
    expect_readable_labels(tab)
    tab.set_printing(false)
    tab.click("Stretch infancy")
  }
}
