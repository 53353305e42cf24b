import test_tabs { BrowserTab, css }
import ../rules/examples { Example }
import ../rules/points { Side }
import ../visits { corners, middle_of, open_on_touch_screen, saved_study }

with test_tabs

const plot = ".stage > .chart .plot"

fn open_on_a_phone() -> BrowserTab {
  tab = open_on_touch_screen(Example.hemoglobin.study())
  tab.resize(390, 800)
  tab
}

// Slides a finger from a point of the plot, and returns how far the page scrolled.
fn swipe(tab: BrowserTab, from: (F64, F64), across: F64, down: F64) -> F64 {
  tab.finger_down(css(plot), from.0, from.1)
  top = tab.bounding_box(css(plot)).y
  tab.finger_move(css(plot), from.0 + across, from.1 + down)
  tab.finger_up()
  top - tab.bounding_box(css(plot)).y
}

// A point on the last band's edge, clear of the curves.
fn on_last_edge(tab: BrowserTab) -> (F64, F64) {
  (middle_of(tab, css(":nth-last-child(1 of .edge)")).0, 300.0)
}

fn expect_untouched(tab: BrowserTab) {
  expect saved_study(tab) == Example.hemoglobin.study() and tab.is_disabled("Undo")
}

test "a swipe up from an edge, a curve or a ring scrolls the page, and changes nothing" {
  tab = open_on_a_phone()
  ring = middle_of(tab, "Upper handle at 2 y: 137")
  (left, right) =
    (middle_of(tab, "Upper handle at 6 y: 144"), middle_of(tab, "Upper handle at 11 y: 152"))
  on_curve = ((left.0 + right.0) / 2.0, (left.1 + right.1) / 2.0)
  for from in [on_last_edge(tab), on_curve, ring, ring] {
    expect swipe(tab, from, 0.0, -100.0) > 50.0
    expect_untouched(tab)
    expect tab.count(css(".handle.selected")) == 0
    tab.scroll_by(css(plot), 0.0, -1000.0)
  }
}

test "a finger drags a ring up once it has been tapped, and an edge sideways" {
  tab = open_on_a_phone()
  tab.tap("Upper handle at 2 y: 137")
  expect swipe(tab, middle_of(tab, "Upper handle at 2 y: 137"), 0.0, -100.0) == 0.0
  before = Example.hemoglobin.study().handles.list
  [raised] = saved_study(tab).handles.list.filter(it => not before.has(it))
    else panic("one handle has changed")
  expect (raised.age, raised.lower) == (730, 107) and raised.upper > 137
  expect saved_study(tab).handles.list.size == 9

  from = on_last_edge(tab)
  expect swipe(tab, from, -30.0, 0.0) == 0.0
  expect saved_study(tab).pins.size == 1
  expect middle_of(tab, css(".edge.pinned")).0.is_near(from.0 - 30.0, 5.0)
}

// A swipe from anywhere but the selected rings, up or down, and straight or slanting.
test "a finger that sets off up or down scrolls, and changes and selects nothing" {
  set_time_limit(300s)
  tab = open_on_a_phone()
  if each(false, true) { tab.tap("Upper handle at 2 y: 137") }
  selected = tab.count(css(".handle.selected"))
  box = tab.bounding_box(css(plot))
  starts = tab.bounding_boxes(css(".handle:not(.selected), .edge"))
      .map(it => (it.x + it.width / 2.0 - box.x, it.y + it.height / 2.0 - box.y))
    + Side.all.flat_map(
      side => corners(tab, ".curve.{side.name}")
        .chunks(60)
        .map(part => (part[0].0 * box.width / 100.0, part[0].1 * box.height / 100.0))
    )
  held = Side.all.map(side => middle_of(tab, css("#handle-4-{side.name}")))
  for i, from in starts {
    if selected > 0 and held.any(ring => (ring.0 - from.0).hypot(ring.1 - from.1) < 20.0) {
      continue
    }

    across = if i % 2 == 0 { 0.0 } else if from.0 < box.width / 2.0 { 60.0 } else { -60.0 }
    for down in [-100.0, 100.0] {
      expect swipe(tab, from, across, down) * down < 0.0
      expect_untouched(tab)
      expect tab.count(css(".handle.selected")) == selected
      expect tab.count(css("#handle-4-upper.selected")) == selected / 2
    }

    tab.scroll_by(css(plot), 0.0, -1000.0)
  }
}

// The page and the browser each judge a finger's direction, at different distances.
test "a swipe that begins with a wobble changes and selects nothing" {
  tab = open_on_a_phone()
  (x, y) = middle_of(tab, "Upper handle at 2 y: 137")
  wobble = each(4.0, 11.0)
  tab.finger_down(css(plot), x, y)
  tab.finger_move(css(plot), x + wobble, y)
  tab.finger_move(css(plot), x + wobble, y - 120.0)
  tab.finger_up()
  expect_untouched(tab)
  expect tab.count(css(".handle.selected")) == 0
}

test "a swipe leaves a half-typed entry in its field" {
  tab = open_on_a_phone()
  tab.tap("Upper handle at 2 y: 137")
  tab.type("Upper handle", "150")
  expect swipe(tab, on_last_edge(tab), 0.0, -100.0) > 50.0
  expect_untouched(tab)
  expect tab.is_focused("Upper handle") and tab.value("Upper handle") == "150"
}

test "a tap or a sideways drag that ends an entry in Handles at takes the ring that was touched" {
  tab = open_on_a_phone()
  tab.tap("Lower handle at 2 y: 107")
  (typed, across) = (each("8 y", "33 y"), each(0.0, -30.0))
  tab.type("Handles at", typed)
  (x, y) = middle_of(tab, "Lower handle at 6 y: 113")

  // On an axis of 33 years, the ring at 11 y comes to be here.
  tab.finger_down(css(plot), x, y - 8.0)
  if across != 0.0 { tab.finger_move(css(plot), x + across, y - 8.0) }
  tab.finger_up()
  expect tab.value("Lower handle") == "113"
    and (tab.value("Handles at") == "6 y") == (across == 0.0)
  expect tab.is_visible("Lower handle at {typed}: 107") and tab.count(css(".handle")) == 18
}

test "a tap on a curve adds handles, unless it ends an entry that changes the axis" {
  tab = open_on_a_phone()
  tab.tap("Lower handle at 18 y: 135")
  typed = each("18 y", "33 y")
  tab.type("Handles at", typed)
  (left, right) =
    (middle_of(tab, "Upper handle at 6 y: 144"), middle_of(tab, "Upper handle at 11 y: 152"))
  tab.finger_down(css(plot), (left.0 + right.0) / 2.0, (left.1 + right.1) / 2.0)
  tab.finger_up()
  expect tab.is_visible("Lower handle at {typed}: 135")
  expect saved_study(tab).handles.list.size == if typed == "18 y" { 10 } else { 9 }
}

test "the hint under the chart says how to drag with a finger" {
  expect open_on_a_phone().has_text(css(".handle-editor .hint"), "tap a ring and then drag it.")
}
