import json
import test_tabs { BrowserTab, css }
import ../rules/helpers { study_of }
import ../visits {
  enter, middle_of, open_file, open_with, point_to, press_at, press_on, saved_handles, saved_study,
  start_another,
}

with test_tabs

// Only lower rings are moved here, so a pair can be told by its upper limit.
const rows = "birth, 10, 60\n2 y, 20, 70\n6 y, 30, 80\n10 y, 40, 90"
const same_ages = "birth, 10, 61\n2 y, 20, 71\n6 y, 30, 81\n10 y, 40, 91"

// What can change the chart between taking aim at a ring and moving it.
type Upset =
  | typed_older
  | typed_younger
  | typed_past_the_end
  | undone_move
  | undone_addition
  | undone_removal
  | undone_opening
  | another_tab

fn prepare(tab: BrowserTab, upset: Upset) {
  tab.store(
    :local,
    "study",
    json.encode(study_of(if upset is :undone_opening { same_ages } else { rows })),
  )
  tab.reload()
  tab.focus(css(if upset is :typed_younger { "#handle-2-lower" } else { "#handle-1-lower" }))
  match upset {
    :typed_older => tab.type("Handles at", "8 y")
    :typed_younger => tab.type("Handles at", "1 y")
    :typed_past_the_end => tab.type("Handles at", "30 y")
    :undone_move => enter(tab, "Handles at", "8 y")
    :undone_addition => enter(tab, "Add handles at", "1 y")
    :undone_removal => tab.click("Remove handles")
    :undone_opening => open_file(tab, json.encode(study_of(rows)))
    :another_tab => {}
  }
}

// An entry needs no more, since taking aim ends it.
fn spring(tab: BrowserTab, upset: Upset) {
  match upset {
    :typed_older | :typed_younger | :typed_past_the_end => {}
    :another_tab => tab.store(:local, "study", json.encode(study_of(same_ages)))
    else => tab.press("ctrl+z")
  }
}

test "whatever changes under a ring that's held or focused, that ring moves and no other" {
  set_time_limit(300s)
  (upset, is_dragged) = (each(Upset.all), each(true, false))
  tab = open_with(study_of(rows))
  tab.resize(1400, 900)
  for position in 0..3 {
    prepare(tab, upset)
    (ring, aimed) = (css("#handle-{position}-lower"), saved_handles(tab)[position])
    (x, y) = middle_of(tab, ring)
    if is_dragged { press_on(tab, ring) } else { tab.focus(ring) }
    spring(tab, upset)
    before = saved_handles(tab)
    if is_dragged {
      tab.point_at(css(".plot"), x, y + 20.0)
      tab.pointer_up()
    } else {
      tab.press("down")
    }

    expect saved_handles(tab).map(it => (it.age, it.upper)) == before.map(it => (it.age, it.upper))
    expect (position, before.filter(it => not saved_handles(tab).has(it)))
      == (position, before.filter(it => it.upper == aimed.upper))
  }
}

test "pressing Delete twice removes one pair of handles" {
  tab = open_with(study_of(rows))
  before = saved_handles(tab)
  position = each(0..4)
  tab.press_in(css("#handle-{position}-lower"), "delete")
  tab.press("delete")
  expect saved_handles(tab) == before.filter(it => it != before[position])
}

// The curve is at 35 at 8 y, which is 77.6% of the way across. The chart's values go up to 100.
test "a press on a curve adds no handles at another age, when it ends an entry that changes the axis" {
  tab = open_with(study_of(rows))
  tab.resize(1400, 900)
  tab.click("Stretch infancy")
  tab.focus(css("#handle-3-lower"))
  tab.type("Handles at", "30 y")
  press_at(tab, 77.6, 65.0)
  tab.pointer_up()
  expect saved_handles(tab).map(it => it.age) == [0, 730, 2191, 10_957]
}

test "a ring keeps the focus through an Undo that moves it, and through a drag that's given up" {
  tab = open_with(study_of(rows))
  tab.press_in("Lower handle at 2 y: 20", "right")
  tab.press("ctrl+z")
  expect tab.is_focused("Lower handle at 2 y: 20") and tab.value("Handles at") == "2 y"
  press_on(tab, "Lower handle at 2 y: 20")
  point_to(tab, 70.0, 50.0)
  tab.press("escape")
  tab.pointer_up()
  expect tab.is_focused("Lower handle at 2 y: 20") and tab.value("Handles at") == "2 y"
}

test "a press on a curve or an edge doesn't land on another test that's opened under it" {
  tab = open_with(study_of(same_ages))
  tab.resize(1400, 900)
  tab.click("Stretch infancy")
  start_another(tab, rows)
  (x, y) = each((77.6, 65.0), (48.5, 3.0))
  press_at(tab, x, y)
  tab.press("ctrl+z")
  point_to(tab, x - 20.0, y)
  tab.pointer_up()
  expect saved_study(tab) == study_of(same_ages)
}
