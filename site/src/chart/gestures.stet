// What the pointer and the keys are doing to the chart.
import ../desk
import ../rules/age { Age }
import ../rules/points { Point, Side }
import ../rules/study { Study }
import ./frame
import ./pulls

pub type Grip = handle(Point, Side) | curve(Side) | edge(Age)

// `before` is the study as it was when the pointer went down.
data Drag { grip: Grip, start: PointerEvent, before: Study, has_moved: Bool = false }

// A hand wobbles by this many pixels during a click, and by more during a drag straight up or down.
const click_slack = 3.0
const sideways_slack = 10.0

var touched: Grip? = none
var held: Drag? = none

// The age of the pair of handles that's being worked on.
var chosen: Age? = none

pub live is_dragging = @held is not none
pub live selected = if @chosen is some(day) { desk.study.handles.at(day) } else { none }

pub fn select(day: Age?) { @chosen = day }

// A piece of the chart says that it was pressed, just before the plot hears of it.
pub fn touch(grip: Grip) { @touched = grip }

pub fn begin(event: PointerEvent) {
  pressed = replace(edit @touched, none)
  if event.button != 0 or (@held is some(other) and other.start.id != event.id) { return }
  cancel()
  @chosen = none
  var grip = pressed else return
  if grip is :curve(side) {
    day = pulls.stop_at(frame.ages, 100.0 * event.x / event.width)
    grip =
      :handle(desk.study.handles.at(day) else (desk.plan.curves.handle_on(day) else return), side)
  }

  @held = Drag { grip, start: event, before: desk.settled }
  if grip is :handle(handle, _) { show_handle(handle.age, handle) }
}

pub fn move(event: PointerEvent) {
  drag = current_drag(event) else return
  (dx, dy) = (event.client_x - drag.start.client_x, event.client_y - drag.start.client_y)
  if not drag.has_moved and dx.hypot(dy) < click_slack { return }
  @held = Drag { ..drag, has_moved: true }
  (across, down) = (100.0 * dx / event.width, 100.0 * dy / event.height)
  match drag.grip {
    :handle(handle, side) => {
      sideways = if dx.abs() < sideways_slack { 0.0 } else { across }
      moved =
        pulls.pulled(drag.before.handles, handle, side, sideways, down, frame.ages, frame.values)
      show_handle(handle.age, moved)
    }
    :edge(from) => {
      day = pulls.pulled_edge(drag.before, from, across, frame.ages)
      desk.preview((edit study) => study.pin(day))
    }
    :curve(_) => panic("a press on a curve becomes a drag of its new handle")
  }
}

pub fn end(event: PointerEvent) {
  drag = current_drag(event) else return
  @held = none
  desk.keep_preview()
  if drag.grip is :handle(_, side) and @selected is some(handle) {
    Window.focus(handle_id(desk.study.handles.list.find(handle) else return, side))
  }
}

pub fn cancel() {
  @held = none
  desk.drop_preview()
}

// A drag is given up if something else has changed the study, such as Undo or another tab.
fn current_drag(event: PointerEvent) -> Drag? {
  if @held is some(drag) and drag.before != desk.settled { cancel() }
  if @held?.start.id == some(event.id) { @held } else { none }
}

fn show_handle(from: Age, handle: Point) {
  desk.preview((edit study) => study.move_handle(from, handle))
  @chosen = handle.age
}

pub fn handle_id(position: Int, side: Side) -> HtmlName { "handle-{position}-{side.name}" }

pub fn press_key(event: KeyEvent, handle: Point, side: Side) {
  if event.ctrl or event.meta or event.alt or @is_dragging { return }
  notches = if event.shift { 10 } else { 1 }
  match event.key {
    "ArrowUp" => replace_handle(handle.age, pulls.raised(handle, side, notches, frame.values))
    "ArrowDown" => replace_handle(handle.age, pulls.raised(handle, side, -notches, frame.values))
    "ArrowLeft" => replace_handle(handle.age, pulls.shifted(desk.study.handles, handle, -1))
    "ArrowRight" => replace_handle(handle.age, pulls.shifted(desk.study.handles, handle, 1))
    "Delete" | "Backspace" => remove_handle(handle.age)
    else => return
  }

  event.prevent_default()
}

pub fn replace_handle(from: Age, handle: Point) {
  if desk.change((edit study) => study.move_handle(from, handle)) { @chosen = handle.age }
}

pub fn remove_handle(day: Age) {
  if desk.change((edit study) => study.remove_handle(day)) { @chosen = none }
}
