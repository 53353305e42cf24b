// What the pointer is doing to the chart.
import ../desk
import ../rules/age { Age }
import ../rules/ids { Id }
import ../rules/points { Point, Side }
import ../rules/study { Study }
import ./axes { AgeAxis }
import ./focus
import ./frame
import ./handle_edits
import ./pulls
import ./selection

pub type Piece = handle(Id, Side) | curve(Side) | edge(Age) | background

// Nothing is taken hold of until the pointer moves or lifts. By then, any entry that the press
// ended in a field has been saved.
data Press {
  piece: Piece,
  start: PointerEvent,
  opening: Int,
  was_selected: Id?,

  // Whether it's a finger that has yet to show that it isn't scrolling.
  may_scroll: Bool,
  drag: Drag? = none,
}

// `before` is the study as it was when the drag began.
data Drag { grip: Grip, before: Study }

type Grip = handle(Point, Side) | edge(Age)

// A hand wobbles by this many pixels during a click, and by more during a drag straight up or down.
const click_slack = 3.0
const sideways_slack = 10.0

// A finger has set off once it has gone this far.
const finger_slack = 10.0

var touched = Piece.background
var held: Press? = none

// The axis that the pointer was brought to its place by. Its press may end an entry that changes
// the axis, and a curve then has another age there.
var aimed_by: AgeAxis? = none

pub live is_dragging = @held?.drag is not none

// A piece of the chart says that it was pressed, just before the plot hears of it.
pub fn touch(piece: Piece) { @touched = piece }

pub fn begin(event: PointerEvent) {
  piece = replace(edit @touched, :background)
  if event.button != 0 or (@held is some(other) and other.start.id != event.id) { return }
  cancel()
  may_scroll = event.touch and not (piece is :handle(id, _) and some(id) == selection.id)
  @held = Press {
    piece,
    start: event,
    opening: desk.opening,
    was_selected: selection.id,
    may_scroll,
  }

  if event.touch or event.pen {
    @aimed_by = frame.ages
    if not may_scroll { focus.end_entry() }

    // After a tap, the browser would focus whichever ring had come to be under the finger.
    if piece is not :background { event.prevent_default() }
  }
}

// A finger that sets off up or down is left to scroll the page.
pub action move(event: PointerEvent) {
  overlap if running

  if @held is none { @aimed_by = frame.ages }
  if current_press(event) is some(press) and press.may_scroll {
    (dx, dy) = press.offset_to(event)
    if dx.hypot(dy) < finger_slack { return }
    if dy.abs() >= dx.abs() { return cancel() }
    @held = Press { ..press, may_scroll: false }
    focus.end_entry()
    await next_draw()
  }

  drag_to(event)
}

fn Press.offset_to(self, event: PointerEvent) -> (F64, F64) {
  (event.client_x - @start.client_x, event.client_y - @start.client_y)
}

fn drag_to(event: PointerEvent) {
  press = current_press(event) else return
  (dx, dy) = press.offset_to(event)
  if press.drag is none and dx.hypot(dy) < click_slack { return }
  drag = press.drag else Drag { grip: grip_of(press) else return, before: desk.settled }
  @held = Press { ..press, drag }
  (across, down) = (100.0 * dx / event.width, 100.0 * dy / event.height)
  match drag.grip {
    :handle(handle, side) => {
      sideways = if dx.abs() < sideways_slack { 0.0 } else { across }
      moved =
        pulls.pulled(drag.before.handles, handle, side, sideways, down, frame.ages, frame.values)
      handle_edits.preview(handle.age, moved)
    }
    :edge(from) => {
      day = pulls.pulled_edge(drag.before, from, across, frame.ages)
      desk.preview(:edge(day))
    }
  }
}

pub action end(event: PointerEvent) {
  overlap if running

  if current_press(event) is some(tap) and tap.may_scroll {
    focus.end_entry()
    await next_draw()
  }

  press = current_press(event) else return
  @held = none
  if (press.drag?.grip else grip_of(press)) is some(:handle(handle, side)) {
    if press.drag is none { handle_edits.preview(handle.age, handle) }
    focus.to_selected_ring(side)
  } else {
    selection.clear()
  }

  desk.keep_preview()
}

pub fn leave() { @aimed_by = none }

// The browser has taken the pointer over, and may do that to scroll after a drag has begun.
pub fn give_way(event: PointerEvent) {
  if current_press(event) is some(press) { selection.select(press.was_selected) }
  cancel()
}

pub fn cancel() {
  @held = none
  desk.drop_preview()
}

// A drag is given up if something else has changed the study, such as Undo or another tab. So is a
// press on one test, if another is opened.
fn current_press(event: PointerEvent) -> Press? {
  if @held is some(press) and press.opening != desk.opening { cancel() }
  if @held?.drag is some(drag) and drag.before != desk.settled { cancel() }
  if @held?.start.id == some(event.id) { @held } else { none }
}

fn grip_of(press: Press) -> Grip? {
  match press.piece {
    :handle(id, side) =>
      :handle(try frame.handles.first_where(it => desk.handle_ids.of(it) == id), side)
    :curve(side) if @aimed_by is none or @aimed_by == some(frame.ages) => {
      day = pulls.stop_at(frame.ages, 100.0 * press.start.x / press.start.width)
      :handle(try handle_edits.handle_for(day), side)
    }
    :edge(day) if frame.scene.track.bands.any(band => band.from == day) => :edge(day)
    :curve(_) | :edge(_) | :background => none
  }
}
