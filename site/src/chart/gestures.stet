// What the pointer is doing to the chart. `begin` notes a press, `move` may turn it into a drag,
// and `end` saves the drag, or else takes the press for a click.
import ../desk
import ../rules/age { Age }
import ../rules/ids { Id }
import ../rules/points { Point, Side }
import ../rules/study { Study }
import ./axes { AgeAxis }
import ./focus
import ./frame
import ./handle_edits
import ./pulls
import ./selection

pub type Piece = handle(Id, Side) | curve(Side) | edge(Age) | background

// All that's known of one press. Nothing is taken hold of until the pointer moves or lifts. By
// then, any entry that the press ended in a field has been saved.
data Press {
  piece: Piece,
  start: PointerEvent,
  stage: Stage,

  // The test, the axis of ages and the selection as they were when she took aim.
  opening: Int,
  axis: AgeAxis?,
  was_selected: Id?,
}

// Only a finger begins at `may_scroll`, where it stays until it sets off sideways.
type Stage = may_scroll | down | dragging(Drag)

// `before` is the study as it was when the drag began.
data Drag { grip: Grip, before: Study }

type Grip = handle(Point, Side) | edge(Age)

// A hand wobbles by this many pixels during a click, and by more during a drag straight up or down.
const click_slack = 3.0
const sideways_slack = 10.0

// A finger has set off once it has gone this far.
const finger_slack = 10.0

var held: Press? = none

// These two are only kept for `begin`, which puts them in the press.
var pressed_piece = Piece.background
var hovered_axis: AgeAxis? = none

pub live is_dragging = @held?.stage is some(:dragging(_))

// A piece of the chart says that it was pressed, just before the plot hears of it.
pub fn aim_at(piece: Piece) { @pressed_piece = piece }

pub fn begin(event: PointerEvent) {
  piece = replace(edit @pressed_piece, :background)
  if event.button != 0 or (@held is some(other) and other.start.id != event.id) { return }
  cancel()
  is_mouse = not (event.touch or event.pen)
  may_scroll = event.touch and not (piece is :handle(id, _) and some(id) == selection.id)
  @held = Press {
    piece,
    start: event,
    stage: if may_scroll { :may_scroll } else { :down },
    opening: desk.opening,

    // A mouse has already ended any entry, which may have changed the axis since it came here.
    axis: if is_mouse { @hovered_axis } else { frame.ages },
    was_selected: selection.id,
  }

  if is_mouse { return }
  if not may_scroll { focus.end_entry() }

  // After a tap, the browser would focus whichever ring had come to be under the finger.
  if piece is not :background { event.prevent_default() }
}

pub action move(event: PointerEvent) {
  overlap if running

  if @held is none { @hovered_axis = frame.ages }
  press = current_press(event) else return
  if press.stage is :may_scroll {
    (dx, dy) = press.offset_to(event)
    if dx.hypot(dy) < finger_slack { return }

    // A finger that sets off up or down is left to scroll the page.
    if dy.abs() >= dx.abs() { return cancel() }
    @held = Press { ..press, stage: :down }
    await save_entry()
  }

  drag_to(event)
}

pub action end(event: PointerEvent) {
  overlap if running

  // A finger that never set off has tapped.
  if current_press(event)?.stage is some(:may_scroll) { await save_entry() }
  press = current_press(event) else return
  @held = none
  match press.stage {
    :dragging(drag) => let_go(drag.grip)
    :may_scroll | :down => click(grip_of(press))
  }

  desk.keep_preview()
}

pub fn leave() { @hovered_axis = none }

// The browser has taken the pointer over, and may do that to scroll after a drag has begun.
pub fn give_way(event: PointerEvent) {
  if current_press(event) is some(press) { selection.select(press.was_selected) }
  cancel()
}

pub fn cancel() {
  @held = none
  desk.drop_preview()
}

// A field hears that its entry has ended only once the running handler has stopped. Without the
// wait, a drag would begin from the study as it was before the entry, and a tap could take the
// field away unsaved.
fn save_entry() {
  focus.end_entry()
  await next_draw()
}

fn drag_to(event: PointerEvent) {
  press = current_press(event) else return
  (dx, dy) = press.offset_to(event)
  drag = match press.stage {
    :dragging(under_way) => under_way
    _ if dx.hypot(dy) < click_slack => return
    else => Drag { grip: grip_of(press) else return, before: desk.settled }
  }

  @held = Press { ..press, stage: :dragging(drag) }
  (across, down) = (100.0 * dx / event.width, 100.0 * dy / event.height)
  match drag.grip {
    :handle(handle, side) => {
      sideways = if dx.abs() < sideways_slack { 0.0 } else { across }
      moved =
        pulls.pulled(drag.before.handles, handle, side, sideways, down, frame.ages, frame.values)
      handle_edits.preview(handle.age, moved)
    }
    :edge(from) => {
      day = pulls.pulled_edge(drag.before, from, across, frame.ages)
      desk.preview(:edge(day))
    }
  }
}

// A click is a drag that goes nowhere, so it selects a ring's pair, or adds a pair to a curve.
fn click(grip: Grip?) {
  if grip is some(:handle(handle, _)) { handle_edits.preview(handle.age, handle) }
  let_go(grip)
}

fn let_go(grip: Grip?) {
  if grip is some(:handle(_, side)) { focus.to_selected_ring(side) } else { selection.clear() }
}

fn Press.offset_to(self, event: PointerEvent) -> (F64, F64) {
  (event.client_x - @start.client_x, event.client_y - @start.client_y)
}

// A drag is given up if something else has changed the study, such as Undo or another tab. So is a
// press on one test, if another is opened.
fn current_press(event: PointerEvent) -> Press? {
  if @held is some(press) and press.opening != desk.opening { cancel() }
  if @held?.stage is some(:dragging(drag)) and drag.before != desk.settled { cancel() }
  if @held?.start.id == some(event.id) { @held } else { none }
}

// What the press can take hold of. It's none if the piece that she aimed at has gone.
fn grip_of(press: Press) -> Grip? {
  match press.piece {
    :handle(id, side) =>
      :handle(try frame.handles.first_where(it => desk.handle_ids.of(it) == id), side)

    // On another axis, the curve would have another age there.
    :curve(side) if press.axis is none or press.axis == some(frame.ages) => {
      day = pulls.stop_at(frame.ages, 100.0 * press.start.x / press.start.width)
      :handle(try handle_edits.handle_for(day), side)
    }
    :edge(day) if frame.scene.track.bands.any(band => band.from == day) => :edge(day)
    :curve(_) | :edge(_) | :background => none
  }
}
