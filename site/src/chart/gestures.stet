// What the pointer and the keys are doing to the chart.
import browser { document }
import ../desk
import ../rules/age { Age }
import ../rules/ids { Id }
import ../rules/points { Point, Side }
import ../rules/sexes { Sex }
import ../rules/study { Study }
import ./axes { AgeAxis }
import ./frame
import ./pulls

pub type Piece = handle(Id, Side) | curve(Side) | edge(Age) | background

// Nothing is taken hold of until the pointer moves or lifts. By then, any entry that the press
// ended in a field has been saved.
data Press {
  piece: Piece,
  start: PointerEvent,
  opening: Int,
  was_chosen: Id?,

  // Whether it's a finger that has yet to show that it isn't scrolling.
  may_scroll: Bool,
  drag: Drag? = none,
}

// `before` is the study as it was when the drag began.
data Drag { grip: Grip, before: Study }

type Grip = handle(Point, Side) | edge(Age)

// A hand wobbles by this many pixels during a click, and by more during a drag straight up or down.
const click_slack = 3.0
const sideways_slack = 10.0

// A finger has set off once it has gone this far.
const finger_slack = 10.0

var touched = Piece.background
var held: Press? = none

// The axis that the pointer was brought to its place by. Its press may end an entry that changes
// the axis, and a curve then has another age there.
var aimed_by: AgeAxis? = none

// The pair of handles that's being worked on.
var chosen: Id? = none

pub live is_dragging = @held?.drag is not none

pub live selected = frame.handles.first_where(handle => some(desk.handle_ids.of(handle)) == @chosen)

pub fn select(id: Id) { @chosen = id }

// Whatever was held or selected belongs to the sex that's leaving the chart.
pub fn show_sex(sex: Sex) {
  cancel()
  @chosen = none
  frame.show(sex)
}

// A piece of the chart says that it was pressed, just before the plot hears of it.
pub fn touch(piece: Piece) { @touched = piece }

pub fn begin(event: PointerEvent) {
  piece = replace(edit @touched, :background)
  if event.button != 0 or (@held is some(other) and other.start.id != event.id) { return }
  cancel()
  may_scroll = event.touch and not (piece is :handle(id, _) and some(id) == @chosen)
  @held = Press { piece, start: event, opening: desk.opening, was_chosen: @chosen, may_scroll }
  if event.touch or event.pen {
    @aimed_by = frame.ages
    if not may_scroll { end_entry() }

    // After a tap, the browser would focus whichever ring had come to be under the finger.
    if piece is not :background { event.prevent_default() }
  }
}

// A finger doesn't end an entry in a field as a mouse does, and the field may be about to go.
// `Window.focus` would wait for the page to be drawn, by when a drag would have begun.
fn end_entry() { document.element("span#focus-rest").focus() }

// A finger that sets off up or down is left to scroll the page.
pub action move(event: PointerEvent) {
  overlap if running

  if @held is none { @aimed_by = frame.ages }
  if current_press(event) is some(press) and press.may_scroll {
    (dx, dy) = press.offset_to(event)
    if dx.hypot(dy) < finger_slack { return }
    if dy.abs() >= dx.abs() { return cancel() }
    @held = Press { ..press, may_scroll: false }
    end_entry()
    await next_draw()
  }

  drag_to(event)
}

fn Press.offset_to(self, event: PointerEvent) -> (F64, F64) {
  (event.client_x - @start.client_x, event.client_y - @start.client_y)
}

fn drag_to(event: PointerEvent) {
  press = current_press(event) else return
  (dx, dy) = press.offset_to(event)
  if press.drag is none and dx.hypot(dy) < click_slack { return }
  drag = press.drag else Drag { grip: grip_of(press) else return, before: desk.settled }
  @held = Press { ..press, drag }
  (across, down) = (100.0 * dx / event.width, 100.0 * dy / event.height)
  match drag.grip {
    :handle(handle, side) => {
      sideways = if dx.abs() < sideways_slack { 0.0 } else { across }
      moved =
        pulls.pulled(drag.before.handles, handle, side, sideways, down, frame.ages, frame.values)
      show_handle(handle.age, moved)
    }
    :edge(from) => {
      day = pulls.pulled_edge(drag.before, from, across, frame.ages)
      desk.preview(:edge(day))
    }
  }
}

pub action end(event: PointerEvent) {
  overlap if running

  if current_press(event) is some(tap) and tap.may_scroll {
    end_entry()
    await next_draw()
  }

  press = current_press(event) else return
  @held = none
  if (press.drag?.grip else grip_of(press)) is some(:handle(handle, side)) {
    if press.drag is none { show_handle(handle.age, handle) }
    focus_chosen(side)
  } else {
    @chosen = none
  }

  desk.keep_preview()
}

pub fn leave() { @aimed_by = none }

// The browser has taken the pointer over, and may do that to scroll after a drag has begun.
pub fn give_way(event: PointerEvent) {
  if current_press(event) is some(press) { @chosen = press.was_chosen }
  cancel()
}

pub fn cancel() {
  @held = none
  desk.drop_preview()
}

// A drag is given up if something else has changed the study, such as Undo or another tab. So is a
// press on one test, if another is opened.
fn current_press(event: PointerEvent) -> Press? {
  if @held is some(press) and press.opening != desk.opening { cancel() }
  if @held?.drag is some(drag) and drag.before != desk.settled { cancel() }
  if @held?.start.id == some(event.id) { @held } else { none }
}

fn grip_of(press: Press) -> Grip? {
  match press.piece {
    :handle(id, side) =>
      :handle(try frame.handles.first_where(it => desk.handle_ids.of(it) == id), side)
    :curve(side) if @aimed_by is none or @aimed_by == some(frame.ages) => {
      day = pulls.stop_at(frame.ages, 100.0 * press.start.x / press.start.width)
      :handle(try handle_for(day), side)
    }
    :edge(day) if frame.scene.track.bands.any(band => band.from == day) => :edge(day)
    :curve(_) | :edge(_) | :background => none
  }
}

// A new pair of handles on the curves, unless that age already has one.
pub fn handle_for(day: Age) -> Point? {
  if desk.study.handles.at(day, sex: frame.sex.alone) is some(handle) { return handle }
  on_curves = try frame.scene.track.curves.handle_on(day)
  on_curves.with_sex(desk.study.sex_of_new_handle(day, frame.sex))
}

pub fn focus_chosen(side: Side) {
  position = frame.handles.find_where(it => some(it) == @selected) else return
  Window.focus(handle_id(position, side))
}

fn show_handle(from: Age, handle: Point) {
  desk.preview(:handle(from, handle))
  @chosen = desk.handle_ids.find(handle)
}

pub fn handle_id(position: Int, side: Side) -> HtmlName { "handle-{position}-{side.name}" }

pub fn field_id(side: Side) -> HtmlName { "handle-field-{side.name}" }

pub fn press_key(event: KeyEvent, handle: Point, side: Side) {
  if event.ctrl or event.meta or event.alt or @is_dragging { return }
  notches = if event.shift { 10 } else { 1 }
  match event.key {
    "ArrowUp" => replace_handle(handle.age, pulls.raised(handle, side, notches, frame.values))
    "ArrowDown" => replace_handle(handle.age, pulls.raised(handle, side, -notches, frame.values))
    "ArrowLeft" => replace_handle(handle.age, pulls.shifted(desk.study.handles, handle, -1))
    "ArrowRight" => replace_handle(handle.age, pulls.shifted(desk.study.handles, handle, 1))
    "Delete" | "Backspace" => remove_handle(handle)

    // Tab would select each older handle on its way to the fields.
    "Enter" => {
      select(desk.handle_ids.of(handle))
      Window.focus(field_id(side))
    }
    else => return
  }

  event.prevent_default()
}

pub fn replace_handle(from: Age, handle: Point) -> ignorable Bool {
  is_done = desk.change(
    (edit study) => study.move_handle(from, handle),
    moves: desk.moves_of(:handle(from, handle)),
  )
  if is_done { select(desk.handle_ids.of(handle)) }
  is_done
}

pub fn remove_handle(handle: Point) {
  if desk.change((edit study) => study.remove_handle(handle.age, handle.sex)) { @chosen = none }
}
