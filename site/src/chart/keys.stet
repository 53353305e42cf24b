// What the keys do to the ring that has the focus.
import ../desk
import ../rules/points { Point, Side }
import ./focus
import ./frame
import ./gestures
import ./handle_edits
import ./pulls
import ./selection

pub fn press(event: KeyEvent, handle: Point, side: Side) {
  if event.ctrl or event.meta or event.alt or gestures.is_dragging { return }
  notches = if event.shift { 10 } else { 1 }
  match event.key {
    "ArrowUp" => handle_edits.put(handle.age, pulls.raised(handle, side, notches, frame.values))
    "ArrowDown" => handle_edits.put(handle.age, pulls.raised(handle, side, -notches, frame.values))
    "ArrowLeft" => handle_edits.put(handle.age, pulls.shifted(desk.study.handles, handle, -1))
    "ArrowRight" => handle_edits.put(handle.age, pulls.shifted(desk.study.handles, handle, 1))
    "Delete" | "Backspace" => handle_edits.remove(handle)

    // Tab would select each older handle on its way to the fields.
    "Enter" => {
      selection.select(desk.handle_ids.of(handle))
      focus.to_field(side)
    }
    else => return
  }

  event.prevent_default()
}
