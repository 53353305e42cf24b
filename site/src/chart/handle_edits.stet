// Adding, changing and removing a pair of handles, for the pointer, the keys and the fields alike.
import ../desk
import ../rules/age { Age }
import ../rules/points { Point }
import ./frame
import ./selection

// A new pair of handles on the curves, unless that age already has one.
pub fn handle_for(day: Age) -> Point? {
  if desk.study.handles.at(day, sex: frame.sex.alone) is some(handle) { return handle }
  on_curves = try frame.scene.track.curves.handle_on(day)
  on_curves.with_sex(desk.study.sex_of_new_handle(day, frame.sex))
}

// Saves `handle` in place of any pair at `from`, and selects it. Returns false if that's refused.
pub fn put(from: Age, handle: Point) -> ignorable Bool {
  is_done = desk.adjust(:handle(from, handle))
  if is_done { selection.select(desk.handle_ids.of(handle)) }
  is_done
}

// The same for a drag, which is only shown until it ends.
pub fn preview(from: Age, handle: Point) {
  desk.preview(:handle(from, handle))
  selection.select(desk.handle_ids.find(handle))
}

pub fn remove(handle: Point) {
  if desk.change((edit study) => study.remove_handle(handle.age, handle.sex)) { selection.clear() }
}
