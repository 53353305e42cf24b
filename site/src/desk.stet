// The study that's open, which is saved in the browser, and the table of bands that follows from
// it.
import storage
import extra/undo
import widgets/toasts
import ./rules/examples { Example }
import ./rules/plan { Plan }
import ./rules/study { Refusal, Study }
import ./rules/wording

// Undoing past another tab's change would erase it.
live store = storage.slot("study", Example.hemoglobin.study(), on.outside_change: @history.clear())

var history = undo.History<Study>.new(max_steps: 200)

pub live study = @store.value
pub live plan = Plan(@study)
pub live can_undo = @history.can_undo()
pub live can_redo = @history.can_redo()

// Makes a change as one step of Undo. If it's refused, this says why and returns false.
pub fn change(make_change: fn(edit Study) fails Refusal) -> ignorable Bool {
  var changed = copy @study
  make_change(edit changed) catch refusal {
    toasts.show(wording.explain(refusal), kind: :warning)
    return false
  }

  if changed != @study {
    @history.record(@study)
    @store.set(changed)
  }

  true
}

pub fn undo_change() {
  var restored = copy @study
  if @history.undo(edit restored) { @store.set(restored) }
}

pub fn redo_change() {
  var restored = copy @study
  if @history.redo(edit restored) { @store.set(restored) }
}
