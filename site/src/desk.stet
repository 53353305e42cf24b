// The study that's open, which is saved in the browser, and the table of bands that follows from
// it.
import storage
import extra/undo
import widgets/toasts
import ./rules/examples { Example }
import ./rules/plan { Plan }
import ./rules/study { Refusal, Study }
import ./rules/wording

live store = storage.slot("study", Example.hemoglobin.study(), on.outside_change: start_afresh())

var history = undo.History<Study>.new(max_steps: 200)

// What the study would be if the drag that's under way ended now.
var draft: Study? = none

pub live settled = @store.value
pub live study = @draft else @settled
pub live plan = Plan(@study)
pub live is_unreadable = @store.is_unreadable
pub live can_undo = @history.can_undo()
pub live can_redo = @history.can_redo()

// Makes a change as one step of Undo. If it's refused, this says why and returns false.
pub fn change(make_change: fn(edit Study) fails Refusal) -> ignorable Bool {
  catch_up()
  settle(changed(make_change) else return false)
  true
}

// Replaces the open study with another.
pub fn open(next: Study) {
  catch_up()
  settle(next)
  toasts.show("Opened {next.settings.name}. Undo brings back the test that was here.")
}

// Shows a change without saving it. Each preview takes the place of the one before.
pub fn preview(make_change: fn(edit Study) fails Refusal) { @draft = changed(make_change) }

pub fn keep_preview() {
  catch_up()
  settle(copy @study)
}

pub fn drop_preview() { @draft = none }

fn changed(make_change: fn(edit Study) fails Refusal) -> Study? {
  var next = @settled
  make_change(edit next) catch refusal {
    toasts.show(wording.explain(refusal), kind: :warning)
    return none
  }

  next
}

fn settle(next: Study) {
  if next != @settled {
    @history.record(@settled)
    @store.set(next)
  }

  @draft = none
}

pub fn undo_change() {
  catch_up()
  var restored = copy @settled
  if @history.undo(edit restored) { @store.set(restored) }
  @draft = none
}

pub fn redo_change() {
  catch_up()
  var restored = copy @settled
  if @history.redo(edit restored) { @store.set(restored) }
  @draft = none
}

// Another tab may have saved without this one hearing yet. Saving over that would lose its pins.
fn catch_up() { @store.read_again() }

// Another tab has changed the study, and undoing past that would erase its work.
fn start_afresh() {
  @history.clear()
  @draft = none
}
