// The study that's open, which is saved in the browser, and the table of bands that follows from
// it.
import storage
import extra/undo
import widgets/toasts
import ./rules/age { Age }
import ./rules/examples { Example }
import ./rules/ids { Ids, Move, Spot }
import ./rules/plan { Plan }
import ./rules/points { Point }
import ./rules/study { Refusal, Study }
import ./rules/wording
import ./shelf

live store = storage.slot("study", Example.hemoglobin.study(), on.outside_change: start_afresh())

var history = undo.History<(Study, Identity)>.new(max_steps: 200)

// What a drag does. It's kept in place of a changed study, which could go stale.
pub type Pull = handle(from: Age, to: Point) | edge(Age)

pub data Moves { values: List<Move> = [], handles: List<Move> = [] }

// The drag that's under way, if it would be accepted.
var pull: Pull? = none

pub live settled = @store.value
pub live study = if @pull is some(pull) { previewed(@settled, pull) } else { @settled }
pub live plan = Plan(@study)
pub live is_unreadable = @store.is_unreadable
pub live can_undo = @history.can_undo()
pub live can_redo = @history.can_redo()

// Which test the settled study is, and which of its values and handles is which. Undo and Redo
// bring this back with the study.
data Identity { opening: Int, values: Ids, handles: Ids }

var edition = 0

var identity = Identity {
  opening: 0,
  values: Ids(@settled.references, 0),
  handles: Ids(@settled.handles, 0),
}

// This changes whenever another test comes to be open, or may have, as when another tab saves.
pub live opening = @identity.opening
pub live value_ids = @identity.values

pub live handle_ids = if @pull is some(pull) {
  @identity.handles.after(@study.handles, moves_of(pull).handles, @edition + 1)
} else {
  @identity.handles
}

// Makes a change as one step of Undo. If it's refused, this says why and returns false.
// `moves` has any value or handle whose age or sex it changes.
pub fn change(
  make_change: fn(edit Study) fails Refusal,
  moves: Moves = Moves {},
) -> ignorable Bool {
  claim catch_up called

  if not was_current() { return false }
  keep(changed(make_change) else return false, moves)
  true
}

pub fn unpin(day: Age) {
  claim catch_up called

  if not was_current() { return }
  var next = copy @settled
  next.unpin(day)
  settle(next)
}

pub fn fix_parting(day: Age?) {
  claim catch_up called

  if not was_current() { return }
  settle(changed((edit study) => study.fix_parting(day)) else return)
}

// Replaces the open study with another.
pub fn open(next: Study) {
  claim catch_up called

  catch_up()
  shelf.put(@settled)
  settle(next)
  renew_identity()
  toasts.show("Opened {next.settings.name}. Undo brings back the test that was here.")
}

// Shows a drag without saving it. Each preview takes the place of the one before.
pub fn preview(pull: Pull) {
  @pull = if changed((edit study) => apply(edit study, pull)) is none { none } else { pull }
}

pub fn keep_preview() {
  catch_up()
  if @pull.take() is some(pull) {
    change((edit study) => apply(edit study, pull), moves: moves_of(pull))
  }
}

pub fn drop_preview() { @pull = none }

fn apply(edit study: Study, pull: Pull) {
  match pull {
    :handle(from, to) => study.move_handle(from, to)
    :edge(day) => study.pin(day)
  }
}

pub fn moves_of(pull: Pull) -> Moves {
  :handle(from, to) = pull else return Moves {}
  Moves { handles: [Move { from: Spot { age: from, sex: to.sex }, to: Spot.of(to) }] }
}

fn previewed(study: Study, pull: Pull) -> Study {
  claim result.keeps_pins_of(study)

  var next = study
  apply(edit next, pull) catch _ { return study }
  next
}

fn changed(make_change: fn(edit Study) fails Refusal) -> Study? {
  var next = @settled
  make_change(edit next) catch refusal {
    refuse(refusal)
    return none
  }

  next
}

pub fn refuse(refusal: Refusal) { toasts.show(wording.explain(refusal), kind: :warning) }

// Each handler that passes a change to `change` has to prove this, including any that's added
// later.
fn keep(next: Study, moves: Moves) {
  proved require next.keeps_pins_of(@settled)

  settle(next, moves: moves)
}

fn settle(next: Study, moves: Moves = Moves {}) {
  if next != @settled {
    @history.record((@settled, @identity))
    @edition += 1
    @identity = Identity {
      opening: @identity.opening,
      values: @identity.values.after(next.references, moves.values, @edition),
      handles: @identity.handles.after(next.handles, moves.handles, @edition),
    }

    @store.set(next)
  }

  @pull = none
}

pub fn undo_change() {
  claim catch_up called

  catch_up()
  var restored = (copy @settled, copy @identity)
  if @history.undo(edit restored) {
    @store.set(restored.0)
    @identity = restored.1
  }

  @pull = none
}

pub fn redo_change() {
  claim catch_up called

  catch_up()
  var restored = (copy @settled, copy @identity)
  if @history.redo(edit restored) {
    @store.set(restored.0)
    @identity = restored.1
  }

  @pull = none
}

// Another tab may have saved without this one hearing yet. Saving over that would lose its pins.
fn catch_up() { @store.read_again() }

// An edit is meant for the study on the screen, so it's refused if catching up brings another.
fn was_current() -> Bool {
  shown = copy @settled
  catch_up()
  if @settled != shown { refuse(:changed_elsewhere) }
  @settled == shown
}

// Another tab has changed the study, and undoing past that would erase its work.
fn start_afresh() {
  @history.clear()
  @pull = none
  renew_identity()
}

// Another test's rings are other rings. Its values go by their spots, so that a cell that's being
// edited stays open when another tab saves.
fn renew_identity() {
  @edition += 1
  @identity = Identity {
    opening: @edition,
    values: @identity.values.after(@settled.references, [], @edition),
    handles: Ids(@settled.handles, @edition),
  }
}
