// The study that's open, which is saved in the browser, and the table of bands that follows from
// it.
import storage
import widgets/toasts
import ./rules/age { Age }
import ./rules/examples { Example }
import ./rules/history { Direction, History, Moves }
import ./rules/ids { Move, Spot }
import ./rules/plan { Plan }
import ./rules/points { Point }
import ./rules/study { Refusal, Study }
import ./rules/wording
import ./shelf

live store = storage.slot("study", Example.hemoglobin.study(), on.outside_change: start_afresh())

pub live settled = @store.value

var history = History(@settled)

// What a drag or a key does to the chart. It's kept in place of a changed study, which could go
// stale.
pub type Adjustment = handle(from: Age, to: Point) | edge(Age)

// The drag that's under way, if it would be accepted.
var pending: Adjustment? = none

pub live study = if @pending is some(pending) { previewed(@settled, pending) } else { @settled }
pub live plan = Plan(@study)
pub live is_unreadable = @store.is_unreadable
pub live can_undo = @history.can_go(:undo)
pub live can_redo = @history.can_go(:redo)

// This changes whenever another test comes to be open, or may have, as when another tab saves.
pub live opening = @history.identity.opening
pub live value_ids = @history.identity.values

pub live handle_ids = if @pending is some(pending) {
  @history.handle_ids_after(@study, moves_of(pending))
} else {
  @history.identity.handles
}

// Makes a change as one step of Undo. If it's refused, this says why and returns false.
// `moves` has any value or handle whose age or sex it changes.
pub fn change(
  make_change: fn(edit Study) fails Refusal,
  moves: Moves = Moves {},
) -> ignorable Bool {
  claim catch_up called

  if not was_current() { return false }
  keep(changed(make_change) else return false, moves)
  true
}

pub fn adjust(adjustment: Adjustment) -> ignorable Bool {
  change((edit study) => apply(edit study, adjustment), moves: moves_of(adjustment))
}

pub fn unpin(day: Age) {
  claim catch_up called

  if not was_current() { return }
  var next = copy @settled
  next.unpin(day)
  settle(next)
}

pub fn fix_parting(day: Age?) {
  claim catch_up called

  if not was_current() { return }
  settle(changed((edit study) => study.fix_parting(day)) else return)
}

// Replaces the open study with another.
pub fn open(next: Study) {
  claim catch_up called

  catch_up()
  shelf.put(@settled)
  settle(next)
  @history.open(@settled)
  toasts.show("Opened {next.settings.name}. Undo brings back the test that was here.")
}

// Shows a drag without saving it. Each preview takes the place of the one before.
pub fn preview(adjustment: Adjustment) {
  is_refused = changed((edit study) => apply(edit study, adjustment)) is none
  @pending = if is_refused { none } else { adjustment }
}

pub fn keep_preview() {
  catch_up()
  if @pending.take() is some(adjustment) { adjust(adjustment) }
}

pub fn drop_preview() { @pending = none }

fn apply(edit study: Study, adjustment: Adjustment) {
  match adjustment {
    :handle(from, to) => study.move_handle(from, to)
    :edge(day) => study.pin(day)
  }
}

fn moves_of(adjustment: Adjustment) -> Moves {
  :handle(from, to) = adjustment else return Moves {}
  Moves { handles: [Move { from: Spot { age: from, sex: to.sex }, to: Spot.of(to) }] }
}

fn previewed(study: Study, adjustment: Adjustment) -> Study {
  claim result.keeps_pins_and_parting_of(study)

  var next = study
  apply(edit next, adjustment) catch _ { return study }
  next
}

fn changed(make_change: fn(edit Study) fails Refusal) -> Study? {
  var next = @settled
  make_change(edit next) catch refusal {
    refuse(refusal)
    return none
  }

  next
}

pub fn refuse(refusal: Refusal) { toasts.show(wording.explain(refusal), kind: :warning) }

// Each handler that passes a change to `change` has to prove this, including any that's added
// later.
fn keep(next: Study, moves: Moves) {
  proved require next.keeps_pins_and_parting_of(@settled)

  settle(next, moves: moves)
}

fn settle(next: Study, moves: Moves = Moves {}) {
  if next != @settled {
    @history.record(@settled, next, moves)
    @store.set(next)
  }

  @pending = none
}

// Undoes or redoes one change.
pub fn retrace(direction: Direction) {
  claim catch_up called

  catch_up()
  if @history.go(direction, @settled) is some(restored) { @store.set(restored) }
  @pending = none
}

// Another tab may have saved without this one hearing yet. Saving over that would lose its pins.
fn catch_up() { @store.read_again() }

// An edit is meant for the study on the screen, so it's refused if catching up brings another.
fn was_current() -> Bool {
  shown = copy @settled
  catch_up()
  if @settled != shown { refuse(:changed_elsewhere) }
  @settled == shown
}

// Another tab has changed the study.
fn start_afresh() {
  @history.start_afresh(@settled)
  @pending = none
}
