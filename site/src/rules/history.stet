// What a tab remembers beside the saved study: the steps of Undo, and which test, value and pair of
// handles is which. Each method is told of one thing that has happened to the study.
import extra/undo
import ./ids { Ids, Move }
import ./study { Study }

// The values and handles whose age or sex a change alters.
pub data Moves { values: List<Move> = [], handles: List<Move> = [] }

// `opening` changes whenever another test comes to be open, or may have.
pub data Identity { opening: Int, values: Ids, handles: Ids }

// Undo and Redo bring a study back with the identity that it had.
data Step { study: Study, identity: Identity }

pub type Direction = undo | redo

pub type History {
  steps: undo.History<Step>,
  pub readonly identity: Identity,

  // What the next change marks its new ids with. Undo leaves it, so that no id is given twice.
  next_edition: Int,
}

pub fn History.new(study: Study) -> History {
  History {
    steps: undo.History<Step>.new(max_steps: 200),
    identity: Identity {
      opening: 0,
      values: Ids(study.references, 0),
      handles: Ids(study.handles, 0),
    },
    next_edition: 1,
  }
}

pub fn History.can_go(self, direction: Direction) -> Bool {
  if direction is :undo { @steps.can_undo() } else { @steps.can_redo() }
}

// The ids that `record` would give the handles. A drag shows these, so that a pair that it adds is
// still the same pair once it's saved.
pub fn History.handle_ids_after(self, changed: Study, moves: Moves) -> Ids {
  @identity.handles.after(changed.handles, moves.handles, @next_edition)
}

pub fn History.record(edit self, before: Study, changed: Study, moves: Moves) {
  @steps.record(Step { study: before, identity: @identity })
  @identity = Identity {
    opening: @identity.opening,
    values: @identity.values.after(changed.references, moves.values, @next_edition),
    handles: @handle_ids_after(changed, moves),
  }

  @next_edition += 1
}

// Returns the study to go to, or none if there's no step that way.
pub fn History.go(edit self, direction: Direction, current: Study) -> Study? {
  var step = Step { study: current, identity: @identity }
  has_gone = if direction is :undo { @steps.undo(edit step) } else { @steps.redo(edit step) }
  if not has_gone { return none }
  @identity = step.identity
  step.study
}

// Another test's rings are other rings. Its values go by their spots, so that a cell that's being
// edited stays open when another tab saves.
pub fn History.open(edit self, study: Study) {
  @identity = Identity {
    opening: @next_edition,
    values: @identity.values.after(study.references, [], @next_edition),
    handles: Ids(study.handles, @next_edition),
  }

  @next_edition += 1
}

// Another tab has saved this study. It may be another test, and undoing past it would erase that
// tab's work.
pub fn History.start_afresh(edit self, study: Study) {
  @steps.clear()
  @open(study)
}
