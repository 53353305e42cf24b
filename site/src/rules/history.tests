import ./helpers { point, steady_study }
import ./points { Point }

fn with_handle(handle: Point) -> Study {
  var study = steady_study()
  study.move_handle(handle.age, handle)
  study
}

test "a pair has one id from its preview on, and no later pair gets it after an Undo" {
  added = point(100, 1, 2)
  (before, changed) = (steady_study(), with_handle(added))
  var history = History(before)
  previewed = history.handle_ids_after(changed, Moves {}).of(added)
  history.record(before, changed, Moves {})
  expect history.identity.handles.of(added) == previewed
  expect history.go(:undo, changed) == some(before) and history.go(:undo, before) is none
  expect history.go(:redo, before) == some(changed)
  expect history.identity.handles.of(added) == previewed
  _ = history.go(:undo, changed)
  history.record(before, changed, Moves {})
  expect history.identity.handles.of(added) != previewed and not history.can_go(:redo)
}

test "another tab's save ends Undo, and renews every id but the values'" {
  study = with_handle(point(100, 1, 2))
  var history = History(steady_study())
  history.record(steady_study(), study, Moves {})
  before = copy history.identity
  history.start_afresh(study)
  expect not history.can_go(:undo) and history.identity.opening != before.opening
  expect history.identity.values == before.values
  expect study.handles.list.all(it => history.identity.handles.of(it) != before.handles.of(it))
}
