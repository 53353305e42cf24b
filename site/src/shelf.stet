// The tests that others have been opened in place of. Undo only lasts until the tab is closed.
import storage
import ./rules/examples { Example }
import ./rules/study { Study }

// Even at 500 values each, this many take a tenth of what a browser will store.
const most_kept = 20

live store = storage.slot("earlier", List<Study>())

// The newest is first.
pub live studies = @store.value

// An example that hasn't been changed can always be opened again, so it takes no room.
pub fn put(study: Study) {
  if Example.all.any(example => example.study() == study) { return }
  @store.change(kept => {
    kept.retain(other => other != study)
    kept.insert(0, study)
    kept.truncate(min(kept.size, most_kept))
  })
}
