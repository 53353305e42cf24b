// What the dialog for a test asks for, and what that does to a study.
import ./points { Points }
import ./sheet { places_of }
import ./study { Refusal, Study }

pub data Entry { name: Text, unit: Text, values: Points }

pub fn Entry.of(study: Study) -> Entry {
  Entry { name: study.settings.name, unit: study.settings.unit, values: study.references }
}

// `shown` is what the dialog was opened with, which may have been long ago.
pub fn revise(edit study: Study, shown: Entry, entry: Entry) {
  claim study.pins == old study.pins and study.parting == old study.parting

  // Nothing is saved over that she hasn't seen.
  claim if Entry.of(old study) != shown { fails and identical(study, old study) }
  claim if succeeds { Entry.of(study) == entry }

  // Otherwise a new name or unit is accepted, and leaves the curves and the decimals as they were.
  claim if Entry.of(old study) == shown and entry.values == shown.values {
    succeeds
      and study.handles == old study.handles
      and study.settings.places == old study.settings.places
  }

  // If she chose to report fewer decimals than her values have, that stands. Otherwise no new value
  // is rounded away.
  claim if old study.settings.places < places_of(old study.references) {
    study.settings.places == old study.settings.places
  } else {
    study.settings.places >= max(old study.settings.places, places_of(study.references))
  }

  if Entry.of(study) != shown { fail Refusal.changed_elsewhere }
  (study.settings.name, study.settings.unit) = (entry.name, entry.unit)
  if entry.values == study.references { return }
  if study.settings.places >= places_of(study.references) {
    study.settings.places = max(study.settings.places, places_of(entry.values))
  }

  study.set_references(entry.values)
  study.fit_curves()
}
