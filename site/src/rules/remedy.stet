// The decimals and edges that would meet a tolerance, when 20 bands can't as they are.
import ./amount { Places }
import ./plan { Plan, bands_to_allow }
import ./study { BandCount, Spacing, Study }

pub data Remedy { places: Places, spacing: Spacing, bands: BandCount }

// Each spacing allows all the days that a less close one does.
table closeness(spacing: Spacing) -> Int {
  :birthdays => 0
  :round     => 1
  :months    => 2
  :days      => 3
}

const by_closeness: List<Spacing> = [:birthdays, :round, :months, :days]

pub fn find(study: Study) -> Remedy? {
  // The remedy has room for the pins, gives up no decimal or edge, and meets the tolerance.
  claim if result is some(found) {
    found.bands >= study.least_bands()
      and is_no_coarser(found.places, found.spacing, study)
      and every plan: Plan {
        if is_trial(plan, study, found.places, found.spacing)
            and plan.study.most_bands == found.bands {
          plan.is_within(study.settings.tolerance)
        }
      }
  }

  // If any such setting would do, there's a remedy, and it's the first.
  claim every places: Places {
    every spacing: Spacing {
      every plan: Plan {
        if is_no_coarser(places, spacing, study)
            and is_trial(plan, study, places, spacing)
            and plan.is_within(study.settings.tolerance) {
          result is some(found) and is_no_later(found, places, spacing, plan.study.most_bands)
        }
      }
    }
  }

  for places in study.settings.places..=3 {
    for rank in closeness(study.settings.spacing)..by_closeness.size {
      spacing = by_closeness[rank]
      if bands_to_allow(study.with_precision(Places(places), spacing)) is some(bands) {
        return Remedy { places: Places(places), spacing, bands }
      }
    }
  }

  none
}

pub fn Remedy.apply(self, edit study: Study) {
  claim succeeds == (@bands >= (old study).least_bands())
  claim if succeeds { @leads_to(old study, study) }

  study.allow_bands(@bands)
  (study.settings.places, study.settings.spacing) = (@places, @spacing)
}

// The remedy's three choices are all that has changed.
pub spec fn Remedy.leads_to(self, before: Study, after: Study) -> Bool {
  after.most_bands == @bands
    and after.is_same_but_for_bands(before.with_precision(@places, @spacing))
}

spec fn is_no_coarser(places: Places, spacing: Spacing, study: Study) -> Bool {
  places >= study.settings.places and closeness(spacing) >= closeness(study.settings.spacing)
}

// The plan is for this study, but with these decimals and edges, and any number of bands.
spec fn is_trial(plan: Plan, study: Study, places: Places, spacing: Spacing) -> Bool {
  plan.study.is_same_but_for_bands(study.with_precision(places, spacing))
}

// Fewer decimals come first, then rounder edges, and then fewer bands.
spec fn is_no_later(found: Remedy, places: Places, spacing: Spacing, bands: BandCount) -> Bool {
  if found.places != places { return found.places < places }
  if found.spacing != spacing { return closeness(found.spacing) < closeness(spacing) }
  found.bands <= bands
}
