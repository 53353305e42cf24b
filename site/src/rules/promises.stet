// What a plan promises, in the scientist's terms.
//
// The search and its claims share `is_table` and the list of days, so a slip in either could make
// them agree on the wrong thing. These claims use neither: only the study, its curves and the
// bands. They also cover every age, and not just the days that were searched.
import ./amount { grains_per_step }
import ./bands { Band, Day, is_table }
import ./curves { Interval, is_level_after }
import ./plan { Plan, whole_of }
import ./remedy { Remedy }
import ./search { is_in_reach, least_is_unique, meets }
import ./study { Basis, Study, Tolerance }

// A table that the study allows. The last band's `to` stands for no end.
spec fn is_allowed(study: Study, bands: [Band]) -> Bool {
  1 <= bands.size <= study.most_bands
    and bands[0].from == 0
    and bands[bands.size - 1].to == study.last_day() + 1
    and (every band in bands { band.from < band.to and band.lower < band.upper })
    and (every i in 1..bands.size { bands[i].from == bands[i - 1].to })
    and (every i in 1..bands.size { may_start(study, bands[i].from) })
    and every pin in study.pins {
      any band in bands { band.from == pin }
    }
}

spec fn may_start(study: Study, day: Int) -> Bool {
  study.pins.has(day) or study.settings.spacing.allows(day)
}

// One of the band's limits is further from its curve than so many tenths of a percent.
spec fn is_over(band: Band, limits: Interval, basis: Basis, tenths: Int) -> Bool {
  lower_apart = (band.lower * grains_per_step - limits.lower).abs()
  upper_apart = (band.upper * grains_per_step - limits.upper).abs()
  lower_apart * 1000 > tenths * whole_of(limits, :lower, basis)
    or upper_apart * 1000 > tenths * whole_of(limits, :upper, basis)
}

pub proof fn the_table_is_allowed(plan: Plan) { claim is_allowed(plan.study, plan.bands) }

// No patient's limits are further from the curves than the page reports, however old they are.
pub proof fn no_age_misses_by_more(plan: Plan, band: Band, age: Size) {
  require plan.bands.has(band) and plan.holds(band, age)
  claim if plan.curves.on(age) returns limits {
    not is_over(band, limits, plan.study.settings.basis, plan.worst.size)
  }

  searched = min(age, plan.study.last_day())
  prove band.from <= searched < band.to
  if age > searched { is_level_after(plan.curves, searched, age) }
}

// A miss that's given as a share of the range's width is one, however narrow the range. This
// doesn't use `whole_of`, which the plan's own claims share.
pub proof fn a_share_of_the_width_is_not_understated(plan: Plan, band: Band, age: Size) {
  require plan.bands.has(band) and plan.holds(band, age) and plan.study.settings.basis is :width
  claim if plan.curves.on(age) returns limits {
    allowed = plan.worst.size * (limits.upper - limits.lower)
    (band.lower * grains_per_step - limits.lower).abs() * 1000 <= allowed
      and (band.upper * grains_per_step - limits.upper).abs() * 1000 <= allowed
  }

  no_age_misses_by_more(plan, band, age)
}

// Any other table that the study allows has a miss that rounds up to the reported one, or more.
pub proof fn no_table_does_better(plan: Plan, rival: List<Band>) {
  require is_allowed(plan.study, rival)
  claim any band in rival {
    any age in band.from..band.to {
      is_over(band, plan.curves.on(age), plan.study.settings.basis, plan.worst.size - 1)
    }
  }

  allowed_is_a_table(plan.study, plan.days, rival)
  prove not meets(plan.days, rival, plan.worst.size - 1)
}

// The search leaves out no table that the study allows.
proof fn allowed_is_a_table(study: Study, days: [Day], bands: [Band]) {
  require is_allowed(study, bands) and days.size == study.last_day() + 1
  require every day in 0..days.size {
    (days[day].edge is :pinned) == study.pins.has(day)
      and (days[day].edge is :barred) == not may_start(study, day)
  }

  claim is_table(days, bands)

  prove every later in 0..bands.size {
    every earlier in 0..later { bands[earlier].to <= bands[later].from }
  }

  // A pin starts one band, so it isn't inside any.
  prove every band in bands {
    every pin in study.pins { not (band.from < pin < band.to) }
  }
}

// Choosing a bar, or taking the advice, leads to just what was said.
pub proof fn other_counts_are_foretold(plan: Plan, chosen: Plan, tolerance: Tolerance) {
  require chosen.study.is_same_but_for_bands(plan.study)
  claim if plan.worst_with(chosen.study.most_bands) returns worst { chosen.worst.size == worst }
  claim if plan.bands_needed(tolerance) returns needed {
    chosen.is_within(tolerance) == (needed is some(count) and count <= chosen.study.most_bands)
  }

  prove chosen.days == plan.days

  if plan.worst_with(chosen.study.most_bands) returns worst {
    least_is_unique(plan.days, chosen.study.most_bands, chosen.worst.size, worst)
  }
}

// Following a remedy meets the tolerance that she set, for her own curves, and moves no pin.
pub proof fn a_remedy_does_what_it_says(study: Study, found: Remedy, chosen: Plan) {
  require remedy.find(study) == some(found)
  require found.leads_to(study, chosen.study)
  claim chosen.is_within(study.settings.tolerance)
  claim chosen.study.settings.tolerance == study.settings.tolerance
    and chosen.study.settings.basis == study.settings.basis
    and chosen.study.handles == study.handles
  claim chosen.study.pins == study.pins
}
