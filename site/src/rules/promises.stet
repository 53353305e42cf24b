// What a plan promises, in the scientist's terms.
//
// The search and its claims share `is_table` and the list of days, so a slip in either could make
// them agree on the wrong thing. These claims use neither: only the study, its curves and the
// bands. They also cover every age, and not just the days that were searched.
import ./amount { grains_per_step }
import ./bands { Band, Day, all_follow, follows, has_every_day, is_table }
import ./curves { Interval, is_level_after }
import ./plan { Plan }
import ./remedy { Remedy }
import ./sexes { Sex }
import ./study { BandCount, Basis, Study, Tolerance }
import ./tables { Table, least_is_the_threshold, least_is_unique }
import ./track { Track, must_start, whole_of }
import ./unknown { UnknownBand, unknown_bands }

// A table that the study allows. Its shared bands count once, and end at any fixed parting.
spec fn is_allowed(study: Study, table: Table) -> Bool {
  are_allowed(study, table.female)
    and are_allowed(study, table.male)
    and table.shared <= min(table.female.size, table.male.size)
    and table.female[..table.shared] == table.male[..table.shared]
    and table.female.size + table.male.size - table.shared <= study.most_bands
    and (study.fixed_parting() is not some(day) or parting_of(study, table) == day)
}

// The first day of the first band that isn't shared. Never is older than any.
spec fn parting_of(study: Study, table: Table) -> Int {
  if table.shared < table.female.size {
    table.female[table.shared].from
  } else {
    study.last_day() + 1
  }
}

// One sex's bands. The last one's `to` stands for no end.
spec fn are_allowed(study: Study, bands: [Band]) -> Bool {
  bands.size >= 1
    and bands[0].from == 0
    and bands[bands.size - 1].to == study.last_day() + 1
    and (every band in bands { band.from < band.to and band.lower < band.upper })
    and (every i in 1..bands.size { bands[i].from == bands[i - 1].to })
    and (every i in 1..bands.size { may_start(study, bands[i].from) })
    and (every pin in study.pins {
      any band in bands { band.from == pin }
    })
    and (study.fixed_parting() is not some(day) or any band in bands { band.from == day })
}

spec fn may_start(study: Study, day: Int) -> Bool {
  study.pins.has(day)
    or study.settings.spacing.allows(day)
    or (study.fixed_parting() is some(parting) and parting == day)
}

// One of the band's limits is further from its curve than so many tenths of a percent.
spec fn is_over(band: Band, limits: Interval, basis: Basis, tenths: Int) -> Bool {
  lower_apart = (band.lower * grains_per_step - limits.lower).abs()
  upper_apart = (band.upper * grains_per_step - limits.upper).abs()
  lower_apart * 1000 > tenths * whole_of(limits, :lower, basis)
    or upper_apart * 1000 > tenths * whole_of(limits, :upper, basis)
}

pub proof fn the_table_is_allowed(plan: Plan) {
  claim is_allowed(plan.study, plan.table())

  a_track_is_allowed(plan.female)
  a_track_is_allowed(plan.male)
}

proof fn a_track_is_allowed(track: Track) {
  claim are_allowed(track.study, track.bands)

  if track.study.fixed_parting() is some(day) { has_every_day(track.days, track.bands, day) }
}

// No patient's limits are further from their own sex's curves than the page reports, however old
// they are.
pub proof fn no_age_misses_by_more(plan: Plan, sex: Sex, band: Band, age: Size) {
  require plan.of(sex).bands.has(band) and plan.of(sex).holds(band.span(), age)
  claim if plan.of(sex).curves.on(age) returns limits {
    not is_over(band, limits, plan.study.settings.basis, plan.worst_size())
  }

  searched = min(age, plan.study.last_day())
  prove band.from <= searched < band.to
  prove follows(plan.of(sex).days, band, plan.worst_size())
  if age > searched { is_level_after(plan.of(sex).curves, searched, age) }
}

// A miss that's given as a share of the range's width is one, however narrow the range. This
// doesn't use `whole_of`, which the plan's own claims share.
pub proof fn a_share_of_the_width_is_not_understated(plan: Plan, sex: Sex, band: Band, age: Size) {
  require plan.of(sex).bands.has(band) and plan.of(sex).holds(band.span(), age)
  require plan.study.settings.basis is :width
  claim if plan.of(sex).curves.on(age) returns limits {
    allowed = plan.worst_size() * (limits.upper - limits.lower)
    (band.lower * grains_per_step - limits.lower).abs() * 1000 <= allowed
      and (band.upper * grains_per_step - limits.upper).abs() * 1000 <= allowed
  }

  no_age_misses_by_more(plan, sex, band, age)
}

// On some day, one of the bands is further from this sex's curves than so many tenths of a percent.
spec fn misses(track: Track, bands: [Band], tenths: Int) -> Bool {
  any band in bands {
    any age in band.from..band.to {
      is_over(band, track.curves.on(age), track.study.settings.basis, tenths)
    }
  }
}

// Any other table that the study allows has a miss that rounds up to the reported one, or more.
pub proof fn no_table_does_better(plan: Plan, rival: Table) {
  require is_allowed(plan.study, rival)
  claim misses(plan.female, rival.female, plan.worst_size() - 1)
    or misses(plan.male, rival.male, plan.worst_size() - 1)

  misses_or_meets(plan, rival, plan.worst_size() - 1)
}

// Any that parts the sexes at an older age has a greater miss.
pub proof fn no_older_parting_ties(plan: Plan, rival: Table) {
  require is_allowed(plan.study, rival)
  require parting_of(plan.study, rival) > parting_of(plan.study, plan.table())
  claim misses(plan.female, rival.female, plan.worst_size())
    or misses(plan.male, rival.male, plan.worst_size())

  misses_or_meets(plan, rival, plan.worst_size())
}

// The search leaves out no table that the study allows, and measures it in the same way.
proof fn misses_or_meets(plan: Plan, rival: Table, tenths: Int) {
  require is_allowed(plan.study, rival)
  claim rival.rows() <= plan.study.most_bands and rival.parting() == parting_of(plan.study, rival)
  claim misses(plan.female, rival.female, tenths)
    or misses(plan.male, rival.male, tenths)
    or plan.goal().is_met_by(rival, tenths)

  // Each sex's bands are a table of its days.
  allowed_is_a_table(plan.study, plan.female.days, rival.female)
  allowed_is_a_table(plan.study, plan.male.days, rival.male)

  // So the female bands either miss those days or follow them.
  misses_or_follows(plan.female, rival.female, tenths)

  // The rival meets the goal if they follow, and the male ones don't miss either.
  misses_or_follows(plan.male, rival.male, tenths)
}

proof fn misses_or_follows(track: Track, bands: [Band], tenths: Int) {
  require is_table(track.days, bands)
  claim misses(track, bands, tenths) or all_follow(track.days, bands, tenths)
}

proof fn allowed_is_a_table(study: Study, days: [Day], bands: [Band]) {
  require are_allowed(study, bands) and days.size == study.last_day() + 1
  require every day in 0..days.size {
    (days[day].edge is :pinned) == must_start(study, day)
      and (days[day].edge is :barred) == not may_start(study, day)
  }

  claim is_table(days, bands)

  prove every later in 0..bands.size {
    every earlier in 0..later { bands[earlier].to <= bands[later].from }
  }

  // A pin starts one band, so it isn't inside any.
  prove every band in bands {
    every pin in study.pins { not (band.from < pin < band.to) }
  }
}

// Choosing a bar, or taking the advice, leads to just what was said.
pub proof fn other_counts_are_foretold(plan: Plan, chosen: Plan, tolerance: Tolerance) {
  require chosen.study.is_same_but_for_bands(plan.study)
  claim if plan.worst_with(chosen.study.most_bands) returns worst { chosen.worst_size() == worst }
  claim if plan.bands_needed(tolerance) returns needed {
    chosen.is_within(tolerance) == (needed is some(count) and count <= chosen.study.most_bands)
  }

  prove chosen.goal() == plan.goal()

  least_is_the_threshold(plan.goal(), chosen.study.most_bands, chosen.worst_size(), tolerance.units)

  if plan.worst_with(chosen.study.most_bands) returns worst {
    least_is_unique(plan.goal(), chosen.study.most_bands, chosen.worst_size(), worst)
  }
}

// Following a remedy meets the tolerance that she set, for her own curves, and moves no pin.
pub proof fn a_remedy_does_what_it_says(study: Study, found: Remedy, chosen: Plan) {
  require remedy.find(study) == some(found)
  require found.leads_to(study, chosen.study)
  claim chosen.is_within(study.settings.tolerance)
  claim chosen.study.settings.tolerance == study.settings.tolerance
    and chosen.study.settings.basis == study.settings.basis
    and chosen.study.handles == study.handles
  claim chosen.study.pins == study.pins and chosen.study.parting == study.parting
}

// No result is within the limits for an unknown sex, yet outside either sex's own at that age.
pub proof fn an_unknown_sex_misses_no_flag(
  plan: Plan,
  band: UnknownBand,
  sex: Sex,
  own: Band,
  age: Size,
  grains: Int,
) {
  require unknown_bands(plan).has(band) and plan.holds(band.span, age)
  require plan.of(sex).bands.has(own) and plan.of(sex).holds(own.span(), age)
  require band.range is some(range)
    and range.lower * grains_per_step <= grains <= range.upper * grains_per_step
  claim own.lower * grains_per_step <= grains <= own.upper * grains_per_step
}

// Asking for those rows changes no other band, nor the worst miss, a bar or the bands advised.
pub proof fn unknown_rows_change_nothing_else(
  study: Study,
  count: BandCount,
  tolerance: Tolerance,
) {
  require count >= study.least_bands()
  claim if Plan(study) returns off and Plan(study.with_unknown_rows()) returns on {
    on.table() == off.table()
      and on.worst_size() == off.worst_size()
      and on.worst_with(count) == off.worst_with(count)
      and on.bands_needed(tolerance) == off.bands_needed(tolerance)
  }
}
