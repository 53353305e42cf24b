// The table of bands for a study.
import ./age { Age }
import ./amount { grains_per_step }
import ./bands {
  Band, Day, Edge, Miss, Target, all_follow, has_a_day_for_each_band, has_every_day, is_miss_of,
  is_table, worst_of,
}
import ./curves { Curves, Interval }
import ./points { Side }
import ./room { has_room_for_pins }
import ./search {
  best_table, fewest_bands, is_in_reach, is_least, is_out_of_reach, least_is_unique, meets,
}
import ./study { BandCount, Basis, Study, Tolerance, band_limit }
import ./tidy { tidy }

// A plan keeps its study, so that it can't be reported with another study's decimals or pins.
pub type Plan {
  pub readonly study: Study,
  pub readonly curves: Curves,
  pub readonly days: List<Day>,
  pub readonly bands: List<Band>,
  pub readonly worst: Miss,
}
  // The curves are those of the study's handles, and the bands are measured against them, with the
  // study's basis for a miss and its permitted edges.
  claim identical(@curves, Curves(@study.handles.list, @study.settings.places))
  claim describes(@days, @study, @curves)
  claim @curves.ends_by(@study.last_day())

  claim @days.size > 0 and is_table(@days, @bands)
  claim @bands.size <= @study.most_bands

  // The lower limit always stays below the upper.
  claim every band in @bands { band.lower < band.upper }

  // Every pin is an edge.
  claim every pin in @study.pins {
    any band in @bands { band.from == pin }
  }

  // The miss that's reported really happens, and none is worse.
  claim any band in @bands { is_miss_of(@days, band, @worst) }
  claim all_follow(@days, @bands, @worst.size)

  // No table of the allowed size has a smaller worst miss.
  claim is_out_of_reach(@days, @study.most_bands, @worst.size - 1)

pub fn Plan.new(study: Study) -> Plan {
  claim identical(result.study, study)

  // Every study has a plan, unless the curves' floating-point sums leave the range of a limit.
  claim terminates
  claim never panics except [curves.cubic]

  curves = Curves(study.handles.list, study.settings.places)
  days = days_of(study, curves)
  proof has_room_for_pins(days, study.pins)
  bands = tidy(days, best_table(days, study.most_bands), study.most_bands)
  prove every pin in study.pins { pin < days.size and days[pin].edge is :pinned }
  prove every pin in study.pins {
    any band in bands { band.from == pin }
  } by {
    has_every_day(days, bands, pin)
  }

  Plan { study, curves, days, bands, worst: worst_of(days, bands) }
}

// There's a day for each age from birth to the study's last, and it has what the study asks for.
spec fn describes(days: [Day], study: Study, curves: Curves) -> Bool {
  days.size == study.last_day() + 1 and every day in 0..days.size {
    is_aimed_at(days[day], curves.on(day), study.settings.basis)
      and (days[day].edge is :pinned) == study.pins.has(day)
      and (days[day].edge is :barred)
        == not (study.pins.has(day) or study.settings.spacing.allows(day))
  }
}

spec fn is_aimed_at(day: Day, limits: Interval, basis: Basis) -> Bool {
  (day.lower.value, day.upper.value) == (limits.lower, limits.upper)
    and day.lower.scale == whole_of(limits, :lower, basis)
    and day.upper.scale == whole_of(limits, :upper, basis)
}

// What a miss is a percentage of: the range's width, or else the limit itself but at least one
// digit.
pub spec fn whole_of(limits: Interval, side: Side, basis: Basis) -> Int {
  match (basis, side) {
    (:width, _) => limits.upper - limits.lower
    (:limit, :lower) => max(limits.lower.abs(), grains_per_step)
    (:limit, :upper) => max(limits.upper.abs(), grains_per_step)
  }
}

// What the search needs to know about each day.
fn days_of(study: Study, curves: Curves) -> List<Day> {
  claim describes(result, study, curves)

  List.filled_by(study.last_day() + 1, day => {
    limits = curves.on(day)
    width = limits.upper - limits.lower
    Day {
      lower: target(limits.lower, width, study.settings.basis),
      upper: target(limits.upper, width, study.settings.basis),
      edge: edge_on(study, Age(day)),
    }
  })
}

// A limit counts as at least one reported digit, so that a limit of zero has a finite miss.
fn target(value: Int, width: Int, basis: Basis) -> Target {
  Target { value, scale: if basis is :width { width } else { max(value.abs(), grains_per_step) } }
}

fn edge_on(study: Study, day: Age) -> Edge {
  if study.pins.any(pin => pin == day) { return :pinned }
  if study.settings.spacing.allows(day) { :free } else { :barred }
}

// The last day of a band. The oldest band has none, so that no age is left without limits.
pub fn Plan.last_day_of(self, band: Band) -> Int? {
  if band.to == @days.size { none } else { band.to - 1 }
}

// Whether an age is from a band's first day to its last, as the table gives them.
pub spec fn Plan.holds(self, band: Band, age: Int) -> Bool {
  band.from <= age and (@last_day_of(band) is not some(last) or age <= last)
}

// The position of the band that an age is in.
pub fn Plan.position_of(self, age: Size) -> Size {
  // Every age in whole days falls in exactly one band.
  claim result < @bands.size
  claim every i in 0..@bands.size { @holds(@bands[i], age) == (i == result) }

  prove every later in 0..@bands.size {
    every earlier in 0..later { @bands[earlier].to <= @bands[later].from }
  }

  @bands.find_where(band => age < band.to) else @bands.size - 1
}

pub fn Plan.band_at(self, age: Size) -> Band { @bands[@position_of(age)] }

pub fn Plan.is_within(self, tolerance: Tolerance) -> Bool {
  claim result == all_follow(@days, @bands, tolerance.units)

  @worst.size <= tolerance.units
}

// The fewest bands that would meet a tolerance. It's none if no number of them would.
pub fn Plan.bands_needed(self, tolerance: Tolerance) -> Size? {
  claim terminates
  claim never panics
  claim if result is some(count) {
    is_in_reach(@days, count, tolerance.units)
      and is_out_of_reach(@days, count - 1, tolerance.units)
  }

  claim if result is none {
    every count: Size { is_out_of_reach(@days, count, tolerance.units) }
  }

  // The advice never contradicts the verdict.
  claim @is_within(tolerance) == (result is some(count) and count <= @study.most_bands)

  prove every rival: List<Band> {
    if is_table(@days, rival) { rival.size <= @days.size }
  } by {
    has_a_day_for_each_band(@days, rival)
  }

  fewest_bands(@days, tolerance.units, @days.size)?.size
}

// The fewest bands that a study could allow and meet its tolerance. It's far quicker than a plan.
pub fn bands_to_allow(study: Study) -> BandCount? {
  claim if result is some(count) { count > study.pins.size }
  claim every plan: Plan {
    if plan.study.is_same_but_for_bands(study) {
      plan.is_within(study.settings.tolerance)
        == (result is some(count) and count <= plan.study.most_bands)
    }
  }

  days = days_of(study, Curves(study.handles.list, study.settings.places))
  prove every plan: Plan {
    if plan.study.is_same_but_for_bands(study) { plan.days == days }
  }

  fewest = try fewest_bands(days, study.settings.tolerance.units, band_limit)

  // A file may list a pin twice, and a study has to allow a band for each.
  BandCount(max(fewest.size, study.pins.size + 1))
}

// What the worst miss would be with another number of bands, which has to have room for the pins.
pub fn Plan.worst_with(self, count: BandCount) -> Int {
  proved require count > @study.pins.size
  claim terminates
  claim never panics
  claim is_least(@days, count, result)

  // The bar for the number that's allowed agrees with the verdict.
  claim if count == @study.most_bands { result == @worst.size }

  proof has_room_for_pins(@days, @study.pins)
  best = best_table(@days, count)
  proof if count == @study.most_bands { least_is_unique(@days, count, best.worst, @worst.size) }
  best.worst
}
