// One sex's curves, and the bands that it passes through, whether or not they're shared.
import ./age { Age }
import ./amount { grains_per_step }
import ./bands {
  Band, Day, Edge, Miss, Span, Target, all_follow, has_every_day, is_miss_of, is_table, worst_of,
}
import ./curves { Curves, Interval }
import ./points { Side }
import ./sexes { Sex }
import ./study { Basis, Study }

// A track keeps its study, so that it can't be reported with another study's decimals or pins.
pub type Track {
  pub readonly study: Study,
  pub readonly sex: Sex,
  pub readonly curves: Curves,
  pub readonly days: List<Day>,
  pub readonly bands: List<Band>,
  pub readonly worst: Miss,
}
  // The curves are those of this sex's handles, and the bands are measured against them, with the
  // study's basis for a miss and its permitted edges.
  claim identical(@curves, curves_of(@study, @sex))
  claim describes(@days, @study, @curves)
  claim @curves.ends_by(@study.last_day())

  claim @days.size > 0 and is_table(@days, @bands)

  // The lower limit always stays below the upper.
  claim every band in @bands { band.lower < band.upper }

  // Every pin is an edge.
  claim every pin in @study.pins {
    any band in @bands { band.from == pin }
  }

  // The miss that's reported really happens, and none is worse.
  claim any band in @bands { is_miss_of(@days, band, @worst) }
  claim all_follow(@days, @bands, @worst.size)

pub fn Track.new(study: Study, sex: Sex, take days: List<Day>, take bands: List<Band>) -> Track {
  proved require describes(days, study, curves_of(study, sex)) and is_table(days, bands)
  claim identical(result.study, study) and result.sex == sex
  claim result.days == days and result.bands == bands
  claim every tolerance: Int {
    (result.worst.size <= tolerance) == all_follow(days, bands, tolerance)
  }

  prove every pin in study.pins { pin < days.size and days[pin].edge is :pinned }
  prove every pin in study.pins {
    any band in bands { band.from == pin }
  } by {
    has_every_day(days, bands, pin)
  }

  worst = worst_of(days, bands)
  Track { study, sex, curves: curves_of(study, sex), days, bands, worst }
}

pub fn curves_of(study: Study, sex: Sex) -> Curves {
  Curves(study.handles.for_sex(sex), study.settings.places)
}

// There's a day for each age from birth to the study's last, and it has what the study asks for.
pub spec fn describes(days: [Day], study: Study, curves: Curves) -> Bool {
  days.size == study.last_day() + 1 and every day in 0..days.size {
    is_aimed_at(days[day], curves.on(day), study.settings.basis)
      and (days[day].edge is :pinned) == must_start(study, day)
      and (days[day].edge is :barred)
        == not (must_start(study, day) or study.settings.spacing.allows(day))
  }
}

// The search takes a fixed parting for one more pin.
pub spec fn must_start(study: Study, day: Int) -> Bool {
  study.pins.has(day) or (study.fixed_parting() is some(parting) and parting == day)
}

spec fn is_aimed_at(day: Day, limits: Interval, basis: Basis) -> Bool {
  (day.lower.value, day.upper.value) == (limits.lower, limits.upper)
    and day.lower.scale == whole_of(limits, :lower, basis)
    and day.upper.scale == whole_of(limits, :upper, basis)
}

// What a miss is a percentage of: the range's width, or else the limit itself but at least one
// digit.
pub spec fn whole_of(limits: Interval, side: Side, basis: Basis) -> Int {
  match (basis, side) {
    (:width, _) => limits.upper - limits.lower
    (:limit, :lower) => max(limits.lower.abs(), grains_per_step)
    (:limit, :upper) => max(limits.upper.abs(), grains_per_step)
  }
}

// What the search needs to know about each day.
pub fn days_of(study: Study, sex: Sex) -> List<Day> {
  claim describes(result, study, curves_of(study, sex))

  (curves, parting) = (curves_of(study, sex), study.fixed_parting())
  List.filled_by(study.last_day() + 1, day => {
    limits = curves.on(day)
    width = limits.upper - limits.lower
    Day {
      lower: target(limits.lower, width, study.settings.basis),
      upper: target(limits.upper, width, study.settings.basis),
      edge: if parting is some(fixed) and fixed == day {
        :pinned
      } else {
        edge_on(study, Age(day))
      },
    }
  })
}

// A limit counts as at least one reported digit, so that a limit of zero has a finite miss.
fn target(value: Int, width: Int, basis: Basis) -> Target {
  Target { value, scale: if basis is :width { width } else { max(value.abs(), grains_per_step) } }
}

fn edge_on(study: Study, day: Age) -> Edge {
  if study.pins.any(pin => pin == day) { return :pinned }
  if study.settings.spacing.allows(day) { :free } else { :barred }
}

// The last day of a band. The oldest band has none, so that no age is left without limits.
pub fn Track.last_day_of(self, span: Span) -> Int? {
  if span.to == @days.size { none } else { span.to - 1 }
}

// Whether an age is from a band's first day to its last, as the table gives them.
pub spec fn Track.holds(self, span: Span, age: Int) -> Bool {
  span.from <= age and (@last_day_of(span) is not some(last) or age <= last)
}

// The position of the band that an age is in.
pub fn Track.position_of(self, age: Size) -> Size {
  // Every age in whole days falls in exactly one band.
  claim result < @bands.size
  claim every i in 0..@bands.size { @holds(@bands[i].span(), age) == (i == result) }

  prove every later in 0..@bands.size {
    every earlier in 0..later { @bands[earlier].to <= @bands[later].from }
  }

  @bands.find_where(band => age < band.to) else @bands.size - 1
}

pub fn Track.band_at(self, age: Size) -> Band { @bands[@position_of(age)] }
