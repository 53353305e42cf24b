// The bands for a patient whose sex isn't recorded, which flag what either sex's band would.
import ./bands { Band, Steps, is_band }
import ./plan { Plan }
import ./slots { position_of, rows_are_shared_until_the_parting, slot_at }

// Where the sexes' ranges don't overlap, or only touch, the higher lower limit isn't below the
// lower upper one. Such a band has no limits to give.
pub fn limits_of(band: Band) -> (Steps, Steps)? {
  if band.lower < band.upper { (band.lower, band.upper) } else { none }
}

// The higher of the sexes' lower limits at an age, and the lower of their upper ones.
pub spec fn common_limits(plan: Plan, age: Size) -> (Steps, Steps)? {
  (hers, his) = (plan.female.band_at(age), plan.male.band_at(age))
  (lower, upper) = (max(hers.lower, his.lower), min(hers.upper, his.upper))
  if lower < upper { (lower, upper) } else { none }
}

pub fn unknown_bands(plan: Plan) -> List<Band> {
  claim terminates
  claim never panics

  // If they're asked for, they run from the parting on, with no gap or overlap.
  claim result.is_empty() == (not plan.study.serves_unknown_sex() or plan.parting() is none)
  claim if not result.is_empty() {
    plan.parting() is some(start) and run_from(result, start, plan.female.days.size)
  }

  claim every band in result { has_common_limits(plan, band) }

  // A new one starts just where the limits change, or at a pin.
  claim every i in 1..result.size {
    limits_of(result[i]) != limits_of(result[i - 1])
      or any pin in plan.study.pins { pin == result[i].from }
  }

  claim every band in result { has_no_pin_inside(plan, band) }

  if not plan.study.serves_unknown_sex() { return [] }
  start = plan.parting() else return []
  var day = start, found = List<Band>()
  while day < plan.female.days.size {
    invariant day <= plan.female.days.size and run_from(found, start, day)
    invariant every band in found {
      has_common_limits(plan, band) and has_no_pin_inside(plan, band)
    }

    piece = common_band(plan, day)
    if found.last() is some(last)
        and limits_of(last) == limits_of(piece)
        and not is_pin(plan, day) {
      prove has_common_limits(plan, Band { ..last, to: piece.to })
      prove has_no_pin_inside(plan, Band { ..last, to: piece.to })
      found[found.size - 1].to = piece.to
    } else {
      found.push(piece)
    }

    day = piece.to
  }

  found
}

// From this day to the next edge of either sex.
fn common_band(plan: Plan, day: Size) -> Band {
  proved require day < plan.female.days.size
  claim result.from == day < result.to <= plan.female.days.size
  claim has_common_limits(plan, result) and has_no_pin_inside(plan, result)

  (hers, his) = (plan.female.band_at(day), plan.male.band_at(day))
  prove hers.from <= day < hers.to and is_band(plan.female.days, hers)
  prove every pin in plan.study.pins { plan.female.days[pin].edge is :pinned }
  Band {
    from: day,
    to: min(hers.to, his.to),
    lower: max(hers.lower, his.lower),
    upper: min(hers.upper, his.upper),
  }
}

fn is_pin(plan: Plan, day: Size) -> Bool { plan.study.pins.any(pin => pin == day) }

spec fn has_no_pin_inside(plan: Plan, band: Band) -> Bool {
  every pin in plan.study.pins { not (band.from < pin < band.to) }
}

pub spec fn run_from(bands: [Band], start: Int, end: Int) -> Bool {
  (bands.last()?.to else start) == end and every i in 0..bands.size {
    bands[i].from < bands[i].to <= end
      and bands[i].from == if i == 0 { start } else { bands[i - 1].to }
  }
}

pub spec fn has_common_limits(plan: Plan, band: Band) -> Bool {
  every age: Size {
    if plan.holds(band, age) { limits_of(band) == common_limits(plan, age) }
  }
}

// The position in the whole table of the row that an unknown sex is in. Before the parting, that's
// a shared row.
pub fn position_for_unknown(plan: Plan, age: Size) -> Int {
  proved require plan.study.serves_unknown_sex()
  spec count = plan.bands_used()
  spec bands = unknown_bands(plan)
  claim 0 <= result < count + bands.size
  claim every i in 0..count {
    (slot_at(plan, i).sex is :both and plan.holds(slot_at(plan, i).band, age)) == (i == result)
  }

  claim every i in 0..bands.size { plan.holds(bands[i], age) == (count + i == result) }

  own = unknown_bands(plan)
  proof rows_are_shared_until_the_parting(plan, age)
  prove every later in 0..own.size {
    every earlier in 0..later { own[earlier].to <= own[later].from }
  }

  prove every i in 0..own.size { own[0].from <= own[i].from }
  match own.find_last_where(band => band.from <= age) {
    some(at) => plan.bands_used() + at
    none => position_of(plan, :female, age)
  }
}
