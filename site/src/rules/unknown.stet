// The bands for a patient whose sex isn't recorded, which flag what either sex's band would.
import ./bands { Band, Steps }
import ./plan { Plan }

// Where the sexes' ranges don't overlap, or only touch, the higher lower limit isn't below the
// lower upper one. Such a band has no limits to give.
pub fn limits_of(band: Band) -> (Steps, Steps)? {
  if band.lower < band.upper { (band.lower, band.upper) } else { none }
}

// The higher of the sexes' lower limits at an age, and the lower of their upper ones.
pub spec fn common_limits(plan: Plan, age: Size) -> (Steps, Steps)? {
  (hers, his) = (plan.female.band_at(age), plan.male.band_at(age))
  (lower, upper) = (max(hers.lower, his.lower), min(hers.upper, his.upper))
  if lower < upper { (lower, upper) } else { none }
}

pub fn unknown_bands(plan: Plan) -> List<Band> {
  claim terminates
  claim never panics

  // If they're asked for, they run from the parting on, with no gap or overlap.
  claim result.is_empty() == (not plan.study.serves_unknown_sex() or plan.parting() is none)
  claim if not result.is_empty() {
    plan.parting() is some(start) and run_from(result, start, plan.female.days.size)
  }

  claim every band in result { has_common_limits(plan, band) }

  // A new one starts just where the limits change, or at a pin.
  claim every i in 1..result.size {
    limits_of(result[i]) != limits_of(result[i - 1]) or is_pin(plan, result[i].from)
  }

  claim every band in result {
    every pin in plan.study.pins { not (band.from < pin < band.to) }
  }

  if not plan.study.serves_unknown_sex() { return [] }
  var day = plan.parting() else return []
  var found = List<Band>()
  while day < plan.female.days.size {
    piece = common_band(plan, day)
    if found.last() is some(last)
        and limits_of(last) == limits_of(piece)
        and not is_pin(plan, day) {
      found[found.size - 1].to = piece.to
    } else {
      found.push(piece)
    }

    day = piece.to
  }

  found
}

// From this day to the next edge of either sex.
fn common_band(plan: Plan, day: Size) -> Band {
  (hers, his) = (plan.female.band_at(day), plan.male.band_at(day))
  Band {
    from: day,
    to: min(hers.to, his.to),
    lower: max(hers.lower, his.lower),
    upper: min(hers.upper, his.upper),
  }
}

fn is_pin(plan: Plan, day: Size) -> Bool { plan.study.pins.any(pin => pin == day) }

pub spec fn run_from(bands: [Band], start: Int, end: Int) -> Bool {
  (bands.last()?.to else start) == end and every i in 0..bands.size {
    bands[i].from < bands[i].to <= end
      and bands[i].from == if i == 0 { start } else { bands[i - 1].to }
  }
}

pub spec fn has_common_limits(plan: Plan, band: Band) -> Bool {
  every age: Size {
    if plan.holds(band, age) { limits_of(band) == common_limits(plan, age) }
  }
}
