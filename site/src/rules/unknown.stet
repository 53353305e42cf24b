// The bands for a patient whose sex isn't recorded, which flag what either sex's band would.
import ./bands { Span, Steps, is_band }
import ./plan { Plan }
import ./slots { position_of, rows_are_shared_until_the_parting, slot_at }

pub data Range { lower: Steps, upper: Steps } where lower < upper

pub fn Range.between(lower: Steps, upper: Steps) -> Range? {
  if lower < upper { Range { lower, upper } } else { none }
}

// It has no range where the sexes' ranges don't overlap, or only touch.
pub data UnknownBand { span: Span, range: Range? }

// The higher of the sexes' lower limits at an age, and the lower of their upper ones.
pub spec fn common_limits(plan: Plan, age: Size) -> Range? {
  (hers, his) = (plan.female.band_at(age), plan.male.band_at(age))
  (lower, upper) = (max(hers.lower, his.lower), min(hers.upper, his.upper))
  if lower < upper { Range { lower, upper } } else { none }
}

pub fn unknown_bands(plan: Plan) -> List<UnknownBand> {
  claim terminates
  claim never panics

  // If they're asked for, they run from the parting on, with no gap or overlap.
  claim result.is_empty() == (not plan.study.serves_unknown_sex() or plan.parting() is none)
  claim if not result.is_empty() {
    plan.parting() is some(start) and run_from(result, start, plan.female.days.size)
  }

  claim every band in result { has_common_limits(plan, band) }

  // A new one starts just where the limits change, or at a pin.
  claim every i in 1..result.size {
    result[i].range != result[i - 1].range
      or any pin in plan.study.pins { pin == result[i].span.from }
  }

  claim every band in result { has_no_pin_inside(plan, band) }

  if not plan.study.serves_unknown_sex() { return [] }
  start = plan.parting() else return []
  var day = start, found = List<UnknownBand>()
  while day < plan.female.days.size {
    invariant day <= plan.female.days.size and run_from(found, start, day)
    invariant every band in found {
      has_common_limits(plan, band) and has_no_pin_inside(plan, band)
    }

    piece = common_band(plan, day)
    if found.last() is some(last) and last.range == piece.range and not is_pin(plan, day) {
      longer = UnknownBand { ..last, span: Span { from: last.span.from, to: piece.span.to } }
      prove has_common_limits(plan, longer) and has_no_pin_inside(plan, longer)
      found[found.size - 1] = longer
    } else {
      found.push(piece)
    }

    day = piece.span.to
  }

  found
}

// From this day to the next edge of either sex.
fn common_band(plan: Plan, day: Size) -> UnknownBand {
  proved require day < plan.female.days.size
  claim result.span.from == day < result.span.to <= plan.female.days.size
  claim has_common_limits(plan, result) and has_no_pin_inside(plan, result)

  (hers, his) = (plan.female.band_at(day), plan.male.band_at(day))
  prove hers.from <= day < hers.to and is_band(plan.female.days, hers)
  prove every pin in plan.study.pins { plan.female.days[pin].edge is :pinned }
  UnknownBand {
    span: Span { from: day, to: min(hers.to, his.to) },
    range: Range.between(max(hers.lower, his.lower), min(hers.upper, his.upper)),
  }
}

fn is_pin(plan: Plan, day: Size) -> Bool { plan.study.pins.any(pin => pin == day) }

spec fn has_no_pin_inside(plan: Plan, band: UnknownBand) -> Bool {
  every pin in plan.study.pins { not (band.span.from < pin < band.span.to) }
}

pub spec fn run_from(bands: [UnknownBand], start: Int, end: Int) -> Bool {
  (bands.last()?.span.to else start) == end and every i in 0..bands.size {
    bands[i].span.from < bands[i].span.to <= end
      and bands[i].span.from == if i == 0 { start } else { bands[i - 1].span.to }
  }
}

pub spec fn has_common_limits(plan: Plan, band: UnknownBand) -> Bool {
  every age: Size {
    if plan.holds(band.span, age) { band.range == common_limits(plan, age) }
  }
}

// The position in the whole table of the row that an unknown sex is in. Before the parting, that's
// a shared row.
pub fn position_for_unknown(plan: Plan, age: Size) -> Int {
  proved require plan.study.serves_unknown_sex()
  spec count = plan.bands_used()
  spec bands = unknown_bands(plan)
  claim 0 <= result < count + bands.size
  claim every i in 0..count {
    (slot_at(plan, i).sex is :both and plan.holds(slot_at(plan, i).band.span(), age))
      == (i == result)
  }

  claim every i in 0..bands.size { plan.holds(bands[i].span, age) == (count + i == result) }

  own = unknown_bands(plan)
  proof rows_are_shared_until_the_parting(plan, age)
  prove every later in 0..own.size {
    every earlier in 0..later { own[earlier].span.to <= own[later].span.from }
  }

  prove every i in 0..own.size { own[0].span.from <= own[i].span.from }
  match own.find_last_where(band => band.span.from <= age) {
    some(at) => plan.bands_used() + at
    none => position_of(plan, :female, age)
  }
}
