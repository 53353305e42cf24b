// The table of bands as it's shown for review.
import fields
import ./age { is_words_for }
import ./amount { write_percent, write_steps }
import ./bands { Span, Steps }
import ./notes
import ./plan { Plan }
import ./points { Side }
import ./sexes { Sex, Sexes }
import ./slots { Slot, a_pin_starts_a_row, position_of, rows_follow_as_one, slot_at }
import ./unknown { UnknownBand, position_for_unknown, unknown_bands }

// The oldest band has no `until` and no `last_day`.
pub data Row {
  number: Int,
  kind: Kind,
  from: Text,
  until: Text?,
  first_day: Int,
  last_day: Int?,
  limits: Limits,
  is_pinned: Bool,
  note: Text,
}

// A counted row is one of the bands allowed. An unknown sex has no curves, so its rows miss
// nothing.
pub type Kind = counted(sex: Sexes, miss: Text, is_within: Bool) | unknown_sex

// A row for an unknown sex flags every result if the sexes have no range in common.
pub type Limits = range(lower: Text, upper: Text) | flag_all

pub Row is fields.Fields { writes_null = true }
pub Kind is fields.Fields
pub Limits is fields.Fields

// The whole table. Any rows for an unknown sex come last, and are numbered on.
pub fn all_rows(plan: Plan) -> List<Row> {
  spec count = plan.bands_used()
  spec bands = unknown_bands(plan)
  claim result.size == count + bands.size and result[..count] == counted_rows(plan)
  claim every i in 0..bands.size {
    result[count + i].number == count + i + 1
      and tells_of_unknown(result[count + i], bands[i], plan)
  }

  // If they're asked for, every age is in exactly one row that's shared or for an unknown sex.
  claim every day: Size {
    if plan.study.serves_unknown_sex() {
      position_for_unknown(plan, day) < result.size and every i in 0..result.size {
        takes_unknown_sex(result[i], day) == (i == position_for_unknown(plan, day))
      }
    }
  }

  claim every i in 0..result.size { result[i].number == i + 1 }

  (counted, own) = (counted_rows(plan), unknown_bands(plan))
  extra = List.filled_by(own.size, i => unknown_row(plan, own[i], plan.bands_used() + i + 1))

  prove every day: Size {
    every i in 0..extra.size {
      takes_unknown_sex(extra[i], day) == plan.holds(own[i].span, day)
    }
  }

  counted + extra
}

// The rows that count toward the bands allowed.
fn counted_rows(plan: Plan) -> List<Row> {
  // For each sex, every age in whole days is in exactly one row.
  claim every sex: Sex {
    every day: Size {
      any i in 0..result.size {
        every j in 0..result.size {
          (is_for(result[j], sex) and has_day(result[j], day)) == (j == i)
        }
      }
    }
  }

  // Shared rows come first, then female, then male. A test without sexes has only shared ones.
  claim every i in 1..result.size {
    result[i - 1].kind is :counted(earlier, _, _)
      and result[i].kind is :counted(later, _, _)
      and Int(earlier) <= Int(later)
  }

  claim plan.study.has_sexes() or every it in result { it.kind is :counted(:both, _, _) }

  // Each row says what's so of its band.
  claim result.size == plan.bands_used() and every i in 0..result.size {
    result[i].number == i + 1 and tells_of(result[i], slot_at(plan, i), plan)
  }

  claim every i in 0..result.size {
    result[i].note == notes.note(plan, slot_at(plan, i).patients())
  }

  // No row looks better or worse than the verdict allows.
  claim result.all(it => it.kind is :counted(_, _, true))
    == plan.is_within(plan.study.settings.tolerance)
  claim any it in result { shows_miss(it, plan.worst_size()) }

  // For each sex, every pin starts a row, which is marked.
  claim every sex: Sex {
    every pin in plan.study.pins {
      any it in result { is_for(it, sex) and it.first_day == pin and it.is_pinned }
    }
  }

  all = List.filled_by(plan.bands_used(), i => counted_row(plan, slot_at(plan, i), i + 1))
  prove all.size == plan.bands_used()
  prove every i in 0..all.size {
    slot_at(plan, i).band.from < slot_at(plan, i).band.to <= plan.female.days.size
  }

  prove every i in 0..all.size {
    all[i].number == i + 1 and tells_of(all[i], slot_at(plan, i), plan)
  }

  prove every sex: Sex {
    every day: Size {
      position_of(plan, sex, day) < all.size and every j in 0..all.size {
        (is_for(all[j], sex) and has_day(all[j], day)) == (j == position_of(plan, sex, day))
      }
    }
  }

  prove every sex: Sex {
    every pin in plan.study.pins {
      any it in all { is_for(it, sex) and it.first_day == pin and it.is_pinned }
    }
  } by {
    a_pin_starts_a_row(plan, sex, pin)
  }

  spec (tolerance, worst) = (plan.study.settings.tolerance.units, plan.worst_size())
  prove all.all(it => it.kind is :counted(_, _, true)) == plan.follows(tolerance) by {
    rows_follow_as_one(plan, tolerance)
  }

  // Every row meets the worst miss, and one that meets no less shows it.
  proof rows_follow_as_one(plan, worst)
  proof rows_follow_as_one(plan, worst - 1)
  prove plan.follows(worst) and not plan.follows(worst - 1)
  prove every i in 0..all.size {
    if not slot_at(plan, i).follows(plan, worst - 1) { shows_miss(all[i], worst) }
  } by {
    prove slot_at(plan, i).miss(plan) == worst
  }

  all
}

spec fn is_for(row: Row, sex: Sex) -> Bool { row.kind is :counted(sexes, _, _) and sexes.has(sex) }

spec fn shows_miss(row: Row, tenths: Int) -> Bool {
  row.kind is :counted(_, miss, _) and miss == fixed_point_text(tenths, 1) + "%"
}

spec fn shows_limits(row: Row, lower: Int, upper: Int, plan: Plan) -> Bool {
  row.limits is :range(shown_lower, shown_upper)
    and shown_lower == fixed_point_text(lower, plan.study.settings.places)
    and shown_upper == fixed_point_text(upper, plan.study.settings.places)
}

pub spec fn takes_unknown_sex(row: Row, day: Int) -> Bool {
  (row.kind is :unknown_sex | :counted(:both, _, _)) and has_day(row, day)
}

spec fn has_day(row: Row, day: Int) -> Bool {
  row.first_day <= day and (row.last_day is not some(last) or day <= last)
}

spec fn tells_of(row: Row, slot: Slot, plan: Plan) -> Bool {
  require slot.is_in(plan)

  band = slot.band
  row.kind is :counted(sex, _, is_within)
    and sex == slot.sex
    and is_within == slot.follows(plan, plan.study.settings.tolerance.units)
    and shows_miss(row, slot.miss(plan))
    and shows_limits(row, band.lower, band.upper, plan)
    and tells_of_days(row, band.span(), plan)
}

spec fn tells_of_unknown(row: Row, band: UnknownBand, plan: Plan) -> Bool {
  require band.span.from < band.span.to <= plan.female.days.size

  row.kind is :unknown_sex
    and (match band.range {
      some(range) => shows_limits(row, range.lower, range.upper, plan)
      none => row.limits is :flag_all
    })
    and tells_of_days(row, band.span, plan)
    and row.note == notes.unknown_note(plan, band)
}

spec fn tells_of_days(row: Row, span: Span, plan: Plan) -> Bool {
  row.first_day == span.from
    and row.last_day == plan.last_day_of(span)
    and has_its_ages_in_words(row)
    and row.is_pinned == any pin in plan.study.pins { pin == row.first_day }
}

// A row is "to under" the day after its last.
spec fn has_its_ages_in_words(row: Row) -> Bool {
  is_words_for(row.from, row.first_day) and match row.last_day {
    some(last) => row.until is some(until) and is_words_for(until, last + 1)
    none => row.until is none
  }
}

fn counted_row(plan: Plan, slot: Slot, number: Int) -> Row {
  proved require slot.is_in(plan)
  claim result.number == number and tells_of(result, slot, plan)
  claim result.note == notes.note(plan, slot.patients())

  miss = slot.miss(plan)
  kind = Kind.counted(slot.sex, write_percent(miss), miss <= plan.study.settings.tolerance.units)
  limits = written(slot.band.lower, slot.band.upper, plan)
  row(plan, slot.band.span(), number, kind, limits, notes.note(plan, slot.patients()))
}

fn unknown_row(plan: Plan, band: UnknownBand, number: Int) -> Row {
  proved require band.span.from < band.span.to <= plan.female.days.size
  claim result.number == number and tells_of_unknown(result, band, plan)

  limits = band.range.map(range => written(range.lower, range.upper, plan)) else :flag_all
  row(plan, band.span, number, :unknown_sex, limits, notes.unknown_note(plan, band))
}

fn written(lower: Steps, upper: Steps, plan: Plan) -> Limits {
  places = plan.study.settings.places
  :range(write_steps(lower, places), write_steps(upper, places))
}

fn row(plan: Plan, span: Span, number: Int, kind: Kind, limits: Limits, note: Str) -> Row {
  last_day = plan.last_day_of(span)
  Row {
    number,
    kind,
    from: age.write(span.from),
    until: last_day.map(day => age.write(day + 1)),
    first_day: span.from,
    last_day,
    limits,
    is_pinned: plan.study.pins.any(pin => pin == span.from),
    note,
  }
}

pub fn Row.sex_label(self) -> Str {
  if @kind is :counted(sex, _, _) { sex.label } else { "Unknown" }
}

// A results system could take an empty cell to mean that nothing is flagged.
pub fn Row.limit_text(self, side: Side) -> Text {
  :range(lower, upper) = @limits else return "flag all"
  if side is :lower { lower } else { upper }
}

pub fn Row.ages(self) -> Text {
  claim if @until is some(until) { result == @from + " to under " + until }
  claim if @until is none {
    result == if @first_day == 0 { "all ages" } else { @from + " and over" }
  }

  match @until {
    some(until) => "{@from} to under {until}"
    none if @first_day == 0 => "all ages"
    none => "{@from} and over"
  }
}
