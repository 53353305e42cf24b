// The table of bands as it's shown for review.
import fields
import ./age { is_words_for }
import ./amount { write_percent, write_steps }
import ./bands { Band }
import ./notes
import ./plan { Plan }
import ./sexes { Sex, Sexes }
import ./slots { Slot, a_pin_starts_a_row, position_of, rows_follow_as_one, slot_at }
import ./unknown { limits_of, unknown_bands, position_for_unknown }

// The oldest band has no `until` and no `last_day`. A row for an unknown sex has no `sex`, and
// since it has no curves, it has no `miss` and no `is_within`.
pub data Row {
  number: Int,
  from: Text,
  until: Text?,
  sex: Sexes?,
  first_day: Int,
  last_day: Int?,
  lower: Text,
  upper: Text,
  miss: Text,
  is_within: Bool?,
  is_pinned: Bool,
  note: Text,
}

pub Row is fields.Fields { writes_null = true }

// What a row without limits has in their place. A results system could take an empty cell to mean
// that nothing is flagged.
pub const flag_all = "flag all"

// The whole table. Any rows for an unknown sex come last, and are numbered on.
pub fn all_rows(plan: Plan) -> List<Row> {
  spec count = plan.row_count()
  spec bands = unknown_bands(plan)
  claim result.size == count + bands.size and result[..count] == rows(plan)
  claim every i in 0..bands.size {
    result[count + i].number == count + i + 1
      and tells_of_unknown(result[count + i], bands[i], plan)
  }

  // If they're asked for, every age is in exactly one row that's shared or for an unknown sex.
  claim every day: Size {
    if plan.study.serves_unknown_sex() {
      position_for_unknown(plan, day) < result.size and every i in 0..result.size {
        takes_unknown_sex(result[i], day) == (i == position_for_unknown(plan, day))
      }
    }
  }

  claim every i in 0..result.size { result[i].number == i + 1 }

  (counted, own) = (rows(plan), unknown_bands(plan))
  extra = List.filled_by(own.size, i => unknown_row(plan, own[i], plan.row_count() + i + 1))

  prove every day: Size {
    every i in 0..extra.size { takes_unknown_sex(extra[i], day) == plan.holds(own[i], day) }
  }

  counted + extra
}

// The rows that count toward the bands allowed.
pub fn rows(plan: Plan) -> List<Row> {
  // For each sex, every age in whole days is in exactly one row.
  claim every sex: Sex {
    every day: Size {
      any i in 0..result.size {
        every j in 0..result.size {
          (is_for(result[j], sex) and has_day(result[j], day)) == (j == i)
        }
      }
    }
  }

  // Shared rows come first, then female, then male. A test without sexes has only shared ones.
  claim every i in 1..result.size {
    result[i - 1].sex is some(earlier)
      and result[i].sex is some(later)
      and Int(earlier) <= Int(later)
  }

  claim plan.study.has_sexes() or every it in result { it.sex is some(:both) }

  // Each row says what's so of its band.
  claim result.size == plan.row_count() and every i in 0..result.size {
    result[i].number == i + 1 and tells_of(result[i], slot_at(plan, i), plan)
  }

  claim every i in 0..result.size { result[i].note == notes.note(plan, slot_at(plan, i)) }

  // No row looks better or worse than the verdict allows.
  claim result.all(it => it.is_within == some(true))
    == plan.is_within(plan.study.settings.tolerance)
  claim any it in result { it.miss == fixed_point_text(plan.worst_size(), 1) + "%" }

  // For each sex, every pin starts a row, which is marked.
  claim every sex: Sex {
    every pin in plan.study.pins {
      any it in result { is_for(it, sex) and it.first_day == pin and it.is_pinned }
    }
  }

  all = List.filled_by(plan.row_count(), i => row(plan, slot_at(plan, i), i + 1))
  prove all.size == plan.row_count()
  prove every i in 0..all.size {
    all[i].number == i + 1 and tells_of(all[i], slot_at(plan, i), plan)
  }

  prove every sex: Sex {
    every day: Size {
      position_of(plan, sex, day) < all.size and every j in 0..all.size {
        (is_for(all[j], sex) and has_day(all[j], day)) == (j == position_of(plan, sex, day))
      }
    }
  }

  prove every sex: Sex {
    every pin in plan.study.pins {
      any it in all { is_for(it, sex) and it.first_day == pin and it.is_pinned }
    }
  } by {
    a_pin_starts_a_row(plan, sex, pin)
  }

  spec (tolerance, worst) = (plan.study.settings.tolerance.units, plan.worst_size())
  prove all.all(it => it.is_within == some(true)) == plan.follows(tolerance) by {
    rows_follow_as_one(plan, tolerance)
  }

  // Every row meets the worst miss, and one that meets no less shows it.
  proof rows_follow_as_one(plan, worst)
  proof rows_follow_as_one(plan, worst - 1)
  prove plan.follows(worst) and not plan.follows(worst - 1)
  prove every i in 0..all.size {
    if not slot_at(plan, i).follows(plan, worst - 1) {
      all[i].miss == fixed_point_text(worst, 1) + "%"
    }
  } by {
    prove slot_at(plan, i).miss(plan) == worst
  }

  all
}

spec fn is_for(row: Row, sex: Sex) -> Bool { row.sex is some(sexes) and sexes.has(sex) }

pub spec fn takes_unknown_sex(row: Row, day: Int) -> Bool {
  (row.sex is none or row.sex is some(:both)) and has_day(row, day)
}

spec fn has_day(row: Row, day: Int) -> Bool {
  row.first_day <= day and (row.last_day is not some(last) or day <= last)
}

spec fn tells_of(row: Row, slot: Slot, plan: Plan) -> Bool {
  require slot.is_in(plan)

  (band, settings) = (slot.band, plan.study.settings)
  row.sex == some(slot.sex)
    and row.first_day == band.from
    and row.last_day == plan.last_day_of(band)
    and has_its_ages_in_words(row)
    and row.lower == fixed_point_text(band.lower, settings.places)
    and row.upper == fixed_point_text(band.upper, settings.places)
    and row.is_within == some(slot.follows(plan, settings.tolerance.units))
    and row.is_pinned == plan.study.pins.has(row.first_day)
    and row.miss == fixed_point_text(slot.miss(plan), 1) + "%"
}

spec fn tells_of_unknown(row: Row, band: Band, plan: Plan) -> Bool {
  require band.from < band.to <= plan.female.days.size

  places = plan.study.settings.places
  row.sex is none
    and row.first_day == band.from
    and row.last_day == plan.last_day_of(band)
    and has_its_ages_in_words(row)
    and (if band.lower < band.upper {
      row.lower == fixed_point_text(band.lower, places)
        and row.upper == fixed_point_text(band.upper, places)
    } else {
      row.lower == flag_all and row.upper == flag_all
    })
    and row.miss.is_empty()
    and row.is_within is none
    and row.is_pinned == plan.study.pins.has(row.first_day)
    and row.note == notes.unknown_note(plan, band)
}

// A row is "to under" the day after its last.
spec fn has_its_ages_in_words(row: Row) -> Bool {
  is_words_for(row.from, row.first_day) and match row.last_day {
    some(last) => row.until is some(until) and is_words_for(until, last + 1)
    none => row.until is none
  }
}

fn row(plan: Plan, slot: Slot, number: Int) -> Row {
  proved require slot.is_in(plan)
  claim result.number == number and tells_of(result, slot, plan)
  claim result.note == notes.note(plan, slot)

  miss = slot.miss(plan)
  Row {
    ..bare_row(plan, slot.band, number),
    sex: slot.sex,
    miss: write_percent(miss),
    is_within: miss <= plan.study.settings.tolerance.units,
    note: notes.note(plan, slot),
  }
}

fn unknown_row(plan: Plan, band: Band, number: Int) -> Row {
  proved require band.from < band.to <= plan.female.days.size
  claim result.number == number and tells_of_unknown(result, band, plan)

  found = Row { ..bare_row(plan, band, number), note: notes.unknown_note(plan, band) }
  if limits_of(band) is none { Row { ..found, lower: flag_all, upper: flag_all } } else { found }
}

// What a row has from its band alone.
fn bare_row(plan: Plan, band: Band, number: Int) -> Row {
  last_day = plan.last_day_of(band)
  Row {
    number,
    from: age.write(band.from),
    until: last_day.map(day => age.write(day + 1)),
    sex: none,
    first_day: band.from,
    last_day,
    lower: write_steps(band.lower, plan.study.settings.places),
    upper: write_steps(band.upper, plan.study.settings.places),
    miss: "",
    is_within: none,
    is_pinned: plan.study.pins.any(pin => pin == band.from),
    note: "",
  }
}

pub fn Row.sex_label(self) -> Str { @sex?.label else "Unknown" }

pub fn Row.ages(self) -> Text {
  claim if @until is some(until) { result == @from + " to under " + until }
  claim if @until is none {
    result == if @first_day == 0 { "all ages" } else { @from + " and over" }
  }

  match @until {
    some(until) => "{@from} to under {until}"
    none if @first_day == 0 => "all ages"
    none => "{@from} and over"
  }
}
