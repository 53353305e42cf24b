// The table of bands as it's shown for review.
import fields
import ./age { is_words_for }
import ./amount { write_percent, write_steps }
import ./bands { is_miss_of }
import ./notes { is_note_for }
import ./plan { Plan }
import ./sexes { Sex, Sexes }
import ./slots { Slot, position_of, slot_at }

// The oldest band has no `until` and no `last_day`.
pub data Row {
  number: Int,
  from: Text,
  until: Text?,
  sex: Sexes,
  first_day: Int,
  last_day: Int?,
  lower: Text,
  upper: Text,
  miss: Text,
  is_within: Bool,
  is_pinned: Bool,
  note: Text,
}

pub Row is fields.Fields { writes_null = true }

pub fn rows(plan: Plan) -> List<Row> {
  // For each sex, every age in whole days is in exactly one row.
  claim every sex: Sex {
    every day: Size {
      any i in 0..result.size {
        every j in 0..result.size {
          (result[j].sex.has(sex) and has_day(result[j], day)) == (j == i)
        }
      }
    }
  }

  // Shared rows come first, then female, then male. A test without sexes has only shared ones.
  claim every i in 1..result.size { Int(result[i - 1].sex) <= Int(result[i].sex) }
  claim plan.study.has_sexes() or every it in result { it.sex is :both }

  // Each row says what's so of its band.
  claim result.size == plan.row_count() and every i in 0..result.size {
    result[i].number == i + 1 and tells_of(result[i], slot_at(plan, i), plan)
  }

  // No row looks better or worse than the verdict allows.
  claim result.all(it => it.is_within) == plan.is_within(plan.study.settings.tolerance)
  claim any it in result { it.miss == fixed_point_text(plan.worst_size(), 1) + "%" }

  // For each sex, every pin starts a row, which is marked.
  claim every sex: Sex {
    every pin in plan.study.pins {
      any it in result { it.sex.has(sex) and it.first_day == pin and it.is_pinned }
    }
  }

  List.filled_by(plan.row_count(), i => row(plan, i))
}

spec fn has_day(row: Row, day: Int) -> Bool {
  row.first_day <= day and (row.last_day is not some(last) or day <= last)
}

spec fn tells_of(row: Row, slot: Slot, plan: Plan) -> Bool {
  (band, settings) = (slot.band, plan.study.settings)
  row.sex == slot.sex
    and row.first_day == band.from
    and row.last_day == plan.last_day_of(band)
    and has_its_ages_in_words(row)
    and row.lower == fixed_point_text(band.lower, settings.places)
    and row.upper == fixed_point_text(band.upper, settings.places)
    and row.is_within == slot.follows(plan, settings.tolerance.units)
    and row.is_pinned == plan.study.pins.has(row.first_day)
    and is_note_for(row.note, plan, slot)
    and any tenths: Int {
      row.miss == fixed_point_text(tenths, 1) + "%"
        and slot.follows(plan, tenths)
        and not slot.follows(plan, tenths - 1)
    }
}

// A row is "to under" the day after its last.
spec fn has_its_ages_in_words(row: Row) -> Bool {
  is_words_for(row.from, row.first_day) and match row.last_day {
    some(last) => row.until is some(until) and is_words_for(until, last + 1)
    none => row.until is none
  }
}

fn row(plan: Plan, position: Size) -> Row {
  proved require position < plan.row_count()
  claim result.number == position + 1 and tells_of(result, slot_at(plan, position), plan)

  slot = slot_at(plan, position)
  band = slot.band
  last_day = plan.last_day_of(band)
  miss = slot.miss(plan)
  Row {
    number: position + 1,
    from: age.write(band.from),
    until: last_day.map(day => age.write(day + 1)),
    sex: slot.sex,
    first_day: band.from,
    last_day,
    lower: write_steps(band.lower, plan.study.settings.places),
    upper: write_steps(band.upper, plan.study.settings.places),
    miss: write_percent(miss),
    is_within: miss <= plan.study.settings.tolerance.units,
    is_pinned: plan.study.pins.any(pin => pin == band.from),
    note: notes.note(plan, slot),
  }
}

pub fn Row.ages(self) -> Text {
  claim if @until is some(until) { result == @from + " to under " + until }
  claim if @until is none {
    result == if @first_day == 0 { "all ages" } else { @from + " and over" }
  }

  match @until {
    some(until) => "{@from} to under {until}"
    none if @first_day == 0 => "all ages"
    none => "{@from} and over"
  }
}
