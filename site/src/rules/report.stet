// The table of bands as it's shown for review.
import fields
import ./age { is_words_for }
import ./amount { write_percent, write_steps }
import ./bands { Band, follows, is_miss_of, worst_of_band }
import ./notes { is_note_for }
import ./plan { Plan }

// The oldest band has no `until` and no `last_day`.
pub data Row {
  number: Int,
  from: Text,
  until: Text?,
  first_day: Int,
  last_day: Int?,
  lower: Text,
  upper: Text,
  miss: Text,
  is_within: Bool,
  is_pinned: Bool,
  note: Text,
}

pub Row is fields.Fields { writes_null = true }

pub fn rows(plan: Plan) -> List<Row> {
  // Every age in whole days is in exactly one row.
  claim every day: Size {
    any i in 0..result.size {
      every j in 0..result.size { has_day(result[j], day) == (j == i) }
    }
  }

  // Each row says what's so of its band.
  claim result.size == plan.female.bands.size and every i, band in plan.female.bands {
    result[i].number == i + 1 and tells_of(result[i], band, plan)
  }

  // No row looks better or worse than the verdict allows.
  claim result.all(it => it.is_within) == plan.is_within(plan.study.settings.tolerance)
  claim any it in result { it.miss == fixed_point_text(plan.female.worst.size, 1) + "%" }

  // Every pin starts a row, which is marked.
  claim every pin in plan.study.pins {
    any it in result { it.first_day == pin and it.is_pinned }
  }

  all = List.filled_by(plan.female.bands.size, i => row(plan, i))
  prove every day: Size {
    every j in 0..all.size { has_day(all[j], day) == (j == plan.female.position_of(day)) }
  }

  // The row that has the worst day shows the worst miss.
  prove every i, band in plan.female.bands {
    if is_miss_of(plan.female.days, band, plan.female.worst) {
      all[i].miss == fixed_point_text(plan.female.worst.size, 1) + "%"
    }
  } by {
    prove not follows(plan.female.days, band, plan.female.worst.size - 1)
  }

  all
}

spec fn has_day(row: Row, day: Int) -> Bool {
  row.first_day <= day and (row.last_day is not some(last) or day <= last)
}

spec fn tells_of(row: Row, band: Band, plan: Plan) -> Bool {
  settings = plan.study.settings
  row.first_day == band.from
    and row.last_day == plan.female.last_day_of(band)
    and has_its_ages_in_words(row)
    and row.lower == fixed_point_text(band.lower, settings.places)
    and row.upper == fixed_point_text(band.upper, settings.places)
    and row.is_within == follows(plan.female.days, band, settings.tolerance.units)
    and row.is_pinned == plan.study.pins.has(row.first_day)
    and is_note_for(row.note, plan, band)
    and any tenths: Int {
      row.miss == fixed_point_text(tenths, 1) + "%"
        and follows(plan.female.days, band, tenths)
        and not follows(plan.female.days, band, tenths - 1)
    }
}

// A row is "to under" the day after its last.
spec fn has_its_ages_in_words(row: Row) -> Bool {
  is_words_for(row.from, row.first_day) and match row.last_day {
    some(last) => row.until is some(until) and is_words_for(until, last + 1)
    none => row.until is none
  }
}

fn row(plan: Plan, position: Size) -> Row {
  proved require position < plan.female.bands.size
  claim result.number == position + 1 and tells_of(result, plan.female.bands[position], plan)

  band = plan.female.bands[position]
  last_day = plan.female.last_day_of(band)
  miss = worst_of_band(plan.female.days, band).size
  Row {
    number: position + 1,
    from: age.write(band.from),
    until: last_day.map(day => age.write(day + 1)),
    first_day: band.from,
    last_day,
    lower: write_steps(band.lower, plan.study.settings.places),
    upper: write_steps(band.upper, plan.study.settings.places),
    miss: write_percent(miss),
    is_within: miss <= plan.study.settings.tolerance.units,
    is_pinned: plan.female.days[band.from].edge is :pinned,
    note: notes.note(plan, band),
  }
}

pub fn Row.ages(self) -> Text {
  claim if @until is some(until) { result == @from + " to under " + until }
  claim if @until is none {
    result == if @first_day == 0 { "all ages" } else { @from + " and over" }
  }

  match @until {
    some(until) => "{@from} to under {until}"
    none if @first_day == 0 => "all ages"
    none => "{@from} and over"
  }
}
