// The table of bands as it's shown for review, and as it's exported.
import csv
import fields
import ./age
import ./amount { write_percent, write_steps }
import ./bands { worst_of_band }
import ./plan { Plan }
import ./wording

// The oldest band has no `until` and no `last_day`.
pub data Row {
  number: Int,
  from: Text,
  until: Text?,
  first_day: Int,
  last_day: Int?,
  lower: Text,
  upper: Text,
  miss: Text,
  is_within: Bool,
  is_pinned: Bool,
}

pub Row is fields.Fields { writes_null = true }

pub fn rows(plan: Plan) -> List<Row> {
  // Every age in whole days is in exactly one row.
  claim every day: Size {
    any i in 0..result.size {
      every j in 0..result.size { has_day(result[j], day) == (j == i) }
    }
  }

  // Each row has its band's limits.
  claim result.size == plan.bands.size and every i, band in plan.bands {
    result[i].lower == write_steps(band.lower, plan.study.settings.places)
      and result[i].upper == write_steps(band.upper, plan.study.settings.places)
  }

  all = List.filled_by(plan.bands.size, i => row(plan, i))
  prove every day: Size {
    every j in 0..all.size { has_day(all[j], day) == (j == plan.position_of(day)) }
  }

  all
}

spec fn has_day(row: Row, day: Int) -> Bool {
  row.first_day <= day and (row.last_day is not some(last) or day <= last)
}

fn row(plan: Plan, position: Size) -> Row {
  band = plan.bands[position]
  last_day = plan.last_day_of(band)
  miss = worst_of_band(plan.days, band).size
  Row {
    number: position + 1,
    from: age.write(band.from),
    until: last_day.map(day => age.write(day + 1)),
    first_day: band.from,
    last_day,
    lower: write_steps(band.lower, plan.study.settings.places),
    upper: write_steps(band.upper, plan.study.settings.places),
    miss: write_percent(miss),
    is_within: miss <= plan.study.settings.tolerance.units,
    is_pinned: plan.days[band.from].edge is :pinned,
  }
}

pub fn Row.ages(self) -> Text {
  match @until {
    some(until) => "{@from} to under {until}"
    none if @first_day == 0 => "all ages"
    none => "{@from} and over"
  }
}

// The table for a spreadsheet. Each row names the test, so that it makes sense by itself.
pub fn export(plan: Plan, separator: csv.Separator) -> Text {
  settings = plan.study.settings
  var out = csv.Writer.for_people(separator)
  out.write_row([
    "Test", "Band", "Ages", "First day", "Last day", "Lower", "Upper", "Unit",
    "Worst miss (of {settings.basis.label})", "Within {wording.tolerance(settings)}", "Pinned",
  ])
  for it in rows(plan) {
    out.write_row([
      settings.name, "{it.number}", it.ages(), "{it.first_day}",
      it.last_day.map(day => "{day}") else "", it.lower, it.upper, settings.unit, it.miss,
      yes_or_no(it.is_within), yes_or_no(it.is_pinned),
    ])
  }

  out.take_text()
}

fn yes_or_no(answer: Bool) -> Text {
  if answer { "yes" } else { "no" }
}
