// The table of bands as it's copied or downloaded.
import csv
import ./plan { Plan }
import ./report { Row, all_rows }
import ./study { Study }
import ./wording

pub fn write(plan: Plan, separator: csv.Separator) -> Text {
  // The writer is given each line once, in order.
  claim before csv.Writer.write_row(_, cells) {
    lines(plan).get(csv.Writer.write_row.calls.size) == some(cells)
  }

  claim csv.Writer.write_row.calls.size == all_rows(plan).size + 1

  var out = csv.Writer.for_people(separator)
  for line in lines(plan) { out.write_row(line) }
  out.take_text()
}

// The headings, and then the rows. Each row names the test, so that it makes sense by itself.
fn lines(plan: Plan) -> List<List<Text>> {
  claim result.size == all_rows(plan).size + 1
  claim every i, row in all_rows(plan) { is_line_for(result[i + 1], result[0], row, plan.study) }

  var all: List<List<Text>> = [headings(plan.study)]
  for row in all_rows(plan) { all.push(cells_of(row, plan.study)) }
  all
}

// Only a test that has sexes has a column for them, which follows the ages.
const sex_column = 3

fn headings(study: Study) -> List<Text> {
  settings = study.settings
  var all: List<Text> = [
    "Test",
    "Band",
    "Ages",
    "First day",
    "Last day",
    "Lower",
    "Upper",
    "Unit",
    "Worst miss (of {settings.basis.label})",
    "Within {wording.tolerance(settings)}",
    "Pinned",
    "Note",
  ]
  if study.has_sexes() { all.insert(sex_column, "Sex") }
  all
}

fn cells_of(row: Row, study: Study) -> List<Text> {
  claim is_line_for(result, headings(study), row, study)

  settings = study.settings
  var all: List<Text> = [
    settings.name,
    "{row.number}",
    row.ages(),
    "{row.first_day}",
    row.last_day.map(day => "{day}") else "",
    row.limit_text(:lower),
    row.limit_text(:upper),
    settings.unit,
    if row.kind is :counted(_, miss, _) { miss } else { "" },
    if row.kind is :counted(_, _, is_within) { yes_or_no(is_within) } else { "" },
    yes_or_no(row.is_pinned),
    row.note,
  ]
  if study.has_sexes() { all.insert(sex_column, row.sex_label()) }
  prove is_line_for(all, headings(study), row, study) by {
    cases study.has_sexes(), row.kind is :unknown_sex, row.limits is :flag_all
  }

  all
}

fn yes_or_no(answer: Bool) -> Text {
  if answer { "yes" } else { "no" }
}

// Each of the row's values is under its own heading.
spec fn is_line_for(cells: [Text], heads: [Text], row: Row, study: Study) -> Bool {
  settings = study.settings
  cells.size == heads.size
    and (if study.has_sexes() {
      is_under(
        cells,
        heads,
        "Sex",
        if row.kind is :counted(sex, _, _) { sex.label } else { "Unknown" },
      )
    } else {
      cells.size == 12
    })
    and is_under(cells, heads, "Test", settings.name)
    and is_under(cells, heads, "Unit", settings.unit)
    and is_under(cells, heads, "Band", signed_decimal(row.number))
    and is_under(cells, heads, "Ages", row.ages())
    and is_under(cells, heads, "First day", signed_decimal(row.first_day))
    and is_under(
      cells,
      heads,
      "Last day",
      if row.last_day is some(day) { signed_decimal(day) } else { [] },
    )
    and is_under(
      cells,
      heads,
      "Lower",
      if row.limits is :range(lower, _) { lower } else { "flag all" },
    )
    and is_under(
      cells,
      heads,
      "Upper",
      if row.limits is :range(_, upper) { upper } else { "flag all" },
    )
    and is_under(
      cells,
      heads,
      "Worst miss",
      if row.kind is :counted(_, miss, _) { miss } else { "" },
    )
    and is_under(cells, heads, "Within", match row.kind {
      :counted(_, _, true) => "yes"
      :counted(_, _, false) => "no"
      :unknown_sex => ""
    })
    and is_under(cells, heads, "Pinned", if row.is_pinned { "yes" } else { "no" })
    and is_under(cells, heads, "Note", row.note)
}

spec fn is_under(cells: [Text], heads: [Text], title: [u8], value: [u8]) -> Bool {
  heads.find_where(head => head.starts_with(title)) is some(at)
    and at < cells.size
    and cells[at] == value
}
