// Reads reference values from rows that were copied from a spreadsheet, or from a CSV file.
import csv
import ./age { Unit }
import ./amount { Amount, Places }
import ./points { Point, Points }
import ./spaces { with_plain_spaces }
import ./study { Percent, Tolerance }

pub const most_values = 500

// What's wrong with something that was typed, as a sentence for whoever typed it.
pub data Mistake { message: Text }

pub fn read_age(text: Str, bare_unit: Unit? = none) -> age.Age {
  age.read(text, bare_unit: bare_unit) else fail Mistake {
    message: if text.is_blank() {
      "Give an age, such as 14 d, 6 mo or 12 y."
    } else {
      "“{text.trim()}” isn’t an age. Write one like 14 d, 6 mo or 12 y, up to {age.oldest_years} y."
    },
  }
}

pub fn read_amount(text: Str, name: Str) -> Amount {
  amount.read(text) else fail Mistake {
    message: if text.is_blank() {
      "The {name} is missing."
    } else {
      "“{text.trim()}” can’t be the {name}. Write a number like 1200 or 3.5, up to a million, with at most 3 decimals."
    },
  }
}

pub fn read_tolerance(text: Str) -> Tolerance? {
  typed = with_plain_spaces(text).trim()
  number = try amount.read(typed.strip_suffix("%") else typed)
  Tolerance.of(try Percent.read(number.text()))
}

pub fn read_point(age_text: Str, lower: Str, upper: Str, bare_unit: Unit? = none) -> Point {
  day = read_age(age_text, bare_unit: bare_unit)
  Point.of(day, read_amount(lower, "lower limit"), read_amount(upper, "upper limit"))
    else fail Mistake { message: "The lower limit has to be below the upper." }
}

// Each row has an age, a lower limit and an upper limit, and the first may have headings instead.
// One bad row refuses them all, so that no value is ever dropped unnoticed.
pub fn read(text: Str, bare_unit: Unit? = none) -> Points {
  var values = Points()
  for row in rows_of(text) {
    add_row(edit values, row.cells, bare_unit) catch mistake {
      fail Mistake { message: "Line {row.line_number}: {mistake.message}" }
    }
  }

  if values.list.is_empty() { fail Mistake { message: "There are no values yet." } }
  values
}

// The most decimal places that any limit is written with, in a text that `read` accepts.
pub fn written_places(text: Str) -> Places {
  rows_of(text).flat_map(row => row.cells[1..].map(cell => amount.written_places(cell))).max()
    else 0
}

data Row { line_number: Int, cells: List<Text> }

// Every line but the headings and the blank ones.
fn rows_of(text: Str) -> List<Row> {
  plain = with_plain_spaces(text).replace("\r\n", "\n").replace("\r", "\n")
  separator = csv.guess_separator(plain)
  var rows = List<Row>(), is_first = true
  for index, line in plain.lines() {
    cells = cells_of(line, separator)
    if cells.is_empty() { continue }
    if replace(edit is_first, false) and is_heading(cells) { continue }
    rows.push(Row { line_number: index + 1, cells })
  }

  rows
}

// A line's cells, without the empty ones that a spreadsheet leaves at its end.
fn cells_of(line: Str, separator: csv.Separator) -> List<Text> {
  rows = csv.rows(line, separator) catch _ { return [line] }
  var cells: List<Text> = rows.first() else []
  while cells.last() is some(last) and last.is_blank() { cells.pop() }
  cells
}

// A row that can't be read may still be values, such as "Cord blood, <5, 1,200". So a heading can
// only have numbers in it if they're percentiles, such as "2.5th", or if it begins with "Age".
fn is_heading(cells: [Text]) -> Bool {
  [first, lower, upper] = cells else return false
  if age.read(first, bare_unit: :days) is not none { return false }
  is_titled = first.trim().lower_ascii().starts_with("age") and not has_digit(first)
  [lower, upper].all(cell => {
    amount.read(cell) is none and (is_titled or not has_digit(cell) or cell.trim().ends_with("th"))
  })
}

fn has_digit(cell: Str) -> Bool { cell.bytes.any(byte => byte.is_digit()) }

fn add_row(edit values: Points, cells: [Text], bare_unit: Unit?) {
  [age_text, lower, upper] = cells else fail Mistake {
    message: "Give an age, a lower limit and an upper limit, with tabs or commas between them.",
  }

  add_value(edit values, read_point(age_text, lower, upper, bare_unit: bare_unit))
}

pub fn add_value(edit values: Points, value: Point) {
  if values.at(value.age) is not none {
    fail Mistake { message: "There’s already a value at {age.write(value.age)}." }
  }

  if values.list.size >= most_values {
    fail Mistake { message: "A study can have at most {most_values} values." }
  }

  values.put(value)
}

// Writes the values in the form that `read` takes.
pub fn write(values: Points) -> Text {
  values.list
    .map(it => "{age.write(it.age)}, {amount.write(it.lower)}, {amount.write(it.upper)}")
    .join("\n")
}

// The fewest decimal places that show every value in full.
pub fn places_of(values: Points) -> Places {
  values.list.map(it => max(amount.places_of(it.lower), amount.places_of(it.upper))).max() else 0
}
