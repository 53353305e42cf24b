// Reads reference values from rows that were copied from a spreadsheet, or from a CSV file.
import csv
import ./age { Unit }
import ./amount { Amount, Places }
import ./points { Point, Points }
import ./sexes { Sexes }
import ./spaces { with_plain_spaces }
import ./study { Percent, Tolerance }

pub const most_values = 500

// What's wrong with something that was typed, as a sentence for whoever typed it.
pub data Mistake { message: Text }

pub fn read_age(text: Str, bare_unit: Unit? = none) -> age.Age {
  age.read(text, bare_unit: bare_unit) else fail Mistake {
    message: if text.is_blank() {
      "Give an age, such as 14 d, 6 mo or 12 y."
    } else {
      "“{text.trim()}” isn’t an age. Write one like 14 d, 6 mo or 12 y, up to {age.oldest_years} y."
    },
  }
}

pub fn read_amount(text: Str, name: Str) -> Amount {
  amount.read(text) else fail Mistake {
    message: if text.is_blank() {
      "The {name} is missing."
    } else {
      "“{text.trim()}” can’t be the {name}. Write a number like 1200 or 3.5, up to a million, with at most 3 decimals."
    },
  }
}

pub fn read_tolerance(text: Str) -> Tolerance? {
  typed = with_plain_spaces(text).trim()
  number = try amount.read(typed.strip_suffix("%") else typed)
  Tolerance.of(try Percent.read(number.text()))
}

pub fn read_sex(text: Str) -> Sexes {
  match with_plain_spaces(text).trim().lower_ascii() {
    "" | "both" => :both
    "f" | "female" => :female
    "m" | "male" => :male
    else => fail Mistake { message: "“{text.trim()}” isn’t a sex. Write F, M or both." }
  }
}

pub fn read_point(
  age_text: Str,
  sex: Sexes,
  lower: Str,
  upper: Str,
  bare_unit: Unit? = none,
) -> Point {
  day = read_age(age_text, bare_unit: bare_unit)
  Point.of(day, read_amount(lower, "lower limit"), read_amount(upper, "upper limit"), sex: sex)
    else fail Mistake { message: "The lower limit has to be below the upper." }
}

// Each row has an age, perhaps a sex, and two limits, and the first may have headings instead.
// One bad row refuses them all, so that no value is ever dropped unnoticed.
pub fn read(text: Str, bare_unit: Unit? = none) -> Points {
  var values = Points()
  for row in rows_of(text) {
    add_row(edit values, row.cells, bare_unit) catch mistake {
      fail Mistake { message: "Line {row.line_number}: {mistake.message}" }
    }
  }

  if values.list.is_empty() { fail Mistake { message: "There are no values yet." } }
  values
}

// The most decimal places that any limit is written with, in a text that `read` accepts.
pub fn written_places(text: Str) -> Places {
  limits = rows_of(text).flat_map(row => row.cells[row.cells.size - 2..])
  limits.map(cell => amount.written_places(cell)).max() else 0
}

data Row { line_number: Int, cells: List<Text> }

// Every line but the headings and the blank ones.
fn rows_of(text: Str) -> List<Row> {
  plain = with_plain_spaces(text).replace("\r\n", "\n").replace("\r", "\n")
  separator = separator_of(plain)
  var rows = List<Row>(), is_first = true
  for index, line in plain.lines() {
    cells = cells_of(line, separator)
    if cells.is_empty() { continue }
    if replace(edit is_first, false) and is_heading(cells) { continue }
    rows.push(Row { line_number: index + 1, cells })
  }

  rows
}

// Rows with and without a sex have different lengths, and then a guess can go to the decimal
// commas.
fn separator_of(text: Str) -> csv.Separator {
  guess = csv.guess_separator(text)
  [guess, '\t', ';'].first_where(separator => text.lines().any(line => {
    cells_of(line, separator) is [first, _, _, ..] and age.read(first, bare_unit: :days) is not none
  })) else guess
}

// A line's cells, without the empty ones that a spreadsheet leaves at its end.
fn cells_of(line: Str, separator: csv.Separator) -> List<Text> {
  rows = csv.rows(line, separator) catch _ { return [line] }
  var cells: List<Text> = rows.first() else []
  while cells.last() is some(last) and last.is_blank() { cells.pop() }
  cells
}

// A row that can't be read may still be values, such as "Cord blood, <5, 1,200". So a heading can
// only have numbers in it if they're percentiles, such as "2.5th", or if it begins with "Age".
fn is_heading(cells: [Text]) -> Bool {
  if cells.size is not 3 | 4 { return false }
  first = cells[0]
  if age.read(first, bare_unit: :days) is not none { return false }
  is_titled = first.trim().lower_ascii().starts_with("age") and not has_digit(first)
  cells[1..].all(cell => {
    amount.read(cell) is none and (is_titled or not has_digit(cell) or cell.trim().ends_with("th"))
  })
}

fn has_digit(cell: Str) -> Bool { cell.bytes.any(byte => byte.is_digit()) }

fn add_row(edit values: Points, cells: [Text], bare_unit: Unit?) {
  if cells.size is not 3 | 4 {
    fail Mistake {
      message: "Give an age, a sex if there is one, a lower limit and an upper limit, with tabs or commas between them.",
    }
  }

  // "6 mo, 1,200, 1400" has four cells too.
  sex = if cells.size == 3 {
    Sexes.both
  } else {
    read_sex(cells[1]) catch mistake {
      fail Mistake {
        message: "{mistake.message} A row of four cells is read as age, sex, lower and upper.",
      }
    }
  }

  (lower, upper) = (cells[cells.size - 2], cells[cells.size - 1])
  add_value(edit values, read_point(cells[0], sex, lower, upper, bare_unit: bare_unit))
}

pub fn add_value(edit values: Points, value: Point) {
  if values.at(value.age, sex: value.sex) is some(taken) {
    fail Mistake {
      message: "There’s already a {taken.sex.qualify("value")} at {age.write(value.age)}.",
    }
  }

  if values.list.size >= most_values {
    fail Mistake { message: "A study can have at most {most_values} values." }
  }

  values.put(value)
}

// Writes the values in the form that `read` takes.
pub fn write(values: Points) -> Text {
  has_sexes = values.has_sexes()
  lines = values.list.map(it => {
    sex = if has_sexes { "{it.sex.name}, " } else { "" }
    "{age.write(it.age)}, {sex}{amount.write(it.lower)}, {amount.write(it.upper)}"
  })

  lines.join("\n")
}

// The fewest decimal places that show every value in full.
pub fn places_of(values: Points) -> Places {
  values.list.map(it => max(amount.places_of(it.lower), amount.places_of(it.upper))).max() else 0
}
