import ./amount { Exact }
import ./helpers { Space, point, points_of, without_sexes }

fn complaint(text: Str) -> Text {
  _ = read(text) catch mistake { return mistake.message }
  "none"
}

test "rows are read with tabs, commas or semicolons, in any order" {
  text = each(
    "Age\tLower\tUpper\r\n1 y\t3,5\t5\t\r\n\r\nbirth\t4\t6.25\r\n",
    "\"1 y\", 3.5, 5\n0, 4, 6.25",
    "Alter;2.5th;97.5th\n1y;3,5;5\n0;4;6,25",
  )
  expect read(text).list == [point(0, 4, 6.25), point(365, 3.5, 5)]
  expect places_of(read(text)) == 2
}

test "a sex is read in any capitals, and none means both" {
  (word, sex) = each(
    ("F", Sexes.female),
    ("f", Sexes.female),
    ("FeMale", Sexes.female),
    ("m", Sexes.male),
    ("MALE", Sexes.male),
    ("Both", Sexes.both),
    ("", Sexes.both),
    ("\u{a0}", Sexes.both),
  )
  expect read("1 y, {word}, 2.0, 3\n0, 4, 5").list == [point(0, 4, 5), point(365, 2, 3, sex: sex)]
  expect written_places("1 y, {word}, 2.0, 3") == 1
}

test "rows with and without a sex can have decimal commas" {
  text = "birth;3,5;5,5\n1 y;F;3,5;5,5".replace(";", each(";", "\t"))
  expect read(text).list == [point(0, 3.5, 5.5), point(365, 3.5, 5.5, sex: :female)]
}

test "any other sex is refused, and so is a second value for a sex at one age" {
  for word in ["X", "fem", "girls", "B", "F/M", "1"] {
    expect complaint("birth, 10, 20\n5 y, {word}, 10, 20")
      .starts_with("Line 2: “{word}” isn’t a sex.")
  }

  expect complaint("6 mo, 1,200, 1400")
    == "Line 1: “1” isn’t a sex. Write F, M or both. A row of four cells is read as age, sex, lower and upper."
  expect complaint("5 y, 10, 20\n5 y, F, 10, 20") == "Line 2: There’s already a value at 5 y."
  expect complaint("5 y, M, 10, 20\n5 y, {each("M", "")}, 10, 20")
    == "Line 2: There’s already a male value at 5 y."
  expect complaint("5 y, M, 10, 20\n5 y, F, 10, 20") == "none"
}

test "bare ages take the unit that was chosen" {
  expect read("2, 1, 5\n3 d, 1, 5", bare_unit: :months).list == [point(3, 1, 5), point(60, 1, 5)]
}

test "a bad row is named, and isn't taken for a heading" {
  expect complaint("1 y, 1, 2\n\n2 y, 5, 5") == "Line 3: The lower limit has to be below the upper."
  expect complaint("1 y, 1, 2\n12 mo, 3, 4") == "Line 2: There’s already a value at 1 y."
  expect complaint("1 y, , 2") == "Line 1: The lower limit is missing."
  expect complaint("newborn, 1, 2\n1 y, 1, 2").starts_with("Line 1: “newborn” isn’t an age.")
  expect complaint("1 y, low, high").starts_with("Line 1: “low” can’t be the lower limit.")
  expect complaint("1 y, 1, 2, 3").starts_with("Line 1: “1” isn’t a sex.")
  expect complaint(each("1 y, 1", "1 y, F, 1, 2, 3")).starts_with("Line 1: Give an age, a sex if")
  expect complaint("Age, Low, High\n") == "There are no values yet."
}

test "a first row isn't taken for a heading just because none of it can be read" {
  expect complaint("Cord blood\t1,200\t3,000\n1 y\t100\t400").starts_with("Line 1: ")
}

// The ways that published tables give an age and a limit, whether or not the page can read them.
table AgeStyle | text: Str {
  birth        | "birth"
  exact        | "2 wk"
  bare         | "3"
  span         | "0-14 d"
  under        | "<1 mo"
  word         | "Cord blood"
  labeled      | "Age 1 to 2"
  blank        | ""
}

table LimitStyle | before: Str  | after: Str {
  plain          | ""           | ""
  grouped        | ""           | ",000"
  fine           | ""           | "0001"
  bounded        | "<"          | ""
  worded         | "less than " | ""
  with_unit      | ""           | " g/L"
  percent        | ""           | "%"
  footnoted      | ""           | "*"
}

test "a row with a number in it is either kept or named, wherever it comes" (
  age_style: AgeStyle,
  lower: (LimitStyle, u16),
  upper: (LimitStyle, u16),
  position: u8,
) {
  sex = each("", "\t", "F\t", "2\t")
  limits = [lower, upper].map(((style, n)) => "{style.before}{Exact.units(n)}{style.after}")
  var rows: List<Text> = ["5 y\t1\t2", "6 y\t1\t2"]
  rows.insert(position % 3, "{age_style.text}\t{sex}{limits.join("\t")}")
  text = rows.join("\n")
  expect complaint(text).starts_with("Line {position % 3 + 1}: ") or read(text).list.size == 3
}

test "the usual headings are passed over" {
  heading = each(
    "Age\tLower\tUpper",
    "Age (0-18 y)\tLow\tHigh",
    "\tfrom\tto",
    "Alter\t2.5th\t97.5th",
    "Age group\t2.5%\t97.5%",
    "AGE\tP3\tP97",
    "Age\tSex\tLower\tUpper",
    "Alter\tGeschlecht\t2.5th\t97.5th",
    "Age\tLower (10^9/L)\tUpper (10^9/L)",
  )
  expect read("{heading}\n1 y\t2\t3").list == [point(365, 2, 3)]
}

test "a table can have 500 values, and no more" {
  rows = List.filled_by(501, day => "{day} d, 1, 2")
  expect complaint(rows[..500].join("\n")) == "none"
  expect complaint(rows.join("\n")) == "Line 501: A study can have at most 500 values."
}

test "values read back as they were written" (first: Point, more: List<Point>) {
  values = each(without_sexes([first] + more), points_of([first] + more))
  expect read(write(values)) == values
}

test "a table is read alike with any spaces, line ends and decimal mark" (
  first: Point,
  more: List<Point>,
  spaces: (Space, Space),
  has_heading: Bool,
) {
  (separator, mark) = each((",", "."), (";", ","), ("\t", "."), ("\t", ","))
  (inside, around) = (spaces.0.text, spaces.1.text)
  values = each(without_sexes([first] + more), points_of([first] + more))
  var rows: List<List<Text>> =
    values.list.map(it => [age.write(it.age), it.lower.text(), it.upper.text()])

  // With three decimals, a comma is only clear after a zero. A fourth makes the others clear.
  for i, value in values.list {
    if value.lower.abs() >= 1 { rows[i][1].add("0") }
    if value.upper.abs() >= 1 { rows[i][2].add("0") }
    if value.sex is not :both { rows[i].insert(1, value.sex.label) }
  }

  if has_heading { rows.insert(0, ["Age group", "P3", "P97"]) }
  lines = rows.map(cells => {
    cells
      .map(cell => around + cell.replace(" ", inside).replace(".", mark) + around)
      .join(separator)
  })

  expect read(lines.join(each("\n", "\r\n", "\r"))) == values
}

test "a typed age or number is read alike with any spaces" (
  value: Point,
  inside: Space,
  around: Space,
) {
  typed = [age.write(value.age), amount.write(value.lower), amount.write(value.upper)].map(
    text => around.text + text.replace(" ", inside.text) + around.text
  )
  expect read_point(typed[0], value.sex, typed[1], typed[2]) == value
}

test "no kind of space lets grouped thousands through" {
  space = each(Space.all).text
  for limit in ["1{space}200", "1,200{space}", "{space}-1,200", "10,200"] {
    expect complaint("1 y\t-5000\t{limit}").contains("can’t be the upper limit")
    expect amount.read(limit) is none
  }

  expect age.read("1{space}200 d") is none
}

test "a bad row has the same number with any line ends" {
  lines = ["1 y, 1, 2", "", "2 y, 5, 5"]
  expect complaint(lines.join(each("\n", "\r\n", "\r"))).starts_with("Line 3: ")
}

test "no text causes a panic" (text: Text) { _ = complaint(text) }
