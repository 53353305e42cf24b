import ./helpers { point, points_of }

fn complaint(text: Str) -> Text {
  _ = read(text) catch mistake { return mistake.message }
  "none"
}

test "rows are read with tabs, commas or semicolons, in any order" {
  text = each(
    "Age\tLower\tUpper\r\n1 y\t3,5\t5\t\r\n\r\nbirth\t4\t6.25\r\n",
    "\"1 y\", 3.5, 5\n0, 4, 6.25",
    "Alter;2.5th;97.5th\n1y;3,5;5\n0;4;6,25",
  )
  expect read(text).list == [point(0, 4, 6.25), point(365, 3.5, 5)]
  expect places_of(read(text)) == 2
}

test "bare ages take the unit that was chosen" {
  expect read("2, 1, 5\n3 d, 1, 5", bare_unit: :months).list == [point(3, 1, 5), point(60, 1, 5)]
}

test "a bad row is named, and isn't taken for a heading" {
  expect complaint("1 y, 1, 2\n\n2 y, 5, 5") == "Line 3: The lower limit has to be below the upper."
  expect complaint("1 y, 1, 2\n12 mo, 3, 4") == "Line 2: There’s already a value at 1 y."
  expect complaint("1 y, , 2") == "Line 1: The lower limit is missing."
  expect complaint("newborn, 1, 2\n1 y, 1, 2").starts_with("Line 1: “newborn” isn’t an age.")
  expect complaint("1 y, low, high").starts_with("Line 1: “low” can’t be the lower limit.")
  expect complaint("1 y, 1, 2, 3").starts_with("Line 1: Give an age, a lower limit and")
  expect complaint("Age, Low, High\n") == "There are no values yet."
}

test "a first row isn't taken for a heading just because none of it can be read" {
  expect complaint("Cord blood\t1,200\t3,000\n1 y\t100\t400").starts_with("Line 1: ")
}

test "a table can have 500 values, and no more" {
  rows = List.filled_by(501, day => "{day} d, 1, 2")
  expect complaint(rows[..500].join("\n")) == "none"
  expect complaint(rows.join("\n")) == "Line 501: A study can have at most 500 values."
}

test "values read back as they were written" (first: Point, more: List<Point>) {
  values = points_of([first] + more)
  expect read(write(values)) == values
}

test "no text causes a panic" (text: Text) { _ = complaint(text) }
