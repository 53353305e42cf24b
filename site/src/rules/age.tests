expect [1, 2, 3, 4, 18].map(year_start) == [365, 730, 1095, 1461, 6574]
expect [1, 2, 6].map(month_start) == [30, 60, 182]

test "every age is in the month that it's said to be in" {
  for day in 0..=year_start(oldest_years) {
    expect month_start(whole_months(day)) <= day < month_start(whole_months(day) + 1)
  }
}

test "an age is written exactly, without its empty parts" {
  expect [0, 14, 30, 45, 98, 365, 366, 915].map(write)
    == ["birth", "2 wk", "1 mo", "45 d", "3 mo 7 d", "1 y", "1 y 1 d", "2 y 6 mo 2 d"]
}

test "every age reads back as it was written" {
  for day in 0..=year_start(oldest_years) { expect read(write(day)) == some(day) }
}

test "ages are read as people write them" {
  expect read(" Birth ") == some(0) and read("0") == some(0)
  expect read("2 wk") == some(14)
  expect read("18m") == some(547) and read("1.5 Years") == some(547)
  expect read("1y6mo") == some(547)
}

test "a bare number needs to be given a unit" {
  expect read("13") is none
  expect read("13", bare_unit: :years) == some(4748)
  expect read("13", bare_unit: :days) == some(13)
  expect read("2 wk", bare_unit: :years) == some(14)
}

test "what isn't an age is refused" (text: Text) {
  _ = read(text, bare_unit: :years)
  for wrong in ["", "y", "-1", "-1 y", "121 y", "2 y 6", "3 moons", "1-2 y", "9e99", "5 é"] {
    expect read(wrong, bare_unit: :years) is none
  }
}

test "birthdays have their ordinary names" {
  expect [1, 2, 3, 4, 11, 13, 21].map(years => occasion(year_start(years))) == [
    "1st birthday", "2nd birthday", "3rd birthday", "4th birthday", "11th birthday",
    "13th birthday", "21st birthday",
  ]
  expect occasion(182) == "Turning 6 mo" and occasion(366) == "Turning 1 y 1 d"
}
