// Ages in whole days, and how people read and write them. The day of birth is day 0.
import ./spaces { with_plain_spaces }

pub const oldest_years = 120

pub type Age = Int where 0 <= it <= oldest_years * 1461 / 4

// An average year is 365.25 days, and a month is a twelfth of that, so 48 months are 1,461 days.
pub table Unit | label: Str | days_in_48: Int | spellings: List<Text> {
  days         | "days"     | 48              | ["d", "day", "days"]
  weeks        | "weeks"    | 336             | ["w", "wk", "wks", "week", "weeks"]
  months       | "months"   | 1461            | ["m", "mo", "mos", "month", "months"]
  years        | "years"    | 17532           | ["y", "yr", "yrs", "year", "years"]
}

// The day on which someone becomes this many months old.
pub fn month_start(months: Int) -> Int { (months * 1461).floor_div(48) }

// The day of a birthday.
pub fn year_start(years: Int) -> Int { month_start(years * 12) }

// How many whole months old someone is on this day.
pub fn whole_months(day: Int) -> Int { (day * 48 + 47).floor_div(1461) }

pub fn is_month_start(day: Int) -> Bool { month_start(whole_months(day)) == day }

pub fn is_birthday(day: Int) -> Bool {
  day > 0 and is_month_start(day) and whole_months(day) % 12 == 0
}

// For the first three months, people count a baby's age in days and weeks.
pub fn is_early(day: Int) -> Bool { day < month_start(3) }

// The ways to put an age in words. Weeks are seven days, and months and years are average ones, so
// 48 months are 1,461 days, rounded down.
pub spec fn is_words_for(words: [u8], day: Int) -> Bool {
  (day == 0 and words == "birth")
    or words == signed_decimal(day) + " d"
    or (day % 7 == 0 and words == signed_decimal(day / 7) + " wk")
    or any months in 0..=oldest_years * 12 {
      days_over = day - months * 1461 / 48
      day > 0 and 0 <= days_over <= 30 and words == in_words(months / 12, months % 12, days_over)
    }
}

// As in "2 y 6 mo 3 d", without the parts that are zero.
spec fn in_words(years: Int, months: Int, days: Int) -> [u8] {
  beside(beside(counted(years, " y"), counted(months, " mo")), counted(days, " d"))
}

spec fn counted(count: Int, unit: [u8]) -> [u8] {
  if count == 0 { [] } else { signed_decimal(count) + unit }
}

// The two texts, with a space between them unless one is empty.
pub spec fn beside(first: [u8], second: [u8]) -> [u8] {
  if first.size == 0 or second.size == 0 { first + second } else { first + " " + second }
}

// Writes an age exactly, as in "6 wk" or "2 y 6 mo 3 d".
pub fn write(day: Int) -> Text {
  claim if 0 <= day <= oldest_years * 1461 / 4 { is_words_for(result, day) }

  if day == 0 { return "birth" }
  if is_early(day) and not is_month_start(day) {
    return if day % 7 == 0 { "{day / 7} wk" } else { "{day} d" }
  }

  months = whole_months(day)
  parts = [(months / 12, "y"), (months % 12, "mo"), (day - month_start(months), "d")]
  words = parts.filter(part => part.0 > 0).map(part => "{part.0} {part.1}").join(" ")
  prove if day > 0 { 0 <= day - months * 1461 / 48 <= 30 }
  prove if day > 0 {
    words == in_words(months / 12, months % 12, day - months * 1461 / 48)
  } by {
    cases months / 12 > 0, months % 12 > 0, day > month_start(months)
  }

  words
}

// Names the day on which someone reaches an age, as in "13th birthday".
pub fn occasion(day: Int) -> Text {
  if not is_birthday(day) { return "Turning {write(day)}" }
  years = whole_months(day) / 12
  ending = match years % 10 {
    _ if 11 <= years % 100 <= 13 => "th"
    1 => "st"
    2 => "nd"
    3 => "rd"
    else => "th"
  }

  "{years}{ending} birthday"
}

type Count = Decimal(3)

const number_bytes = ascii_set("0123456789.")
const letters = ascii_set_where(c => c is 'a'..='z')

// Reads an age such as "birth", "2 wk", "1.5 years" or "2 y 6 mo". A bare number could mean days or
// years, so it's only read if the caller says which.
pub fn read(text: Str, bare_unit: Unit? = none) -> Age? {
  words = with_plain_spaces(text).trim().lower_ascii()
  if words is "birth" | "0" { return 0 }
  if words.is_empty() { return none }
  if bare_unit is some(unit) and Count.read(words) is not none {
    return read("{words} {unit.label}")
  }

  // The total is in 48,000ths of a day, which makes every part a whole number.
  var total = 0, rest = words[..]
  while not rest.is_empty() {
    (count, unit, after) = try read_part(rest)
    total += count.units * unit.days_in_48
    rest = after
  }

  Age.of(total / 48_000)
}

// Reads one number and its unit, and returns them with the text that follows.
fn read_part(text: Str) -> (Count, Unit, Str)? {
  number_end = text.bytes.skip(0, number_bytes)
  count = try Count.read(text[..number_end])
  if count > 100_000 { return none }
  rest = text[number_end..].trim()
  word_end = rest.bytes.skip(0, letters)
  unit = try Unit.all.first_where(unit => unit.spellings.has(rest[..word_end]))
  (count, unit, rest[word_end..].trim())
}
