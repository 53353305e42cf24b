// The numbers that a test reports, and how they're read and written.
import ./spaces { with_plain_spaces }

pub type Exact = Decimal(3)

// A limit or a result. It may be negative, as a base excess is.
pub type Amount = Exact where -1_000_000 <= it <= 1_000_000, "must be within a million of zero"

// How many decimal places the results system holds.
pub type Places = Int where 0 <= it <= 3, "must be 0 to 3"

// A band's limits are whole *steps* of the last reported digit. The curves pass between those, so
// they're measured in *grains*, of which a step has this many.
pub const grains_per_step = 1000

pub fn to_grains(amount: Amount, places: Places) -> Int {
  // The curves, the looked-up results and their claims all come through here. An amount is in
  // thousandths, and the last reported digit is worth this many of those.
  claim result * [1000, 100, 10, 1][places] == amount.units * grains_per_step

  amount.units * 10.pow(places)
}

// Reads "3.5" or "3,5". It refuses "1,200", where the comma could also be grouping thousands.
pub fn read(text: Str) -> Amount? {
  digits = with_plain_spaces(text).trim().replace("−", "-")
  if digits.cut(',') is (whole, some(fraction))
      and fraction.size == 3
      and whole.to_int() != some(0) {
    return none
  }

  Amount.of(try Exact.read(digits.replace(",", ".")))
}

pub fn write(amount: Amount) -> Text { amount.text().without_trailing_zeros() }

// The fewest places that show this amount in full.
pub fn places_of(amount: Amount) -> Places {
  if amount.units % 1000 == 0 { return 0 }
  if amount.units % 100 == 0 { return 1 }
  if amount.units % 10 == 0 { 2 } else { 3 }
}

// The places that an amount was written to, zeros included. "4.0" has one, and "1.5e3" has none.
pub fn written_places(text: Str) -> Places {
  (digits, exponent) = with_plain_spaces(text).trim().lower_ascii().replace(",", ".").cut('e')
  decimals = digits.cut('.').1?.size else 0
  shift = exponent?.to_int() else 0
  Places((decimals - shift).clamp(0, 3))
}

// Writes a band's limit just as the results system will hold it.
pub fn write_steps(steps: Int, places: Int) -> Text {
  claim if places >= 0 { result == fixed_point_text(steps, places) }

  if places == 0 { return "{steps}" }
  sign = if steps < 0 { "-" } else { "" }
  per_unit = 10.pow(places)
  "{sign}{steps.abs() / per_unit}.{(steps.abs() % per_unit).zero_pad(places)}"
}

// Writes a point on a curve with one more digit than is reported.
pub fn write_grains(grains: Int, places: Places) -> Text {
  claim any nearest: Int {
    (nearest * 100 - grains).abs() <= 50 and result == fixed_point_text(nearest, places + 1)
  }

  write_steps((grains + 50).floor_div(100), places + 1)
}

// Writes tenths of a percent, which is how misses are measured.
pub fn write_percent(tenths: Int) -> Text {
  claim result == fixed_point_text(tenths, 1) + "%"

  "{write_steps(tenths, 1)}%"
}
