// When a number of bands has room for the pins. The search only ends if it has.
import ./age { Age }
import ./bands { Day }

// There's a band for the first day, and one for each later pin.
pub spec fn has_room(days: [Day], most_bands: Int) -> Bool {
  days.size > 0 and pins_in(days[1..]) < most_bands
}

pub spec fn pins_in(days: [Day]) -> Int { days.count(day => day.edge is :pinned) }

// Each pinned day has a pin of its own, or is the fixed parting.
pub proof fn counts_pins(days: [Day], pins: [Age], parting: Age?, from: Int, end: Int) {
  require 0 <= from <= end <= days.size
  require every day in 0..days.size {
    if days[day].edge is :pinned {
      (any pin in pins { pin == day }) or (parting is some(fixed) and fixed == day)
    }
  }

  claim pins_in(days[from..end])
    <= pins.count(pin => from <= pin < end)
      + if parting is some(fixed) and from <= fixed < end and not pins.has(fixed) { 1 } else { 0 }

  if end > from { counts_pins(days, pins, parting, from, end - 1) }
}
