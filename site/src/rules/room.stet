// When a number of bands has room for the pins. The search only ends if it has.
import ./age { Age }
import ./bands { Day }

// There's a band for the first day, and one for each later pin.
pub spec fn has_room(days: [Day], most_bands: Int) -> Bool {
  days.size > 0 and pins_in(days[1..]) < most_bands
}

pub spec fn pins_in(days: [Day]) -> Int { days.count(day => day.edge is :pinned) }

// Each pinned day has a pin of its own, so one more band than there are pins is enough.
pub proof fn has_room_for_pins(days: [Day], pins: [Age]) {
  require days.size > 0
  require every day in 0..days.size {
    if days[day].edge is :pinned {
      any pin in pins { pin == day }
    }
  }

  claim has_room(days, pins.size + 1)

  counts_pins(days, pins, days.size)
}

proof fn counts_pins(days: [Day], pins: [Age], end: Int) {
  require 0 <= end <= days.size
  require every day in 0..days.size {
    if days[day].edge is :pinned {
      any pin in pins { pin == day }
    }
  }

  claim pins_in(days[..end]) <= pins.count(pin => pin < end)

  if end > 0 { counts_pins(days, pins, end - 1) }
}
