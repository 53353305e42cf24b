// The pieces that a table for both sexes is made of, for one tolerance.
//
// Shared bands are made as long as they can be from birth onward, and each sex's own from the last
// day backward. So wherever the sexes part, no table has fewer bands on either side.
import ./bands {
  Band, Day, Steps, all_follow, follows, has_day_before, has_every_day, is_band, is_close,
  is_table_to,
}
import ./search { longest_band, meets }
import ./tables { Goal, Table, end_of }
import ./windows { Leeway }

spec fn is_shared_band(goal: Goal, band: Band, tolerance: Int) -> Bool {
  is_band(goal.female, band)
    and follows(goal.female, band, tolerance)
    and follows(goal.male, band, tolerance)
}

// The bands follow one another from birth, and meet the tolerance for both sexes.
pub spec fn can_be_shared(goal: Goal, bands: [Band], tolerance: Int) -> Bool {
  is_table_to(goal.female, bands, end_of(bands, bands.size))
    and all_follow(goal.female, bands, tolerance)
    and all_follow(goal.male, bands, tolerance)
}

// The bands that the sexes could share, as far as they go. Unlike `fewest_bands`, this may stop
// short of the last day, and its rivals are tables that part.
pub fn shared_bands(goal: Goal, tolerance: Size, most_bands: Size) -> List<Band> {
  proved require goal.is_sound()
  claim terminates
  claim never panics
  claim can_be_shared(goal, result, tolerance)
  claim if goal.parting is some(day) {
    every band in result { band.to <= day }
  }

  // No table that meets the tolerance shares more days with as many bands.
  claim every rival: Table {
    if goal.is_met_by(rival, tolerance) and rival.shared <= most_bands {
      rival.parting() <= end_of(result, min(rival.shared, result.size))
    }
  }

  var bands = List<Band>(), from: Size = 0
  while from < (goal.parting else goal.female.size) and bands.size < most_bands {
    invariant can_be_shared(goal, bands, tolerance) and from == end_of(bands, bands.size)

    // No table that meets the tolerance gets further with the same number of shared bands.
    invariant every rival: Table {
      if goal.is_met_by(rival, tolerance) {
        every count in 0..=min(rival.shared, bands.size) {
          end_of(rival.female, count) <= end_of(bands, count)
        }
      }
    }

    // A rival that shares this day has a shared band for it.
    prove every rival: Table {
      if goal.is_met_by(rival, tolerance) and from < rival.parting() {
        any band in rival.female[..rival.shared] {
          band.from <= from < band.to and is_shared_band(goal, band, tolerance)
        }
      }
    } by {
      has_day_before(goal.female, rival.female, rival.shared, from)
    }

    band = longest_band(goal.female, from, tolerance, also: goal.male) else break
    from = band.to
    bands.push(band)
  }

  bands
}

spec fn is_own_band(days: [Day], band: Band, tolerance: Int) -> Bool {
  may_start(days, band.from) and is_band(days, band) and follows(days, band, tolerance)
}

// The longest band that ends before this day and meets the tolerance. It mirrors `longest_band`,
// but a band's edges and pins are on its first day, so going backward tests other days for them.
fn longest_before(days: [Day], to: Size, tolerance: Size) -> Band? {
  proved require may_start(days, to)
  claim terminates
  claim never panics
  claim if result is some(band) { band.to == to and is_own_band(days, band, tolerance) }
  claim every rival: Band {
    if rival.from < to <= rival.to and is_own_band(days, rival, tolerance) {
      result is some(band) and band.from <= rival.from
    }
  }

  var longest: Band? = none
  var leeway = Leeway {}
  for day in reverse 0..to {
    invariant every later in day + 1..to { days[later].edge is not :pinned }
    invariant every limit: Steps {
      leeway.lower.has(limit)
        == every done in day..to { is_close(limit, days[done].lower, tolerance) }
    }

    invariant every limit: Steps {
      leeway.upper.has(limit)
        == every done in day..to { is_close(limit, days[done].upper, tolerance) }
    }

    invariant every start in day..to {
      if start == 0 or days[start].edge is not :barred {
        longest is some(band) and band.from <= start
      }
    }

    if day + 1 < to and days[day + 1].edge is :pinned { break }
    leeway.narrow(days[day], tolerance)
    if leeway.is_empty() { break }
    if day == 0 or days[day].edge is not :barred { longest = leeway.band(day, to) }
  }

  longest
}

spec fn may_start(days: [Day], day: Size) -> Bool {
  day == 0 or day == days.size or (day < days.size and days[day].edge is not :barred)
}

// The day that so many of the bands reach back to.
spec fn start_of(days: [Day], oldest_first: [Band], count: Size) -> Int {
  if count == 0 { days.size } else { oldest_first[count - 1].from }
}

// Counting back from the oldest, each of the bands starts no later than the rival's.
pub spec fn starts_sooner(bands: [Band], rival: [Band]) -> Bool {
  bands.size <= rival.size
    and every i in 0..bands.size { bands[i].from <= rival[i + rival.size - bands.size].from }
}

// One sex's table, with each edge as early as it can be. It's none if that's over `most_bands`.
pub fn own_bands(days: [Day], tolerance: Size, most_bands: Size) -> List<Band>? {
  claim terminates
  claim never panics
  claim if result is some(bands) { meets(days, bands, tolerance) }
  claim every rival: List<Band> {
    if rival.size <= most_bands and meets(days, rival, tolerance) {
      result is some(bands) and starts_sooner(bands, rival)
    }
  }

  var oldest_first = List<Band>(), to: Size = days.size
  while to > 0 {
    // The bands so far follow one another from `to` to the end, and meet the tolerance.
    invariant may_start(days, to) and to == start_of(days, oldest_first, oldest_first.size)
    invariant every i in 0..oldest_first.size {
      is_own_band(days, oldest_first[i], tolerance)
        and oldest_first[i].to == start_of(days, oldest_first, i)
    }

    // No table that meets the tolerance reaches further back with the same number of bands.
    invariant every rival: List<Band> {
      if meets(days, rival, tolerance) {
        oldest_first.size <= rival.size and every i in 0..oldest_first.size {
          oldest_first[i].from <= rival[rival.size - 1 - i].from
        }
      }
    }

    prove every rival: List<Band> {
      if meets(days, rival, tolerance) {
        any band in rival {
          band.from < to <= band.to and is_own_band(days, band, tolerance)
        }
      }
    } by {
      has_every_day(days, rival, to - 1)
    }

    if oldest_first.size == most_bands { return none }
    band = try longest_before(days, to, tolerance)
    to = band.from
    oldest_first.push(band)
  }

  oldest_first.reversed()
}
