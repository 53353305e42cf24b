// Finds the table of bands with the smallest worst miss.
//
// For any one tolerance, making each band as long as it can be uses the fewest bands. So the best
// table is the one for the least tolerance that needs no more bands than are allowed.
import ./bands {
  Band, Day, Steps, all_follow, follows, has_every_day, is_band, is_close, is_table, is_table_to,
  largest_miss,
}
import ./bracket { Bracket }
import ./room { has_room, pins_in }
import ./windows { Leeway }

pub spec fn meets(days: [Day], bands: [Band], tolerance: Int) -> Bool {
  is_table(days, bands) and all_follow(days, bands, tolerance)
}

// No table of this many bands or fewer meets the tolerance.
pub spec fn is_out_of_reach(days: [Day], most_bands: Int, tolerance: Int) -> Bool {
  every rival: List<Band> {
    not (rival.size <= most_bands and meets(days, rival, tolerance))
  }
}

spec fn is_fit(days: [Day], also: [Day]?, band: Band, tolerance: Int) -> Bool {
  is_band(days, band)
    and follows(days, band, tolerance)
    and (also is not some(others) or follows(others, band, tolerance))
}

// The longest band that starts on this day and meets the tolerance. For a band that the sexes
// share, `also` has the other sex's days.
pub fn longest_band(days: [Day], from: Size, tolerance: Size, also: [Day]? = none) -> Band? {
  proved require also is not some(others) or others.size == days.size
  claim terminates
  claim never panics
  claim if result is some(band) { band.from == from and is_fit(days, also, band, tolerance) }
  claim every rival: Band {
    if rival.from <= from < rival.to and is_fit(days, also, rival, tolerance) {
      result is some(band) and band.to >= rival.to
    }
  }

  claim if tolerance >= largest_miss and from < days.size {
    result is some(band) and (band.to == days.size or days[band.to].edge is :pinned)
  }

  var longest: Band? = none
  var leeway = Leeway {}
  for day in from..days.size {
    invariant every earlier in from + 1..day { days[earlier].edge is not :pinned }
    invariant every limit: Steps {
      leeway.lower.has(limit) == every done in from..day {
        is_close(limit, days[done].lower, tolerance)
          and (also is not some(others) or is_close(limit, others[done].lower, tolerance))
      }
    }

    invariant every limit: Steps {
      leeway.upper.has(limit) == every done in from..day {
        is_close(limit, days[done].upper, tolerance)
          and (also is not some(others) or is_close(limit, others[done].upper, tolerance))
      }
    }

    invariant tolerance < largest_miss or leeway == Leeway {}
    invariant every end in from + 1..=day {
      if end == days.size or days[end].edge is not :barred {
        longest is some(band) and band.to >= end
      }
    }

    if day > from and days[day].edge is :pinned { break }
    leeway.narrow(days[day], tolerance)
    if also is some(others) { leeway.narrow(others[day], tolerance) }
    if leeway.is_empty() { break }
    if day + 1 == days.size or days[day + 1].edge is not :barred {
      longest = leeway.band(from, day + 1)
    }
  }

  longest
}

// A table that meets the tolerance with as few bands as any can, unless that's over `most_bands`.
pub fn fewest_bands(days: [Day], tolerance: Size, most_bands: Size) -> List<Band>? {
  claim terminates
  claim never panics
  claim if result is some(bands) {
    bands.size <= most_bands
      and meets(days, bands, tolerance)
      and is_out_of_reach(days, bands.size - 1, tolerance)
  }

  claim if result is none { is_out_of_reach(days, most_bands, tolerance) }
  claim every rival: List<Band> {
    if result is some(bands) and meets(days, rival, tolerance) { is_behind(rival, bands) }
  }

  // With a wide enough tolerance, only a pin ends a band.
  claim if tolerance >= largest_miss and has_room(days, most_bands) { result is not none }

  var bands = List<Band>(), from: Size = 0
  while from < days.size {
    // The bands so far are a table of the days before `from`, which meets the tolerance.
    invariant is_table_to(days, bands, from) and all_follow(days, bands, tolerance)

    // With a wide enough tolerance, each of them ended at a pin.
    invariant if tolerance >= largest_miss and from < days.size {
      bands.size <= pins_in(days[1..from + 1])
    }

    // No table that meets the tolerance gets further with the same number of bands.
    invariant every rival: List<Band> {
      if meets(days, rival, tolerance) { is_behind(rival, bands) }
    }

    // Any rival has a band for this day, so if none can be found, there's no rival either.
    prove every rival: List<Band> {
      if is_table(days, rival) {
        any band in rival { band.from <= from < band.to }
      }
    }

    if bands.size == most_bands { return none }
    band = try longest_band(days, from, tolerance)
    from = band.to
    bands.push(band)
  }

  bands
}

// The rival has at least as many bands, and none of them ends later than its counterpart.
pub spec fn is_behind(rival: [Band], bands: [Band]) -> Bool {
  bands.size <= rival.size and every i in 0..bands.size { rival[i].to <= bands[i].to }
}

// A table whose worst miss is `worst`, which no table of so few bands can beat.
pub data Best { bands: List<Band>, worst: Size }

pub fn best_table(days: [Day], most_bands: Size) -> Best {
  require days.size > 0
  proved require has_room(days, most_bands)
  claim terminates
  claim never panics
  claim result.bands.size <= most_bands and meets(days, result.bands, result.worst)
  claim is_out_of_reach(days, most_bands, result.worst - 1)

  var bracket = Bracket {}, best = List<Band>()
  while bracket.is_open() {
    invariant bracket.is_sound() and is_out_of_reach(days, most_bands, bracket.too_tight)

    // Some table meets the largest miss, so the bracket can't close until one has been found.
    invariant if bracket.enough > largest_miss {
      bracket.too_tight < largest_miss
    } else {
      best.size <= most_bands and meets(days, best, bracket.enough)
    }

    decreases bracket.enough - bracket.too_tight

    tolerance = bracket.next()
    match fewest_bands(days, tolerance, most_bands) {
      some(bands) => (best, bracket.enough) = (bands, tolerance)
      none => bracket.too_tight = tolerance
    }
  }

  Best { bands: best, worst: bracket.enough }
}
