// Improves the bands that don't decide the worst miss.
//
// The search only cares about the worst band. It may leave bands unused, a sliver before a pin, or
// a limit that's further from its curve than it need be. The steps that mend those are proved
// to end without a panic, but not to give a good table, so that's checked before it's used.
import ./amount { grains_per_step }
import ./bands {
  Band, Day, Steps, is_band, is_close, is_table, is_table_to, largest_miss, largest_steps, miss,
  worst_of,
}
import ./points { Side }
import ./search { Best, best_table, fewest_bands, longest_band, meets }
import ./windows { Window }

pub fn tidy(days: [Day], best: Best, most_bands: Size) -> List<Band> {
  proved require days.size > 0
  proved require best.bands.size <= most_bands and meets(days, best.bands, best.worst)
  claim terminates
  claim never panics
  claim result.size <= most_bands and meets(days, result, best.worst)

  proposed = propose(days, best, most_bands)
  is_sound = proposed.size <= most_bands
    and is_table(days, proposed)
    and worst_of(days, proposed).size <= best.worst
  if is_sound { proposed } else { best.bands }
}

fn propose(days: [Day], best: Best, most_bands: Size) -> List<Band> {
  proved require days.size > 0 and is_table(days, best.bands)
  claim terminates
  claim never panics

  var bands = tightened(days, best, most_bands)
  balance(days, edit bands)
  merged(days, bands.map(band => centered(days, band)))
}

// The worst miss may be in a stretch that no edge can divide, such as one year of a growth spurt.
// This gives each such stretch its own band, and holds the rest to as tight a tolerance as it can.
// Like `closest_limit`, it starts from a tolerance that's enough, so it needs no `Bracket`'s
// doubling.
fn tightened(days: [Day], best: Best, most_bands: Size) -> List<Band> {
  proved require is_table(days, best.bands)
  claim terminates
  claim never panics
  claim is_table(days, result)

  if best.worst == 0 { return best.bands }
  var enough = best.worst - 1, too_tight = -1
  var bands = lenient_bands(days, enough, most_bands) else return best.bands
  while too_tight + 1 < enough {
    tolerance = (too_tight + enough) / 2
    match lenient_bands(days, tolerance, most_bands) {
      some(found) => (bands, enough) = (found, tolerance)
      none => too_tight = tolerance
    }
  }

  bands
}

// Makes each band as long as the tolerance allows, or as short as it can be if nothing meets that.
fn lenient_bands(days: [Day], tolerance: Size, most_bands: Size) -> List<Band>? {
  claim terminates
  claim never panics
  claim if result is some(bands) { is_table(days, bands) }

  var bands = List<Band>(), from: Size = 0
  while from < days.size {
    if bands.size == most_bands { return none }
    band = longest_band(days, from, tolerance) else shortest_band(days, from)
    from = band.to
    bands.push(band)
  }

  bands
}

fn shortest_band(days: [Day], from: Size) -> Band {
  proved require from < days.size
  claim terminates
  claim never panics
  claim result.from == from and is_band(days, result)

  barred = days[from + 1..].find_where(day => day.edge is not :barred) else days[from + 1..].size
  best_between(days, from, from + 1 + barred, 1)[0]
}

// Puts each edge that isn't pinned in the best place between its neighbors. The search leaves its
// slack at the old end, so this starts there.
fn balance(days: [Day], edit bands: List<Band>) {
  proved require is_table(days, bands)
  claim terminates
  claim never panics
  claim is_table(days, bands)

  for i in reverse 1..bands.size {
    invariant i <= bands.size and is_table(days, bands)

    if days[bands[i].from].edge is :pinned { continue }
    (from, to) = (bands[i - 1].from, bands[i].to)
    worst = worst_of(days, bands[i - 1..i + 1]).size
    if worst > 0 and fewest_bands(days[from..to], worst - 1, 2) is not none {
      bands = bands[..i - 1] + best_between(days, from, to, 2) + bands[i + 1..]
    }
  }
}

fn best_between(days: [Day], from: Size, to: Size, most_bands: Size) -> List<Band> {
  proved require most_bands > 0 and is_band(days, Band { from, to, lower: 0, upper: 1 })
  claim terminates
  claim never panics
  claim result.size > 0 and result[result.size - 1].to == to and result.size <= most_bands
  claim every i in 0..result.size {
    is_band(days, result[i]) and result[i].from == if i == 0 { from } else { result[i - 1].to }
  }

  best_table(days[from..to], most_bands).bands
    .map(band => Band { ..band, from: from + band.from, to: from + band.to })
}

// Removes each edge that has the same limits on both sides, unless it's pinned.
fn merged(days: [Day], bands: [Band]) -> List<Band> {
  var kept = List<Band>()
  for band in bands {
    is_same = kept.last() is some(last) and (last.lower, last.upper) == (band.lower, band.upper)
    if is_same and days[band.from].edge is not :pinned {
      kept[kept.size - 1].to = band.to
    } else {
      kept.push(band)
    }
  }

  kept
}

// Brings each limit as close to its own curve as it can be.
fn centered(days: [Day], band: Band) -> Band {
  proved require is_band(days, band)
  claim terminates
  claim never panics

  own_days = days[band.from..band.to]
  lower = closest_limit(own_days, :lower, band.lower)
  upper = closest_limit(own_days, :upper, band.upper)
  if lower < upper { return Band { ..band, lower, upper } }

  // The curves are too close for the reported digits, so the limits go one step apart. If both
  // were rounded up, it's the lower that gives way.
  is_high = lower > band.lower and own_days.all(day => day.upper.value <= lower * grains_per_step)
  raised =
    min(if is_high { lower } else { lower + 1 }, best_between(days, band.from, band.to, 1)[0].upper)
  Band { ..band, lower: raised - 1, upper: raised }
}

fn closest_limit(days: [Day], side: Side, start: Steps) -> Steps {
  claim terminates
  claim never panics

  var too_tight = -1, enough = 0
  for done, day in days {
    invariant 0 <= enough <= largest_miss and suits(start, days[..done], side, enough)

    enough = max(enough, miss(start, day.target(side)))
  }

  while too_tight + 1 < enough {
    invariant any limit: Steps { suits(limit, days, side, enough) }

    tolerance = (too_tight + enough) / 2
    if window_of(days, side, tolerance).is_empty() {
      too_tight = tolerance
    } else {
      enough = tolerance
    }
  }

  closest = window_of(days, side, enough)
  (closest.least + closest.most).floor_div(2)
}

spec fn suits(limit: Int, days: [Day], side: Side, tolerance: Int) -> Bool {
  every day in days { is_close(limit, day.target(side), tolerance) }
}

fn window_of(days: [Day], side: Side, tolerance: Size) -> Window {
  claim terminates
  claim never panics
  claim result.least >= -largest_steps and result.most <= largest_steps
  claim every limit: Steps { result.has(limit) == suits(limit, days, side, tolerance) }

  var window = Window {}
  for day in days {
    window.narrow(day.target(side), tolerance)
    if window.is_empty() { break }
  }

  window
}
