// What a table of bands is, and how far it misses the curves.
import ./amount { grains_per_step }
import ./points { Side }

// An Amount with three places is at most a billion steps from zero, so this leaves plenty of room.
pub const largest_steps = 2_000_000_000

pub type Steps = Int where -largest_steps <= it <= largest_steps

pub type Grains = Int
  where -largest_steps * grains_per_step <= it <= largest_steps * grains_per_step

// No limit can be further from a curve than this, in tenths of a percent.
pub const largest_miss = 2 * largest_steps * grains_per_step * 1000

// Where a curve is on one day. A miss there is measured as a share of `scale`.
pub data Target { value: Grains, scale: Int } where scale > 0

// Whether a band can't, may or must start on a day.
pub type Edge = barred | free | pinned

pub data Day { lower: Target, upper: Target, edge: Edge }

pub fn Day.target(self, side: Side) -> Target {
  if side is :lower { @lower } else { @upper }
}

// Fixed limits for the days from `from` up to, but not including, `to`.
pub data Band { from: Size, to: Size, lower: Steps, upper: Steps }

// The days of a row, whether or not it has limits.
pub data Span { from: Size, to: Size }

pub fn Band.span(self) -> Span {
  claim result.from == @from and result.to == @to

  Span { from: @from, to: @to }
}

pub fn Band.limit(self, side: Side) -> Steps {
  if side is :lower { @lower } else { @upper }
}

// A band has its limits in order, starts and ends where an edge may be, and runs over no pin.
pub fn is_band(days: [Day], band: Band) -> Bool {
  band.from < band.to <= days.size
    and band.lower < band.upper
    and (band.to == days.size or days[band.to].edge is not :barred)
    and every day in band.from + 1..band.to { days[day].edge is not :pinned }
}

// The bands follow one another from the first day up to `end`, with no gap or overlap.
pub fn is_table_to(days: [Day], bands: [Band], end: Int) -> Bool {
  (bands.last()?.to else 0) == end and every i in 0..bands.size {
    is_band(days, bands[i]) and bands[i].from == if i == 0 { 0 } else { bands[i - 1].to }
  }
}

pub fn is_table(days: [Day], bands: [Band]) -> Bool { is_table_to(days, bands, days.size) }

// A tolerance is in tenths of a percent of the target's scale.
pub spec fn is_close(limit: Int, target: Target, tolerance: Int) -> Bool {
  (limit * grains_per_step - target.value).abs() * 1000 <= tolerance * target.scale
}

// Both of the band's limits are close to the curves on each of its days.
pub spec fn follows(days: [Day], band: Band, tolerance: Int) -> Bool {
  band.to <= days.size and every day in band.from..band.to {
    is_close(band.lower, days[day].lower, tolerance)
      and is_close(band.upper, days[day].upper, tolerance)
  }
}

pub spec fn all_follow(days: [Day], bands: [Band], tolerance: Int) -> Bool {
  every i in 0..bands.size { follows(days, bands[i], tolerance) }
}

// The least tolerance that a limit meets. It's rounded up, so a miss is never understated.
pub fn miss(limit: Steps, target: Target) -> Int {
  claim 0 <= result <= largest_miss
  claim every tolerance: Int { (result <= tolerance) == is_close(limit, target, tolerance) }

  ((limit * grains_per_step - target.value).abs() * 1000).ceil_div(target.scale)
}

// One limit's miss on one day.
pub data Miss { size: Int, day: Size, side: Side, limit: Steps }

// The worst miss of one band, on the first day that has it.
pub fn worst_of_band(days: [Day], band: Band) -> Miss {
  require band.from < band.to <= days.size
  claim every tolerance: Int { (result.size <= tolerance) == follows(days, band, tolerance) }
  claim is_miss_of(days, band, result)

  var worst = miss_on(days, band, band.from)
  for day in band.from + 1..band.to {
    invariant every tolerance: Int {
      (worst.size <= tolerance) == follows(days, Band { ..band, to: day }, tolerance)
    }

    here = miss_on(days, band, day)
    if here.size > worst.size { worst = here }
  }

  worst
}

// The miss really happens: on its day, that limit of this band is off by just that much.
pub spec fn is_miss_of(days: [Day], band: Band, found: Miss) -> Bool {
  band.from <= found.day < band.to <= days.size
    and found.limit == band.limit(found.side)
    and is_close(found.limit, days[found.day].target(found.side), found.size)
    and not is_close(found.limit, days[found.day].target(found.side), found.size - 1)
}

// The greater of a band's two misses on one day.
pub fn miss_on(days: [Day], band: Band, day: Size) -> Miss {
  (lower, upper) = (miss(band.lower, days[day].lower), miss(band.upper, days[day].upper))
  if lower > upper {
    return Miss { size: lower, day, side: :lower, limit: band.lower }
  }

  Miss { size: upper, day, side: :upper, limit: band.upper }
}

// The worst miss of a whole table.
pub fn worst_of(days: [Day], bands: [Band]) -> Miss {
  require bands.size > 0
  proved require every band in bands { band.from < band.to <= days.size }
  claim never panics
  claim every tolerance: Int {
    (result.size <= tolerance) == all_follow(days, bands, tolerance)
  }

  claim any band in bands { is_miss_of(days, band, result) }

  var worst = worst_of_band(days, bands[0])
  for i in 1..bands.size {
    here = worst_of_band(days, bands[i])
    if here.size > worst.size { worst = here }
  }

  worst
}

// Bands that follow one another leave out no day.
pub proof fn has_every_day(days: [Day], bands: [Band], day: Int) {
  require is_table(days, bands) and 0 <= day < days.size
  claim any band in bands { band.from <= day < band.to }
}

pub proof fn has_day_before(days: [Day], bands: [Band], count: Size, day: Int) {
  require is_table(days, bands) and 0 < count <= bands.size and 0 <= day < bands[count - 1].to
  claim any i in 0..count { bands[i].from <= day < bands[i].to }
}

pub proof fn is_in_order(days: [Day], bands: [Band], end: Int) {
  require is_table_to(days, bands, end)
  claim every later in 0..bands.size {
    every earlier in 0..later { bands[earlier].to <= bands[later].from }
  }
}

pub proof fn has_a_day_for_each_band(days: [Day], bands: [Band]) {
  require is_table(days, bands)
  claim bands.size <= days.size

  prove every i in 0..bands.size { bands[i].to > i }
}
