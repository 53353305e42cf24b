// The limits that a band could have, and still be close enough to a curve.
import ./amount { grains_per_step }
import ./bands { Band, Day, Steps, Target, is_close, largest_steps }

// It's empty if `least` is above `most`.
pub data Window { least: Int = -largest_steps, most: Int = largest_steps }

pub spec fn Window.has(self, limit: Int) -> Bool { @least <= limit <= @most }

pub fn Window.is_empty(self) -> Bool { @least > @most }

// Leaves only the limits that are also close to this target.
pub fn Window.narrow(edit self, target: Target, tolerance: Size) {
  claim @least >= old @least and @most <= old @most
  claim every limit: Steps {
    @has(limit) == ((old self).has(limit) and is_close(limit, target, tolerance))
  }

  // An allowance that's too large to work out is wider than any window.
  allowance = Int(tolerance).checked_mul(target.scale) else return

  // This is the search's inner loop. Most days change neither end, so it only divides if one does.
  if (target.value - @least * grains_per_step) * 1000 > allowance {
    @least = (target.value - allowance / 1000).ceil_div(grains_per_step)
  }

  if (@most * grains_per_step - target.value) * 1000 > allowance {
    @most = (target.value + allowance / 1000).floor_div(grains_per_step)
  }
}

// The limits that one band could have, and still follow each day that it has been given. Its
// methods are inline, since the search calls them for every day, and is up to a tenth slower
// otherwise.
pub data Leeway { lower: Window = Window {}, upper: Window = Window {} }

pub inline fn Leeway.narrow(edit self, day: Day, tolerance: Size) {
  @lower.narrow(day.lower, tolerance)
  @upper.narrow(day.upper, tolerance)
}

pub inline fn Leeway.is_empty(self) -> Bool {
  @lower.is_empty() or @upper.is_empty() or @lower.least >= @upper.most
}

// The widest band that it allows.
pub inline fn Leeway.band(self, from: Size, to: Size) -> Band {
  Band { from, to, lower: @lower.least, upper: @upper.most }
}
