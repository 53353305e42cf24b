// The limits that a band could have, and still be close enough to a curve.
import ./amount { grains_per_step }
import ./bands { Steps, Target, is_close, largest_steps }

// It's empty if `least` is above `most`.
pub data Window { least: Int = -largest_steps, most: Int = largest_steps }

pub spec fn Window.has(self, limit: Int) -> Bool { @least <= limit <= @most }

pub fn Window.is_empty(self) -> Bool { @least > @most }

// Leaves only the limits that are also close to this target.
pub fn Window.narrow(edit self, target: Target, tolerance: Size) {
  claim @least >= old @least and @most <= old @most
  claim every limit: Steps {
    @has(limit) == ((old self).has(limit) and is_close(limit, target, tolerance))
  }

  // An allowance that's too large to work out is wider than any window.
  allowance = Int(tolerance).checked_mul(target.scale) else return

  // This is the search's inner loop. Most days change neither end, so it only divides if one does.
  if (target.value - @least * grains_per_step) * 1000 > allowance {
    @least = (target.value - allowance / 1000).ceil_div(grains_per_step)
  }

  if (@most * grains_per_step - target.value) * 1000 > allowance {
    @most = (target.value + allowance / 1000).floor_div(grains_per_step)
  }
}
