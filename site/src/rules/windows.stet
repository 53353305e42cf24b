// The limits that a band could have, and still be close enough to a curve.
import ./amount { grains_per_step }
import ./bands { Steps, Target, is_close, largest_steps }

// It's empty if `least` is above `most`.
pub data Window { least: Int = -largest_steps, most: Int = largest_steps }

pub spec fn Window.has(self, limit: Int) -> Bool { @least <= limit <= @most }

pub fn Window.is_empty(self) -> Bool { @least > @most }

// Leaves only the limits that are also close to this target.
pub fn Window.narrow(edit self, target: Target, tolerance: Size) {
  claim @least >= old @least and @most <= old @most
  claim every limit: Steps {
    @has(limit) == ((old self).has(limit) and is_close(limit, target, tolerance))
  }

  // An allowance that's too large to work out is wider than any window.
  allowance = (Int(tolerance).checked_mul(target.scale) else return) / 1000
  @least = max(@least, (target.value - allowance).ceil_div(grains_per_step))
  @most = min(@most, (target.value + allowance).floor_div(grains_per_step))
}
