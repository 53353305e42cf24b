// Closing in on the least tolerance that a search can meet.
import ./bands { largest_miss }

// This is 12.8%, which is near most tables' worst miss. Any first step gives the same answer, and a
// power of two wastes no attempt in the halving.
const first_step = 128

// The answer is above `too_tight`, and no greater than `enough`, which begins past every miss.
pub data Bracket { too_tight: Int = -1, enough: Int = largest_miss + 1 }

pub spec fn Bracket.is_sound(self) -> Bool { -1 <= @too_tight < @enough <= largest_miss + 1 }

pub fn Bracket.is_open(self) -> Bool { @too_tight + 1 < @enough }

// The tolerance to try next. The step doubles until one is met, and from then on the gap is halved.
pub fn Bracket.next(self) -> Size {
  proved require @is_sound() and @is_open()
  claim @too_tight < result < @enough

  steps_so_far = @too_tight + 1
  min(@too_tight + first_step + steps_so_far, (@too_tight + @enough) / 2)
}
