// What happens overnight to someone who moves from one band to the next.
import ./amount { Places, write_steps }
import ./bands { Band }
import ./flags { Disagreement, are_disagreements, disagreements, interval_of }
import ./plan { Plan }
import ./points { Side }
import ./sexes { Sex, Sexes }
import ./track { Track }

pub data Jump { key day: Int, before: Band, after: Band }

pub fn jumps(track: Track) -> List<Jump> {
  // There's a jump at each edge, from the band of the day before to the band of that day.
  claim result.map(jump => jump.day) == track.bands[1..].map(band => Int(band.from))
  claim every jump in result {
    track.bands.has(jump.before)
      and track.holds(jump.before.span(), jump.day - 1)
      and track.bands.has(jump.after)
      and track.holds(jump.after.span(), jump.day)
  }

  List.filled_by(track.bands.size - 1, i => Jump {
    day: track.bands[i + 1].from,
    before: track.bands[i],
    after: track.bands[i + 1],
  })
}

pub data Listed { sex: Sexes, jump: Jump }

// The jumps between shared bands, and then each sex's own, which begin with its jump at the
// parting.
pub fn listed(plan: Plan) -> List<Listed> {
  claim every sex: Sex {
    every jump: Jump {
      jumps(plan.of(sex)).has(jump) == any it in result { it.sex.has(sex) and it.jump == jump }
    }
  }

  (hers, his) = (jumps(plan.female), jumps(plan.male))
  shared = max(plan.shared - 1, 0)
  hers[..shared].map(jump => Listed { sex: :both, jump })
    + hers[shared..].map(jump => Listed { sex: :female, jump })
    + his[shared..].map(jump => Listed { sex: :male, jump })
}

// How far a limit moves, in steps.
pub fn Jump.shift(self, side: Side) -> Int { Int(@after.limit(side)) - @before.limit(side) }

pub fn Jump.write_shift(self, side: Side, places: Places) -> Text {
  shift = @shift(side)
  sign = if shift > 0 { "+" } else if shift < 0 { "−" } else { "" }
  "{sign}{write_steps(shift.abs(), places)}"
}

// The greater of the two shifts, in tenths of a percent of the younger band's width.
pub fn Jump.size(self) -> Int {
  shift = max(@shift(:lower).abs(), @shift(:upper).abs())
  (shift * 1000).ceil_div(Int(@before.upper) - @before.lower)
}

// The results whose flag changes, though nothing about the patient has.
pub fn Jump.flips(self) -> List<Disagreement> {
  claim are_disagreements(result, interval_of(@before), interval_of(@after))

  disagreements(interval_of(@before), interval_of(@after))
}
