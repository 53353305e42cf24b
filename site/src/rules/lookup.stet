// How the bands and the curves each treat one patient's result.
import ./age { Age }
import ./amount { Amount, to_grains, write_grains, write_steps }
import ./flags { Flag, flag, interval_of }
import ./plan { Plan }

// One set of limits, such as "Band 3", and the flag that it gives.
pub data Reading { source: Text, limits: Text, flag: Flag }

// The band's reading, and then the curves'.
pub fn look_up(plan: Plan, day: Age, value: Amount) -> List<Reading> {
  // The first flag is the one that the results system would give, from the band that has this age.
  claim result.size == 2 and every band in plan.female.bands {
    if plan.female.holds(band, day) {
      result[0].flag == flag(interval_of(band), to_grains(value, plan.study.settings.places))
    }
  }

  claim result[1].flag
    == flag(plan.female.curves.on(day), to_grains(value, plan.study.settings.places))

  (band, curves, places) =
    (plan.female.band_at(day), plan.female.curves.on(day), plan.study.settings.places)
  grains = to_grains(value, places)
  [
    Reading {
      source: "Band {plan.female.position_of(day) + 1}",
      limits: "{write_steps(band.lower, places)} to {write_steps(band.upper, places)}",
      flag: flag(interval_of(band), grains),
    },
    Reading {
      source: "Curves",
      limits: "{write_grains(curves.lower, places)} to {write_grains(curves.upper, places)}",
      flag: flag(curves, grains),
    },
  ]
}
