// How the bands and the curves each treat one patient's result.
import ./age { Age }
import ./amount { Amount, to_grains, write_grains, write_steps }
import ./flags { Flag, flag, interval_of }
import ./plan { Plan }
import ./sexes { Sex }
import ./slots { position_of }

// One set of limits, such as "Band 3", and the flag that it gives.
pub data Reading { source: Text, limits: Text, flag: Flag }

// The band's reading, and then the curves'.
pub fn look_up(plan: Plan, sex: Sex, day: Age, value: Amount) -> List<Reading> {
  // The first flag is the one that the results system would give, from this sex's band for the age.
  claim result.size == 2 and every band in plan.of(sex).bands {
    if plan.of(sex).holds(band, day) {
      result[0].flag == flag(interval_of(band), to_grains(value, plan.study.settings.places))
    }
  }

  claim result[1].flag
    == flag(plan.of(sex).curves.on(day), to_grains(value, plan.study.settings.places))

  (band, curves, places) =
    (plan.of(sex).band_at(day), plan.of(sex).curves.on(day), plan.study.settings.places)
  grains = to_grains(value, places)
  [
    Reading {
      source: "Band {position_of(plan, sex, day) + 1}",
      limits: "{write_steps(band.lower, places)} to {write_steps(band.upper, places)}",
      flag: flag(interval_of(band), grains),
    },
    Reading {
      source: "Curves",
      limits: "{write_grains(curves.lower, places)} to {write_grains(curves.upper, places)}",
      flag: flag(curves, grains),
    },
  ]
}
