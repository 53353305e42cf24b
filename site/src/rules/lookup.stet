// How the bands and the curves each treat one patient's result.
import ./age { Age }
import ./amount { Amount, Places, to_grains, write_grains, write_steps }
import ./bands { Band }
import ./flags { Flag, flag, interval_of }
import ./plan { Plan }
import ./sexes { Sex }
import ./slots { position_of }
import ./unknown { limits_of, unknown_bands }

// One set of limits, such as "Band 3", and the flag that it gives. A row that has no limits flags
// every result, without calling it low or high.
pub data Reading { source: Text, limits: Text, flag: Flag? }

// The band's reading, and then the curves'.
pub fn look_up(plan: Plan, sex: Sex, day: Age, value: Amount) -> List<Reading> {
  // The first flag is the one that the results system would give, from this sex's band for the age.
  claim result.size == 2 and every band in plan.of(sex).bands {
    if plan.of(sex).holds(band, day) {
      result[0].flag == flag(interval_of(band), to_grains(value, plan.study.settings.places))
    }
  }

  claim result[1].flag
    == flag(plan.of(sex).curves.on(day), to_grains(value, plan.study.settings.places))

  (band, curves, places) =
    (plan.of(sex).band_at(day), plan.of(sex).curves.on(day), plan.study.settings.places)
  grains = to_grains(value, places)
  [
    read_band(position_of(plan, sex, day), band, grains, places),
    Reading {
      source: "Curves",
      limits: "{write_grains(curves.lower, places)} to {write_grains(curves.upper, places)}",
      flag: flag(curves, grains),
    },
  ]
}

// An unknown sex has no curves, so there's only the row's reading.
pub fn look_up_unknown(plan: Plan, day: Age, value: Amount) -> Reading {
  proved require plan.study.serves_unknown_sex()

  (own, places) = (unknown_bands(plan), plan.study.settings.places)
  grains = to_grains(value, places)
  match own.find_last_where(band => band.from <= day) {
    some(at) => read_band(plan.row_count() + at, own[at], grains, places)
    none => read_band(position_of(plan, :female, day), plan.female.band_at(day), grains, places)
  }
}

fn read_band(position: Int, band: Band, grains: Int, places: Places) -> Reading {
  source = "Band {position + 1}"
  (lower, upper) = limits_of(band)
    else return Reading { source, limits: "no range in common", flag: none }
  Reading {
    source,
    limits: "{write_steps(lower, places)} to {write_steps(upper, places)}",
    flag: flag(interval_of(band), grains),
  }
}
