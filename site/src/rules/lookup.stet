// How the bands and the curves each treat one patient's result.
import ./age { Age }
import ./amount { Amount, Places, grains_per_step, to_grains, write_grains, write_steps }
import ./bands { Band }
import ./curves { Interval }
import ./flags { Flag, flag, interval_of }
import ./plan { Plan }
import ./report { all_rows, takes_unknown_sex }
import ./sexes { Sex }
import ./slots { position_of, slot_at }
import ./unknown { Range, common_limits, position_for_unknown, unknown_bands }

// One set of limits, such as "Band 3", and the flag that it gives. A row that has no limits flags
// every result, without calling it low or high.
pub data Reading { source: Text, limits: Text, flag: Flag? }

// The band's reading, and then the curves'.
pub fn look_up(plan: Plan, sex: Sex, day: Age, value: Amount) -> List<Reading> {
  // The first flag is the one that the results system would give, from this sex's band for the age.
  claim result.size == 2 and every band in plan.of(sex).bands {
    if plan.of(sex).holds(band.span(), day) {
      result[0].flag == flag(interval_of(band), to_grains(value, plan.study.settings.places))
    }
  }

  claim result[1].flag
    == flag(plan.of(sex).curves.on(day), to_grains(value, plan.study.settings.places))

  (band, curves, places) =
    (plan.of(sex).band_at(day), plan.of(sex).curves.on(day), plan.study.settings.places)
  grains = to_grains(value, places)
  [
    read_row(position_of(plan, sex, day), range_of(band), grains, places),
    Reading {
      source: "Curves",
      limits: "{write_grains(curves.lower, places)} to {write_grains(curves.upper, places)}",
      flag: flag(curves, grains),
    },
  ]
}

// An unknown sex has no curves, so there's only the row's reading.
pub fn look_up_unknown(plan: Plan, day: Age, value: Amount) -> Reading {
  proved require plan.study.serves_unknown_sex()
  spec grains = to_grains(value, plan.study.settings.places)

  // The row that's named is the one that the table has for the age.
  claim every row in all_rows(plan) {
    if takes_unknown_sex(row, day) { result.source == "Band " + signed_decimal(row.number) }
  }

  // There's a flag just when the sexes have a range in common, and it goes by that range.
  claim (result.flag is none) == (common_limits(plan, day) is none)
  claim if common_limits(plan, day) is some(range) {
    (result.flag is some(:low)) == (grains < range.lower * grains_per_step)
      and (result.flag is some(:high)) == (grains > range.upper * grains_per_step)
  }

  // Nothing reads normal that either sex's row would flag.
  claim every sex: Sex {
    if result.flag is some(:normal) {
      flag(interval_of(plan.of(sex).band_at(day)), grains) is :normal
    }
  }

  (position, places) = (position_for_unknown(plan, day), plan.study.settings.places)
  range = if position < plan.bands_used() {
    range_of(slot_at(plan, position).band)
  } else {
    unknown_bands(plan)[position - plan.bands_used()].range
  }

  prove range == common_limits(plan, day)
  read_row(position, range, to_grains(value, places), places)
}

fn range_of(band: Band) -> Range? { Range.between(band.lower, band.upper) }

fn read_row(position: Int, range: Range?, grains: Int, places: Places) -> Reading {
  source = "Band {position + 1}"
  Range { lower, upper } = range
    else return Reading { source, limits: "no range in common", flag: none }
  Reading {
    source,
    limits: "{write_steps(lower, places)} to {write_steps(upper, places)}",
    flag: flag(Interval(lower * grains_per_step, upper * grains_per_step), grains),
  }
}
