// The sentences that report on a plan. The page and the exported table both use them.
import ./age
import ./amount { write_grains, write_percent, write_steps }
import ./flags { Disagreement, Flag, disagreements, interval_of }
import ./plan { Plan }
import ./study { Refusal, Settings, Study }
import ./unknown { unknown_bands }

pub table explain(refusal: Refusal) -> Text {
  :no_values              => "There are no reference values to fit the curves to."
  :no_values_for(:female) => "There are no female values, and each sex needs some to fit its curves to."
  :no_values_for(:male)   => "There are no male values, and each sex needs some to fit its curves to."
  :pin_at_birth           => "The first band always starts at birth."
  :already_pinned         => "That edge is already pinned."
  :too_many_pins          => "There has to be one more band than there are pins. Allow more, or unpin one."
  :too_few_rows(needed)   => "The pins and the fixed parting would take {needed} rows. Allow that many bands, unpin one, or clear the parting."
  :last_handle            => "The curves need at least one pair of handles."
  :age_taken              => "There are already handles at that age."
  :changed_elsewhere      => "Another tab has changed this test since you began, so that wasn’t saved."
}

pub fn band_count(count: Int) -> Text { count.with_noun("band", "bands") }

pub fn tolerance(settings: Settings) -> Text {
  "{settings.tolerance.text().without_trailing_zeros()}%"
}

pub fn with_unit(number: Str, settings: Settings) -> Text { "{number} {settings.unit}".trim() }

pub fn verdict(plan: Plan) -> Text {
  claim result.starts_with("Within") == plan.follows(plan.study.settings.tolerance.units)

  study = plan.study
  if plan.is_within(study.settings.tolerance) {
    "Within the {tolerance(study.settings)} tolerance"
  } else {
    "{band_count(study.most_bands)} can’t meet the {tolerance(study.settings)} tolerance"
  }
}

pub fn parting(plan: Plan) -> Text {
  day = plan.parting() else return "The sexes never part."
  "The sexes part at {age.write(day)}{if plan.study.parting is none { "" } else { ", which is fixed" }}."
}

pub fn unknown_count(plan: Plan) -> Text? {
  count = unknown_bands(plan).size
  if count == 0 { return none }
  "{count.with_noun("more row is", "more rows are")} for an unknown sex."
}

pub fn unknown_warning(plan: Plan) -> Text? {
  claim (result is none) == every band in unknown_bands(plan) { band.range is not none }

  count = unknown_bands(plan).count(band => band.range is none)
  if count == 0 { return none }
  "The female and male limits leave no range in common at some ages, so {count.with_noun("Unknown row flags", "Unknown rows flag")} every result."
}

// The bands cover every age, which makes them look better founded than they may be.
pub fn caution(study: Study) -> Text {
  (youngest, oldest) = study.shaped_ages(:both)
  under = if youngest > 0 { "under {age.write(youngest)} or " } else { "" }
  "The bands cover every age, but nothing here describes ages {under}past {age.write(oldest)}."
}

// Says where the worst miss is, and what it would do to a result.
pub fn worst_place(plan: Plan) -> Text {
  track = plan.worst_track()
  (worst, settings) = (track.worst, plan.study.settings)
  if worst.size == 0 { return "The bands match the curves at every age." }
  curves = track.curves.on(worst.day)
  limit = with_unit(write_steps(worst.limit, settings.places), settings)
  curve = write_grains(curves.limit(worst.side), settings.places)
  whose = if plan.study.has_sexes() {
    "The worst miss is for {plan.whose_worst().in_words}. "
  } else {
    ""
  }

  place = "{whose}At {age.write(worst.day)} the {worst.side.name} limit is {limit}, and its curve is at {curve}."
  beyond = if worst.side is :lower { Flag.low } else { :high }
  widest = disagreements(curves, interval_of(track.band_at(worst.day)))
      .filter(it => it.change.first == beyond or it.change.second == beyond)
      .max_by(it => it.most - it.least)
    else return place
  "{place} A result of {results(widest, settings)} would read {widest.change.second.name} instead of {widest.change.first.name}."
}

pub fn results(found: Disagreement, settings: Settings) -> Text {
  least = write_steps(found.least, settings.places)
  if found.least == found.most {
    least
  } else {
    "{least} to {write_steps(found.most, settings.places)}"
  }
}
