import json
import ./age { Age }
import ./amount { Exact }
import ./helpers { point, steady_study, study_of, with_sexes }
import ./sexes { Sexes }
import ./study { Settings }

// Round ages come before Birthdays in the page's menu, but are closer.
test "Round ages are tried after Birthdays" {
  var study = study_of("birth, 0, 100\n1 y, 100, 200")
  study.settings.spacing = :birthdays
  expect find(study) == some(Remedy { places: 0, spacing: :round, bands: 6 })
}

test "a remedy can be followed in a file that lists a pin many times" {
  var study = steady_study(most_bands: 20)
  study.settings.tolerance = 4
  study.pin(365)
  var repeated = json.decode<Study>(json.encode(study).replace("[365]", "[{"365,".repeat(18)}365]"))
  found = find(repeated) else panic("whole months would do")
  found.apply(edit repeated)
  expect Plan(repeated).is_within(4)
}

// Chooses each setting in turn, and looks at the verdict.
fn slow_find(study: Study) -> Remedy? {
  spacings = [Spacing.birthdays, :round, :months, :days]
  for places in study.settings.places..=3 {
    for spacing in spacings[(spacings.find(study.settings.spacing) else panic("it's listed"))..] {
      var tried = study
      (tried.settings.places, tried.settings.spacing) = (Places(places), spacing)
      var enough: BandCount? = none
      for count in reverse study.least_bands()..=20 {
        tried.allow_bands(BandCount(count))
        if not Plan(tried).is_within(study.settings.tolerance) { break }
        enough = BandCount(count)
      }

      if enough is some(bands) { return Remedy { places: Places(places), spacing, bands } }
    }
  }

  none
}

type Modest = Int where 0 <= it <= 800
data Sample { day: Modest, lower: Modest, width: Modest, sex: Sexes }

test "the remedy agrees with trying each setting by hand" (
  first: Sample,
  second: Sample,
  pin: Modest,
  parting: Modest?,
  settings: Settings,
) {
  set_time_limit(120s)
  values = [first, second].map(
    it => point(
      Age(it.day),
      Exact.units(it.lower * 10),
      Exact.units((it.lower + it.width + 1) * 10),
      sex: it.sex,
    )
  )
  var study = Study(settings, with_sexes(values[0], values[1..]))
  study.fix_parting(parting.map(day => Age(day)))
  if pin > 0 { study.pin(Age(pin)) }
  expect find(study) == slow_find(study)
}
