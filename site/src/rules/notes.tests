import ./helpers { point, put_value, study_of }
import ./study { Study }

fn notes_of(study: Study) -> List<Text> {
  plan = Plan(study)
  plan.female.bands.map(band => note(plan, band))
}

test "one day beyond the handles is enough for a note" {
  var study = study_of("10 d, 10, 20\n20 d, 10, 20")
  study.pin(9)
  study.pin(22)
  expect notes_of(study)[1]
    == "Nothing describes ages under 10 d. Nothing describes ages past 20 d."
}

test "each band names its own farthest value, after the ages, and a tie goes to the youngest" {
  var study = study_of("1 d, 10, 20\n20 d, 10, 20")
  study.pin(10)
  for value in [point(2, 10, 30), point(9, 10, 40), point(10, 10, 30), point(25, 10, 30)] {
    put_value(edit study, value)
  }

  expect notes_of(study) == [
    "Nothing describes ages under 1 d. The value at 9 d is 66.7% off the curves.",
    "Nothing describes ages past 20 d. The value at 10 d is 50.0% off the curves.",
  ]
}
