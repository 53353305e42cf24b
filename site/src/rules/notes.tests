import ./helpers { point, put_value, study_of }
import ./slots
import ./study { Study }

fn notes_of(study: Study) -> List<Text> {
  plan = Plan(study)
  List.filled_by(plan.bands_used(), i => note(plan, slots.slot_at(plan, i).patients()))
}

test "one day beyond the handles is enough for a note" {
  var study = study_of("10 d, 10, 20\n20 d, 10, 20")
  study.pin(9)
  study.pin(22)
  expect notes_of(study)[1]
    == "Nothing describes ages under 10 d. Nothing describes ages past 20 d."
}

test "each band names its own farthest value, after the ages, and a tie goes to the youngest" {
  var study = study_of("1 d, 10, 20\n20 d, 10, 20")
  study.pin(10)
  for value in [point(2, 10, 30), point(9, 10, 40), point(10, 10, 30), point(25, 10, 30)] {
    put_value(edit study, value)
  }

  expect notes_of(study) == [
    "Nothing describes ages under 1 d. The value at 9 d is 66.7% off the curves.",
    "Nothing describes ages past 20 d. The value at 10 d is 50.0% off the curves.",
  ]
}

test "a note goes by the handles and values of its row's sexes" {
  var study = study_of("5 d, F, 10, 20\n20 d, F, 10, 20\n9 d, M, 10, 20\n25 d, M, 10, 20")
  put_value(edit study, point(12, 10, 40, sex: :male))
  expect notes_of(study) == [
    "Nothing describes ages under 9 d. Nothing describes ages past 20 d. The male value at 12 d is 66.7% off the curves.",
  ]
  study.fix_parting(0)
  expect notes_of(study) == [
    "Nothing describes ages under 5 d. Nothing describes ages past 20 d.",
    "Nothing describes ages under 9 d. Nothing describes ages past 25 d. The male value at 12 d is 66.7% off the curves.",
  ]
}

test "a value for both has one figure, in either sex's row" {
  var study = study_of("birth, F, 10, 20\nbirth, M, 10, 30")
  put_value(edit study, point(12, 10, 20))
  expect notes_of(study).map(text => text.ends_with("The value at 12 d is 100.0% off the curves."))
    == [true, true]
}
