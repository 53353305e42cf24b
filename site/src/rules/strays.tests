import ./helpers { point, points_of, put_value, study_of }
import ./sexes { Sexes }
import ./study { Settings, Study }

// The older is a shade further off, but both figures are 66.7%.
test "of values with the same figure, the youngest is named" {
  var study = study_of("birth, 10, 20")
  for value in [point(3287, 10, 40.01), point(1826, 10, 40), point(365, 10, 30)] {
    put_value(edit study, value)
  }

  expect warning(Plan(study)) == some(
    "3 reference values are outside the tolerance. The farthest, at 5 y, is 66.7% off the curves."
  )
}

test "values that a fit has no handles left for are warned of" {
  noisy = List.filled_by(100, i => point(age.Age(i), 10, if i % 2 == 0 { 30 } else { 20 }))
  expect warning(Plan(Study(Settings {}, points_of(noisy)))) is not none
}

test "a value is measured against its own sex's curves, or the worse of both" {
  plan = Plan(study_of("birth, F, 10, 20\nbirth, M, 10, 30"))
  expect Sexes.all.map(sex => distance(plan, point(9, 10, 22, sex: sex))) == [667, 167, 667]
  expect Sexes.all.map(sex => distance(plan, point(9, 10, 28, sex: sex))) == [445, 445, 112]
}

test "a tie goes to the younger, and then to the female" {
  var study = study_of("birth, 10, 20")
  put_value(edit study, point(1826, 10, 40, sex: :male))
  put_value(edit study, point(3652, 10, 40, sex: :female))
  expect warning(Plan(study)) == some(
    "2 reference values are outside the tolerance. The farthest, the male value at 5 y, is 66.7% off the curves."
  )
  put_value(edit study, point(1826, 10, 40, sex: :female))
  expect warning(Plan(study))?.contains("the female value at 5 y") == some(true)
}
