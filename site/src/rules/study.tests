import json
import ./helpers { point, points_of, put_value, steady_study }

test "pins and the number of bands make room for each other" {
  var study = steady_study(most_bands: 3)
  study.pin(10)
  expect study.pin(10) fails :already_pinned
  expect study.pin(0) fails :pin_at_birth
  study.pin(20)
  expect study.pin(30) fails :too_many_pins
  expect study.allow_bands(2) fails :too_many_pins
  study.unpin(10)
  study.allow_bands(2)
  expect study.pins == [20] and study.most_bands == 2
}

test "a handle can't land on another, and the last one stays" {
  var study = steady_study()
  expect study.move_handle(0, point(3652, 1, 2)) fails :age_taken
  study.move_handle(0, point(5, 1, 2))
  study.remove_handle(3652, :both)
  expect study.remove_handle(5, :both) fails :last_handle
  expect study.handles.list == [point(5, 1, 2)]
  study.fit_curves()
  expect study == steady_study()
}

test "a study never has curves without handles" {
  expect Study(Settings {}, Points()) fails :no_values
  var study = steady_study()
  study.set_references(Points())
  expect study.fit_curves() fails :no_values
  expect study.handles == steady_study().handles
}

// The sexes share the handles at birth and on day 100, and have their own on day 200.
fn forked_study() -> Study {
  Study(Settings {}, points_of([
    point(0, 1, 2),
    point(100, 1, 2),
    point(200, 1, 3, sex: :female),
    point(200, 1, 4, sex: :male),
  ]))
}

test "each sex needs a value to be fitted to, and keeps a handle" {
  hers = point(0, 1, 2, sex: :female)
  expect Study(Settings {}, points_of([hers])) fails :no_values_for(:male)
  expect Study(Settings {}, points_of([hers.with_sex(:male)])) fails :no_values_for(:female)
  var study = Study(Settings {}, points_of([hers, point(9, 1, 2)]))
  expect study.remove_handle(9, :both) fails :last_handle
  study.remove_handle(0, :female)
  expect study.handles.list == [point(9, 1, 2)]
}

test "a handle can share an age with the other sex's, but not with one for both" {
  var study = forked_study()
  study.move_handle(200, point(300, 1, 5, sex: :female))
  study.move_handle(200, point(300, 1, 6, sex: :male))
  expect study.handles.list[2..] == [point(300, 1, 5, sex: :female), point(300, 1, 6, sex: :male)]
  expect study.move_handle(300, point(100, 1, 5, sex: :female)) fails :age_taken
  expect study.move_handle(100, point(100, 1, 5, sex: :female)) fails :age_taken
  expect study.move_handle(100, point(300, 1, 5)) fails :age_taken
}

test "a new handle is for both only if no neighbor is for one sex" {
  var study = forked_study()
  expect [50, 150, 250].map(day => study.sex_of_new_handle(Age(day), :male))
    == [:both, :male, :male]
  study.move_handle(40, point(40, 1, 2, sex: :female))
  expect [20, 40, 50].map(day => study.sex_of_new_handle(Age(day), :male)) == [:male, :male, :male]
  expect steady_study().sex_of_new_handle(each(9, 9000), :female) is :both
}

test "a pin after a fixed parting takes two rows, and one on it takes none" {
  var study = forked_study()
  study.pin(50)
  study.pin(150)
  for (day, rows) in [(0, 6), (20, 7), (50, 5), (100, 6), (150, 4), (9000, 5)] {
    study.fix_parting(Age(day))
    expect (day, study.least_bands()) == (day, rows)
  }

  expect study.last_day() == 9000
}

test "no change leaves too few rows for the pins and a fixed parting" {
  var study = forked_study()
  study.allow_bands(2)
  expect study.fix_parting(100) fails :too_few_rows(3)
  study.allow_bands(4)
  study.fix_parting(100)
  expect study.allow_bands(2) fails :too_few_rows(3)
  expect study.pin(101) fails :too_few_rows(5)
  study.pin(99)
  study.pin(100)
  expect study.fix_parting(99) fails :too_few_rows(5)
  study.fix_parting(none)
  study.allow_bands(3)
}

test "a fixed parting takes no rows until a test has sexes" {
  var study = steady_study(most_bands: 2)
  study.fix_parting(9000)
  expect study.fixed_parting() is none and study.last_day() == 3652
  his = point(5, 1, 2, sex: :male)
  expect put_value(edit study, his) fails :too_few_rows(3)
  expect study.move_handle(5, his) fails :too_few_rows(3)
  study.allow_bands(3)
  put_value(edit study, his)
  expect study.fixed_parting() == some(9000)
}

test "a file is refused if it has too few rows for its parting, or no handle for a sex" {
  var study = forked_study()
  study.fix_parting(100)
  saved = json.encode(study)
  expect json.try_decode<Study>(saved) == some(study)
  expect json.try_decode<Study>(saved.replace(`"most_bands":8`, `"most_bands":2`)) is none
  expect json.try_decode<Study>(saved.replace(`"female"`, `"both"`)) is none
  expect json.try_decode<Study>(json.encode(steady_study()).replace(`"both"`, `"male"`)) is none
}

test "each spacing allows the ages that it names" {
  ages = [13, 30, 31, 42, 98, 182, 365, 699, 730, 760, 1095]
  expect ages.filter(day => Spacing.round.allows(day)) == [13, 30, 42, 182, 365, 730, 1095]
  expect Spacing.round.allows(700)
  expect ages.filter(day => Spacing.birthdays.allows(day)) == [365, 730, 1095]
  expect ages.filter(day => Spacing.months.allows(day)) == [13, 30, 42, 182, 365, 730, 760, 1095]
  expect ages.all(day => Spacing.days.allows(day))
}

test "the spacings allow just the listed days, over a whole lifetime" {
  newborn = List.filled_by(30, day => day) + [35, 42, 49, 56, 63, 70, 77, 84]
  months = List.filled_by(1440, i => (F64(i + 1) * 365.25 / 12.0).to_int_clamped())
  birthdays = List.filled_by(120, i => (F64(i + 1) * 365.25).to_int_clamped())
  (spacing, listed) = each(
    (Spacing.round, newborn + months[..23] + birthdays[1..]),
    (Spacing.birthdays, birthdays),
    (Spacing.months, newborn + months),
  )
  expect List.filled_by(43_831, day => day).filter(day => spacing.allows(day)) == listed.sorted()
}

test "any study reads back from its file" (study: Study) {
  expect json.try_decode<Study>(json.encode(study)) == some(study)
}

test "a saved study reads back, unless it breaks a rule" {
  var study = steady_study(most_bands: 2)
  study.pin(365)
  saved = json.encode(study)
  expect json.try_decode<Study>(saved) == some(study)
  expect json.try_decode<Study>(saved.replace("[365]", "[365,730]")) is none
  expect json.try_decode<Study>(saved.replace(`"upper":100`, `"upper":0`)) is none
  expect json.try_decode<Study>(saved.replace(`"age":0`, `"age":3652`)) is none
}
