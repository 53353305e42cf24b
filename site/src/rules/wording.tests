import ./helpers { point, points_of, steady_study, study_of }
import ./study { Study }

test "the verdict counts the bands that are allowed, even if fewer are of any use" {
  var study = steady_study(most_bands: 20)
  (study.settings.tolerance, study.settings.spacing) = (2, :birthdays)
  plan = Plan(study)
  expect plan.female.bands.size < 20 and verdict(plan) == "20 bands can’t meet the 2% tolerance"
}

// The lower curve goes from 10 to 30, so the band's limit is 15, which is half off at both ends.
test "a miss of the lower limit is told by the results that it would call low" {
  values = points_of([point(0, 10, 1000), point(100, 30, 1000)])
  plan = Plan(Study(Settings { unit: "U/L", basis: :limit }, values, most_bands: 1))
  expect worst_place(plan)
    == "At birth the lower limit is 15 U/L, and its curve is at 10.0. A result of 10 to 14 would read low instead of normal."
}

test "a miss that changes no result's flag names none" {
  plan = Plan(Study(Settings {}, points_of([point(0, 9.8, 20)])))
  expect worst_place(plan) == "At birth the lower limit is 10, and its curve is at 9.8."
}

// The best band is 0 to 1, and each limit is 0.2 from a range that's 0.6 wide.
test "a range that's narrower than the last digit isn't passed as within a tolerance that it misses" {
  plan = Plan(Study(Settings { tolerance: 20 }, points_of([point(0, 0.2, 0.8)]), most_bands: 1))
  expect verdict(plan) == "1 band can’t meet the 20% tolerance" and plan.female.worst.size == 334
}

test "the verdict says whose the worst miss is, and a tie goes to the younger and then the female" {
  (rows, start) = each(
    (
      "0, F, 10, 41\n0, M, 10, 20",
      "females. At birth the upper limit is 25, and its curve is at 41.0.",
    ),
    (
      "0, M, 10, 41\n0, F, 10, 20",
      "males. At birth the upper limit is 25, and its curve is at 41.0.",
    ),
    ("0, F, 10, 20\n0, M, 20, 30", "females. At birth"),
    ("0, F, 20, 30\n0, M, 10, 20\n9 d, F, 10, 20", "females. At birth"),
    ("0, F, 15, 25\n0, M, 10, 20\n9 d, F, 20, 30", "males. At birth"),
    ("0, 10, 20\n9 d, 20, 30\n20 d, M, 20, 30", "both sexes. At birth"),
  )
  var study = study_of(rows)
  study.allow_bands(1)
  expect worst_place(Plan(study)).starts_with("The worst miss is for {start}")
}
