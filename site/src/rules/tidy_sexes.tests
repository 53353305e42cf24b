import ./helpers { day_of, sampled_day }
import ./parting { choose }

fn tidied(goal: Goal, most_rows: Size) -> Table {
  tidy_table(goal, choose(goal, most_rows), most_rows)
}

fn limits(bands: [Band]) -> List<(Int, Int, Int)> {
  bands.map(band => (Int(band.from), Int(band.lower), Int(band.upper)))
}

test "a shared limit is midway between the sexes, and one sex's miss doesn't excuse the other" {
  female = [day_of(10, 100), day_of(10, 100), day_of(20, 100)]
  male = [day_of(14, 100), day_of(50, 150), day_of(50, 190)]
  table = tidied(Goal { female, male }, 3)
  expect limits(table.female) == [(0, 12, 100), (1, 15, 100)]
  expect limits(table.male) == [(0, 12, 100), (1, 50, 170)]
}

test "spare rows are used by both sexes, though the worst miss needs none of them" {
  female = [day_of(0, 100), day_of(0, 160, :barred), day_of(0, 160)]
  male = [day_of(70, 200), day_of(70, 200, :barred), day_of(70, 210)]
  expect choose(Goal { female, male }, 4).table.rows() == 2
  table = tidied(Goal { female, male }, 4)
  expect limits(table.female) == [(0, 0, 130), (2, 0, 160)]
  expect limits(table.male) == [(0, 70, 200), (2, 70, 210)]
}

type Small = Int where 0 <= it <= 20
data Sample { female: (Small, Small), male: (Small, Small)?, edge: Edge }

test "what's proposed always passes the check" (
  first: Sample,
  more: List<Sample>,
  fixed: Small?,
  spare: Small,
) {
  var samples = [first] + more
  parting = fixed.map(day => Size(day % samples.size))
  if parting is some(day) { samples[day].edge = :pinned }
  female = samples.map(it => sampled_day(it.female, it.edge))
  male = samples.map(it => sampled_day(it.male else it.female, it.edge))
  goal = Goal { female, male, parting }
  most_rows = 2 + 2 * samples[1..].count(it => it.edge is :pinned) + spare % 6
  choice = choose(goal, most_rows)
  expect propose(goal, choice, most_rows) == some(tidy_table(goal, choice, most_rows))
}

test "sexes with the same curves get the bands of a test with no sexes" (
  first: Sample,
  more: List<Sample>,
  spare: Small,
) {
  days = ([first] + more).map(it => sampled_day(it.female, it.edge))
  most_rows = 1 + days[1..].count(day => day.edge is :pinned) + spare % 6
  expect tidied(Goal { female: days, male: days }, most_rows)
    == tidied(Goal { female: days, male: days, has_sexes: false }, most_rows)
}
