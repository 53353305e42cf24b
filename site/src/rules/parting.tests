import ./bands { Edge, worst_of }
import ./helpers { day_of, sampled_day, slow_best, slow_one_band, starts }

// The sexes are alike for ten days, and then 20 apart.
const female = List.filled(20, day_of(0, 100))
const male = List.filled_by(20, day => day_of(0, if day < 10 { 100 } else { 120 }))

test "the sexes part where they come to differ, if there are rows for that" {
  choice = choose(Goal { female, male }, 3)
  expect choice.worst == 0 and choice.table.parting() == 10 and choice.table.rows() == 3
  expect starts(choice.table.female) == [0, 10] and starts(choice.table.male) == [0, 10]
  expect fewest_rows(Goal { female, male }, 0, 20) == some(3)
}

// Parting at birth also misses by 10%, with one band for each.
test "a tie goes to never parting" {
  choice = choose(Goal { female, male }, 2)
  expect choice.worst == 100 and choice.table.parting() == 20
}

test "a fixed parting holds even where it does no good" {
  choice = choose(Goal { female, male: female, parting: 0 }, 5)
  expect choice.table.shared == 0 and choice.table.rows() == 2
}

type Small = Int where 0 <= it <= 6
data Sample { female: (Small, Small), male: (Small, Small)?, edge: Edge }

// The least worst miss of so many bands that both sexes share.
fn slow_shared(goal: Goal, from: Size, end: Size, bands_left: Int) -> Int? {
  if from == end { return 0 }
  if bands_left == 0 { return none }
  var found = List<Int>()
  for to in from + 1..=end {
    edge = goal.female.get(to)?.edge else :free
    if edge is not :barred and slow_shared(goal, to, end, bands_left - 1) is some(rest) {
      found.push(max(slow_one_band(goal.female[from..to] + goal.male[from..to]), rest))
    }

    if edge is :pinned { break }
  }

  found.min()
}

// Tries every parting and every way to deal out the rows. It returns the least worst miss, with
// the oldest parting that gives it.
fn slow_choice(goal: Goal, most_rows: Int) -> (Int, Int)? {
  var found = List<(Int, Int)>()
  for day in 0..=goal.female.size {
    may_part = day == 0 or goal.female.get(day)?.edge != some(:barred)
    if not may_part or day != (goal.parting else day) { continue }
    for shared in 0..=most_rows {
      before = slow_shared(goal, 0, day, shared) else continue
      for own in 0..=most_rows - shared {
        hers = slow_best(goal.female, day, own) else continue
        his = slow_best(goal.male, day, most_rows - shared - own) else continue
        found.push((max(before, max(hers, his)), day))
      }
    }
  }

  found.min_by(((worst, day)) => (worst, -day))
}

test "the choice agrees with trying every table" (
  first: Sample,
  more: List<Sample>,
  fixed: Small?,
  most_rows: Small,
) {
  set_time_limit(120s)
  var samples = [first] + more[..min(more.size, 4)]
  parting = fixed.map(day => Size(day % samples.size))
  if parting is some(day) { samples[day].edge = :pinned }
  hers = samples.map(it => sampled_day(it.female, it.edge))
  his = samples.map(it => sampled_day(it.male else it.female, it.edge))
  goal = Goal { female: hers, male: his, parting }
  rows = most_rows + 1
  expected = slow_choice(goal, rows) else {
    expect fewest_rows(goal, largest_miss, rows) is none
    return
  }

  choice = choose(goal, rows)
  expect (Int(choice.worst), Int(choice.table.parting())) == expected
  expect goal.permits(choice.table) and choice.table.rows() <= rows
  expect max(worst_of(hers, choice.table.female).size, worst_of(his, choice.table.male).size)
    == choice.worst

  fewest = fewest_rows(goal, choice.worst, 20) else panic("the choice meets its own miss")
  expect slow_choice(goal, fewest)?.0 == some(expected.0)
  expect slow_choice(goal, fewest - 1)?.0 != some(expected.0)
}
