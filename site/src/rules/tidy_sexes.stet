// Tidies a table for both sexes, without moving its parting.
//
// Its days are laid end to end, in the order of its rows, so that it can be tidied as one table and
// a spare row goes wherever it does most good. As with any tidying, the answer is checked.
import ./bands { Band, Day, Edge, is_table, worst_of }
import ./parting { Choice }
import ./search { Best, fewest_bands }
import ./tables { Goal, Table }
import ./tidy { tidy }

pub fn tidy_table(goal: Goal, choice: Choice, most_rows: Size) -> Table {
  proved require goal.is_sound()
  proved require choice.table.rows() <= most_rows and goal.is_met_by(choice.table, choice.worst)
  claim terminates
  claim never panics
  claim result.rows() <= most_rows and goal.is_met_by(result, choice.worst)
  claim result.parting() >= choice.table.parting()
  claim goal.has_sexes or result.shared == result.rows()

  // A lineup would have each of these days twice, and take twice as long to give the same bands.
  if not goal.has_sexes {
    best = Best { bands: choice.table.female, worst: choice.worst }
    return Table.never_parted(tidy(goal.female, best, most_rows))
  }

  if propose(goal, choice, most_rows) is some(proposed)
      and goal.permits(proposed)
      and proposed.rows() <= most_rows
      and proposed.parting() == choice.table.parting()
      and worst_of(goal.female, proposed.female).size <= choice.worst
      and worst_of(goal.male, proposed.male).size <= choice.worst {
    return proposed
  }

  choice.table
}

fn propose(goal: Goal, choice: Choice, most_rows: Size) -> Table? {
  proved require goal.is_sound() and goal.permits(choice.table)
  claim terminates
  claim never panics

  lineup = Lineup { size: goal.female.size, parting: choice.table.parting() }
  days = lineup.days(goal)
  bands = try fewest_bands(days, choice.worst, most_rows)
  lineup.table(tidy(days, Best { bands, worst: choice.worst }, most_rows))
}

// Each shared day comes twice, once for each sex, with no edge between them. Then come the female
// days from the parting on, and then the male ones.
data Lineup { size: Size, parting: Size } where parting <= size

fn Lineup.female_start(self) -> Int { 2 * @parting }

fn Lineup.male_start(self) -> Int { @parting + @size }

fn Lineup.day_at(self, position: Size) -> Size {
  if position < @female_start() { return position / 2 }
  position - if position < @male_start() { @parting } else { @size }
}

fn Lineup.days(self, goal: Goal) -> List<Day> {
  List.filled_by(2 * @size, position => {
    day = @day_at(position)
    if position < @female_start() {
      if position % 2 == 0 { goal.female[day] } else { Day { ..goal.male[day], edge: :barred } }
    } else {
      own = if position < @male_start() { goal.female[day] } else { goal.male[day] }
      Day { ..own, edge: if day == @parting { :pinned } else { own.edge } }
    }
  })
}

fn Lineup.table(self, rows: [Band]) -> Table {
  var table = Table { female: [], male: [], shared: 0 }
  for row in rows {
    band = Band { ..row, from: @day_at(row.from), to: @day_at(row.to - 1) + 1 }
    if row.from < @male_start() { table.female.push(band) }
    if not (@female_start() <= row.from < @male_start()) { table.male.push(band) }
    if row.from < @female_start() { table.shared = table.female.size }
  }

  table
}
