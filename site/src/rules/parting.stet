// Finds the table for both sexes with the smallest worst miss, and where they part in it.
//
// Parting later never gives a sex more bands of its own. So for any one tolerance, the only days
// worth trying are birth and the ends of the longest shared bands.
import ./bands { Band, Day, largest_miss }
import ./search { best_table, fewest_bands, meets }
import ./stretches { can_be_shared, own_bands, shared_bands }
import ./tables { Goal, Table, end_of }

// A table takes some of the first shared bands, and then the rest of each sex's own.
data Pieces { shared: List<Band>, female: List<Band>, male: List<Band> }

fn pieces_for(goal: Goal, tolerance: Size, most_rows: Size) -> Pieces? {
  proved require goal.is_sound()
  claim terminates
  claim never panics
  claim if result is some(pieces) { pieces.meet(goal, tolerance) }

  // They make a table that's as short as any rival, and parts no sooner.
  claim every rival: Table {
    if rival.rows() <= most_rows and goal.is_met_by(rival, tolerance) {
      result is some(pieces) and any count in 0..=pieces.shared.size {
        pieces.rows_sharing(goal, count) is some(rows)
          and rows <= rival.rows()
          and end_of(pieces.shared, count) >= rival.parting()
      }
    }
  }

  female = try own_bands(goal.female, tolerance, most_rows)
  male = try own_bands(goal.male, tolerance, most_rows)
  Pieces { shared: shared_bands(goal, tolerance, most_rows), female, male }
}

spec fn Pieces.meet(self, goal: Goal, tolerance: Int) -> Bool {
  can_be_shared(goal, @shared, tolerance)
    and meets(goal.female, @female, tolerance)
    and meets(goal.male, @male, tolerance)
}

// The rows that it takes to share so many bands. It's none if the parting is fixed elsewhere.
fn Pieces.rows_sharing(self, goal: Goal, count: Size) -> Int? {
  day = end_of(@shared, count)
  if goal.parting is some(fixed) and fixed != day { return none }
  count + (@female.size - ended_by(@female, day)) + (@male.size - ended_by(@male, day))
}

fn ended_by(bands: [Band], day: Size) -> Size { bands.partition_point(band => band.to <= day) }

fn Pieces.table_sharing(self, count: Size) -> Table {
  Table {
    female: joined(@shared[..count], @female),
    male: joined(@shared[..count], @male),
    shared: count,
  }
}

// The shared bands, and then what's left of a sex's own.
fn joined(shared: [Band], own: [Band]) -> List<Band> {
  day = end_of(shared, shared.size)
  at = ended_by(own, day)
  if at == own.size { return shared }
  shared + [Band { ..own[at], from: day }] + own[at + 1..]
}

// The fewest rows that meet the tolerance, unless that's over `most_rows`.
pub fn fewest_rows(goal: Goal, tolerance: Size, most_rows: Size) -> Size? {
  proved require goal.is_sound()
  claim terminates
  claim never panics
  claim if result is some(rows) {
    rows <= most_rows
      and goal.is_in_reach(rows, tolerance)
      and goal.is_out_of_reach(rows - 1, tolerance)
  }

  claim if result is none { goal.is_out_of_reach(most_rows, tolerance) }

  if not goal.has_sexes { return fewest_bands(goal.female, tolerance, most_rows)?.size }
  pieces = try pieces_for(goal, tolerance, most_rows)
  var fewest: Size? = none
  for count in 0..pieces.shared.size + 1 {
    if pieces.rows_sharing(goal, count) is some(rows) and rows <= (fewest else most_rows) {
      fewest = rows
    }
  }

  fewest
}

// Of the tables that meet the tolerance with so many rows, the one that parts the sexes latest.
fn latest_parted(goal: Goal, tolerance: Size, most_rows: Size) -> Table? {
  proved require goal.is_sound()
  claim terminates
  claim never panics
  claim if result is some(table) {
    table.rows() <= most_rows
      and goal.is_met_by(table, tolerance)
      and goal.parts_by(table.parting(), most_rows, tolerance)
  }

  claim if result is none { goal.is_out_of_reach(most_rows, tolerance) }

  pieces = try pieces_for(goal, tolerance, most_rows)
  for count in reverse 0..pieces.shared.size + 1 {
    if pieces.rows_sharing(goal, count) is some(rows) and rows <= most_rows {
      return pieces.table_sharing(count)
    }
  }

  none
}

// A table whose worst miss is `worst`. None of so few rows beats it, or ties and parts later.
pub data Choice { table: Table, worst: Size }

pub fn choose(goal: Goal, most_rows: Size) -> Choice {
  proved require goal.is_sound() and goal.has_room(most_rows)
  claim terminates
  claim never panics
  claim result.table.rows() <= most_rows and goal.is_met_by(result.table, result.worst)
  claim goal.is_out_of_reach(most_rows, result.worst - 1)
  claim goal.parts_by(result.table.parting(), most_rows, result.worst)

  if not goal.has_sexes {
    best = best_table(goal.female, most_rows)
    return Choice { table: Table.never_parted(best.bands), worst: best.worst }
  }

  var choice = Choice { table: coarsest(goal), worst: largest_miss + 1 }, too_tight = -1
  while too_tight + 1 < choice.worst {
    // This doubles the tolerance until some table meets it, and then halves the gap.
    tolerance = min(2 * too_tight + 130, (too_tight + choice.worst) / 2)
    match latest_parted(goal, tolerance, most_rows) {
      some(table) => choice = Choice { table, worst: tolerance }
      none => too_tight = tolerance
    }
  }

  choice
}

// A table with no edges but the pinned ones. Its limits are no use, but show that there is one.
fn coarsest(goal: Goal) -> Table {
  proved require goal.is_sound()
  claim terminates
  claim never panics
  claim goal.is_met_by(result, largest_miss)
  claim every most_rows: Size {
    if goal.has_room(most_rows) { result.rows() <= most_rows }
  }

  days = goal.female
  var bands = List<Band>(), shared: Size = 0
  for to in 1..days.size + 1 {
    if to == days.size or days[to].edge is :pinned {
      bands.push(Band { from: end_of(bands, bands.size), to, lower: 0, upper: 1 })
      if to <= (goal.parting else to) { shared = bands.size }
    }
  }

  Table { female: bands, male: bands, shared }
}
