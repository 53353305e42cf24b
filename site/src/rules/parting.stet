// Finds the table for both sexes with the smallest worst miss, and where they part in it.
//
// Parting later never gives a sex more bands of its own. So for any one tolerance, the only days
// worth trying are birth and the ends of the longest shared bands.
import ./bands { Band, Day, all_follow, is_in_order, is_table, is_table_to, largest_miss }
import ./bracket { Bracket }
import ./room { pins_in }
import ./search { fewest_bands, meets }
import ./shared_and_own { can_be_shared, own_bands, shared_bands, starts_sooner }
import ./tables { Goal, Table, end_of, is_reached }

// A table takes some of the first shared bands, and then the rest of each sex's own.
data Pieces { shared: List<Band>, female: List<Band>, male: List<Band> }

fn pieces_for(goal: Goal, tolerance: Size, most_rows: Size) -> Pieces? {
  proved require goal.is_sound()
  claim terminates
  claim never panics
  claim if result is some(pieces) { pieces.meet(goal, tolerance) }

  // They make a table that's as short as any rival, and parts no sooner.
  claim every rival: Table {
    if rival.rows() <= most_rows and goal.is_met_by(rival, tolerance) {
      result is some(pieces) and pieces.are_as_good_as(goal, rival)
    }
  }

  // Without sexes, one search does the work of these three.
  if not goal.has_sexes {
    bands = try fewest_bands(goal.female, tolerance, most_rows)
    proof ends_in_turn(goal.female, bands)
    return Pieces { shared: bands, female: bands, male: bands }
  }

  female = try own_bands(goal.female, tolerance, most_rows)
  male = try own_bands(goal.male, tolerance, most_rows)
  pieces = Pieces { shared: shared_bands(goal, tolerance, most_rows), female, male }
  prove every rival: Table {
    if rival.rows() <= most_rows and goal.is_met_by(rival, tolerance) {
      pieces.are_as_good_as(goal, rival)
    }
  } by {
    day = end_of(pieces.shared, min(rival.shared, pieces.shared.size))
    leaves_no_more(goal.female, pieces.female, rival.female, rival.shared, day)
    leaves_no_more(goal.male, pieces.male, rival.male, rival.shared, day)
  }

  pieces
}

spec fn Pieces.are_as_good_as(self, goal: Goal, rival: Table) -> Bool {
  count = min(rival.shared, @shared.size)
  @rows_sharing(goal, count) is some(rows)
    and rows <= rival.rows()
    and end_of(@shared, count) >= rival.parting()
}

// From the rival's parting on, or any later day, a sex has no more of its own bands than the rival.
proof fn leaves_no_more(days: [Day], own: [Band], rival: [Band], shared: Size, day: Size) {
  require is_table(days, own) and is_table(days, rival) and starts_sooner(own, rival)
  require shared <= rival.size and end_of(rival, shared) <= day
  claim own.size - ended_by(own, day) <= rival.size - shared
}

spec fn Pieces.meet(self, goal: Goal, tolerance: Int) -> Bool {
  can_be_shared(goal, @shared, tolerance)
    and meets(goal.female, @female, tolerance)
    and meets(goal.male, @male, tolerance)
}

// The rows that it takes to share so many bands. It's none if the parting is fixed elsewhere.
fn Pieces.rows_sharing(self, goal: Goal, count: Size) -> Int? {
  day = end_of(@shared, count)
  if goal.parting is some(fixed) and fixed != day { return none }
  count + (@female.size - ended_by(@female, day)) + (@male.size - ended_by(@male, day))
}

// How many of a table's bands end by this day.
fn ended_by(bands: [Band], day: Size) -> Size {
  claim result <= bands.size and end_of(bands, result) <= day
  claim result == bands.size or day < bands[result].to

  bands.partition_point(band => band.to <= day)
}

proof fn ends_in_turn(days: [Day], bands: [Band]) {
  require is_table(days, bands)
  claim every count in 0..=bands.size { ended_by(bands, end_of(bands, count)) == count }

  is_in_order(days, bands, days.size)
}

fn Pieces.table_sharing(self, goal: Goal, count: Size, tolerance: Size) -> Table {
  proved require goal.is_sound() and @meet(goal, tolerance)
  proved require count <= @shared.size and @rows_sharing(goal, count) is not none
  claim terminates
  claim never panics
  claim goal.is_met_by(result, tolerance) and result.parting() == end_of(@shared, count)
  claim @rows_sharing(goal, count) == some(result.rows())

  Table {
    female: joined(goal.female, @shared[..count], @female, tolerance),
    male: joined(goal.male, @shared[..count], @male, tolerance),
    shared: count,
  }
}

// The shared bands, and then what's left of a sex's own.
fn joined(days: [Day], shared: [Band], own: [Band], tolerance: Size) -> List<Band> {
  proved require is_table_to(days, shared, end_of(shared, shared.size))
  proved require all_follow(days, shared, tolerance) and meets(days, own, tolerance)
  claim terminates
  claim never panics
  claim meets(days, result, tolerance)
  claim result.size == shared.size + own.size - ended_by(own, end_of(shared, shared.size))
  claim every i in 0..shared.size { result[i] == shared[i] }

  day = end_of(shared, shared.size)
  at = ended_by(own, day)
  if at == own.size { return shared }
  shared + [Band { ..own[at], from: day }] + own[at + 1..]
}

// The fewest rows that meet the tolerance, unless that's over `most_rows`.
pub fn fewest_rows(goal: Goal, tolerance: Size, most_rows: Size) -> Size? {
  proved require goal.is_sound()
  claim terminates
  claim never panics
  claim if result is some(rows) {
    rows <= most_rows
      and goal.is_in_reach(rows, tolerance)
      and goal.is_out_of_reach(rows - 1, tolerance)
  }

  claim if result is none { goal.is_out_of_reach(most_rows, tolerance) }

  pieces = try pieces_for(goal, tolerance, most_rows)
  var fewest: (Size, Int)? = none
  for count in 0..pieces.shared.size + 1 {
    invariant every done in 0..count {
      if pieces.rows_sharing(goal, done) is some(rows) and rows <= most_rows {
        fewest is some((_, least)) and least <= rows
      }
    }

    invariant if fewest is some((done, least)) {
      done < count and least <= most_rows and pieces.rows_sharing(goal, done) == some(least)
    }

    if pieces.rows_sharing(goal, count) is some(rows) and rows <= (fewest?.1 else most_rows) {
      fewest = (count, rows)
    }
  }

  table = pieces.table_sharing(goal, (try fewest).0, tolerance)

  // Building the table shows that so few rows can be reached.
  proof is_reached(goal, table, table.rows(), tolerance)
  table.rows()
}

// Of the tables that meet the tolerance with so many rows, the one that parts the sexes latest.
fn latest_parted(goal: Goal, tolerance: Size, most_rows: Size) -> Table? {
  proved require goal.is_sound()
  claim terminates
  claim never panics
  claim if result is some(table) {
    table.rows() <= most_rows
      and goal.is_met_by(table, tolerance)
      and goal.parts_by(table.parting(), most_rows, tolerance)
  }

  claim if result is none { goal.is_out_of_reach(most_rows, tolerance) }

  pieces = try pieces_for(goal, tolerance, most_rows)
  proof is_in_order(goal.female, pieces.shared, end_of(pieces.shared, pieces.shared.size))
  for count in reverse 0..pieces.shared.size + 1 {
    // Sharing any more bands would take too many rows.
    invariant every more in count..pieces.shared.size + 1 {
      pieces.rows_sharing(goal, more) is not some(rows) or rows > most_rows
    }

    if pieces.rows_sharing(goal, count) is some(rows) and rows <= most_rows {
      return pieces.table_sharing(goal, count, tolerance)
    }
  }

  none
}

// A table whose worst miss is `worst`. None of so few rows beats it, or ties and parts later.
pub data Choice { table: Table, worst: Size }

pub fn choose(goal: Goal, most_rows: Size) -> Choice {
  proved require goal.is_sound() and goal.has_room(most_rows)
  claim terminates
  claim never panics
  claim result.table.rows() <= most_rows and goal.is_met_by(result.table, result.worst)
  claim goal.is_out_of_reach(most_rows, result.worst - 1)
  claim goal.parts_by(result.table.parting(), most_rows, result.worst)

  var bracket = Bracket {}, best = coarsest(goal)
  while bracket.is_open() {
    invariant bracket.is_sound() and goal.is_out_of_reach(most_rows, bracket.too_tight)
    invariant best.rows() <= most_rows and goal.is_met_by(best, min(bracket.enough, largest_miss))
    invariant bracket.enough > largest_miss
      or goal.parts_by(best.parting(), most_rows, bracket.enough)
    decreases bracket.enough - bracket.too_tight

    tolerance = bracket.next()
    match latest_parted(goal, tolerance, most_rows) {
      some(table) => (best, bracket.enough) = (table, tolerance)
      none => bracket.too_tight = tolerance
    }
  }

  Choice { table: best, worst: bracket.enough }
}

// A table with no edges but the pinned ones. Its limits are no use, but show that there is one.
fn coarsest(goal: Goal) -> Table {
  proved require goal.is_sound()
  claim terminates
  claim never panics
  claim goal.is_met_by(result, largest_miss)
  claim every most_rows: Size {
    if goal.has_room(most_rows) { result.rows() <= most_rows }
  }

  days = goal.female
  var bands = List<Band>(), shared: Size = 0
  for to in 1..days.size + 1 {
    invariant is_table_to(days, bands, end_of(bands, bands.size)) and end_of(bands, bands.size) < to
    invariant to <= days.size or end_of(bands, bands.size) == days.size
    invariant every day in end_of(bands, bands.size) + 1..to { days[day].edge is not :pinned }
    invariant bands.size
      == pins_in(days[1..min(to, days.size)]) + if to > days.size { 1 } else { 0 }
    invariant shared <= bands.size
    invariant if goal.parting is some(day) and day < to {
      end_of(bands, shared) == day and shared == pins_in(days[1..day + 1])
    } else {
      shared == bands.size
    }

    if to == days.size or days[to].edge is :pinned {
      bands.push(Band { from: end_of(bands, bands.size), to, lower: 0, upper: 1 })
      if to <= (goal.parting else to) { shared = bands.size }
    }
  }

  Table { female: bands, male: bands, shared }
}
