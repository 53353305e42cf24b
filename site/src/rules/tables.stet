// What a table for both sexes is, and what's asked of it.
import ./bands { Band, Day, all_follow, is_table }
import ./room { pins_in }

// Each sex's bands, from birth on. The first `shared` are the same for both, and count once.
pub data Table { female: List<Band>, male: List<Band>, shared: Size }

pub fn Table.never_parted(bands: [Band]) -> Table {
  Table { female: bands, male: bands, shared: bands.size }
}

pub fn Table.rows(self) -> Int { @female.size + @male.size - @shared }

// The first day that isn't shared. If the sexes never part, it's past the last day.
pub fn Table.parting(self) -> Size { end_of(@female, @shared) }

// The day after so many of the bands.
pub fn end_of(bands: [Band], count: Size) -> Size {
  if count == 0 { 0 } else { bands[count - 1].to }
}

// Each sex's days, and the parting if it's fixed. A test with no sexes needs only one search.
pub data Goal { female: [Day], male: [Day], parting: Size? = none, has_sexes: Bool = true }

// The sexes have the same edges, and a fixed parting is one of the pinned ones.
pub spec fn Goal.is_sound(self) -> Bool {
  0 < @female.size == @male.size
    and (every day in 0..@female.size { @female[day].edge == @male[day].edge })
    and (@has_sexes or (@female == @male and @parting is none))
    and (@parting is not some(day)
      or day == 0
      or (day < @female.size and @female[day].edge is :pinned))
}

pub fn Goal.permits(self, table: Table) -> Bool {
  is_table(@female, table.female)
    and is_table(@male, table.male)
    and table.shared <= min(table.female.size, table.male.size)
    and (every i in 0..table.shared { table.female[i] == table.male[i] })
    and (@parting is not some(day) or table.parting() == day)
}

pub spec fn Goal.is_met_by(self, table: Table, tolerance: Int) -> Bool {
  @permits(table)
    and all_follow(@female, table.female, tolerance)
    and all_follow(@male, table.male, tolerance)
}

// No table of this many rows or fewer meets the tolerance.
pub spec fn Goal.is_out_of_reach(self, most_rows: Int, tolerance: Int) -> Bool {
  every rival: Table {
    not (rival.rows() <= most_rows and @is_met_by(rival, tolerance))
  }
}

// Some table of this many rows or fewer meets the tolerance.
pub spec fn Goal.is_in_reach(self, most_rows: Int, tolerance: Int) -> Bool {
  any table: Table { table.rows() <= most_rows and @is_met_by(table, tolerance) }
}

pub proof fn is_reached(goal: Goal, table: Table, most_rows: Int, tolerance: Int) {
  require table.rows() <= most_rows and goal.is_met_by(table, tolerance)
  claim goal.is_in_reach(most_rows, tolerance)
}

// The least tolerance that so many rows can meet.
pub spec fn Goal.is_least(self, most_rows: Int, tolerance: Int) -> Bool {
  @is_in_reach(most_rows, tolerance) and @is_out_of_reach(most_rows, tolerance - 1)
}

pub proof fn least_is_the_threshold(goal: Goal, most_rows: Int, least: Int, tolerance: Int) {
  require goal.is_least(most_rows, least)
  claim (least <= tolerance) == goal.is_in_reach(most_rows, tolerance)
}

pub proof fn least_is_unique(goal: Goal, most_rows: Int, first: Int, second: Int) {
  require goal.is_least(most_rows, first) and goal.is_least(most_rows, second)
  claim first == second
}

// No table of this many rows that meets the tolerance parts the sexes later than this day.
pub spec fn Goal.parts_by(self, day: Int, most_rows: Int, tolerance: Int) -> Bool {
  every rival: Table {
    if rival.rows() <= most_rows and @is_met_by(rival, tolerance) { rival.parting() <= day }
  }
}

// There's a row for the first day and one for each later pin, and from a fixed parting on, a second
// for each of those.
pub spec fn Goal.has_room(self, most_rows: Int) -> Bool {
  match @parting {
    some(day) => 2 + pins_in(@female[1..]) + pins_in(@female[day + 1..]) <= most_rows
    none => 1 + pins_in(@female[1..]) <= most_rows
  }
}
