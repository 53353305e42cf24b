// The table of bands for a study.
import ./bands { Day, Miss, Span, all_follow, has_a_day_for_each_band }
import ./tidy_sexes { tidy_table }
import ./parting { choose, fewest_rows }
import ./room { counts_pins }
import ./sexes { Sex, Sexes }
import ./study { BandCount, Study, Tolerance, band_limit }
import ./tables { Goal, Table, end_of, is_reached, least_is_the_threshold, least_is_unique }
import ./track { Track, curves_of, days_of, describes }

// A test without sexes has the same track for each, and shares every band.
pub type Plan {
  pub readonly study: Study,
  pub readonly female: Track,
  pub readonly male: Track,
  pub readonly shared: Size,
}
  claim identical(@female.study, @study) and @female.sex is :female
  claim identical(@male.study, @study) and @male.sex is :male
  claim @goal().is_sound() and @goal().permits(@table())
  claim @bands_used() <= @study.most_bands
  claim @study.has_sexes() or @shared == @bands_used()

  // No table of the allowed size has a smaller worst miss, or the same and an older parting.
  claim @goal().is_least(@study.most_bands, @worst_size())
  claim @goal().parts_by(@table().parting(), @study.most_bands, @worst_size())

pub fn Plan.new(study: Study) -> Plan {
  claim identical(result.study, study)

  // Every study has a plan, unless the curves' floating-point sums leave the range of a limit.
  claim terminates
  claim never panics except [curves.cubic]

  (female, male) = days_for_each(study)
  goal = goal_of(study, female, male)
  proof has_room_for_pins(study, female, male, study.most_bands)
  choice = choose(goal, study.most_bands)
  table = tidy_table(goal, choice, study.most_bands)

  // The tidied table shows that the search's worst miss can be reached.
  proof is_reached(goal, table, study.most_bands, choice.worst)
  (hers, his) = (Track(study, :female, female, table.female), Track(study, :male, male, table.male))
  prove max(hers.worst.size, his.worst.size) == choice.worst
  Plan { study, female: hers, male: his, shared: table.shared }
}

fn days_for_each(study: Study) -> (List<Day>, List<Day>) {
  claim describes(result.0, study, curves_of(study, :female))
  claim describes(result.1, study, curves_of(study, :male))
  claim goal_of(study, result.0, result.1).is_sound()

  prove study.has_sexes() or study.handles.for_sex(:female) == study.handles.for_sex(:male)
  female = days_of(study, :female)
  male = if study.has_sexes() { days_of(study, :male) } else { female }
  (female, male)
}

fn goal_of(study: Study, female: [Day], male: [Day]) -> Goal {
  Goal { female, male, parting: study.fixed_parting(), has_sexes: study.has_sexes() }
}

// The rows that a study has to allow are enough for the search.
proof fn has_room_for_pins(study: Study, female: [Day], male: [Day], count: Int) {
  require describes(female, study, curves_of(study, :female)) and count >= study.least_bands()
  claim goal_of(study, female, male).has_room(count)

  counts_pins(female, study.pins, study.fixed_parting(), 1, female.size)
  if study.fixed_parting() is some(day) {
    counts_pins(female, study.pins, study.fixed_parting(), day + 1, female.size)
  }
}

pub fn Plan.goal(self) -> Goal { goal_of(@study, @female.days, @male.days) }

pub spec fn Plan.table(self) -> Table {
  Table { female: @female.bands, male: @male.bands, shared: @shared }
}

pub fn Plan.of(self, sex: Sex) -> read Track {
  if sex is :female { @female } else { @male }
}

// The greater of a figure for each of these sexes.
pub fn Plan.worse_for(self, sexes: Sexes, figure: fn(Track) -> Int) -> Int {
  if sexes is :male { return figure(@male) }
  if sexes is :both and @study.has_sexes() {
    max(figure(@female), figure(@male))
  } else {
    figure(@female)
  }
}

// Each sex has the same last day, so these go for any band.
pub fn Plan.last_day_of(self, span: Span) -> Int? { @female.last_day_of(span) }

pub spec fn Plan.holds(self, span: Span, age: Int) -> Bool { @female.holds(span, age) }

// What counts toward the bands allowed: a shared band once, and no row for an unknown sex.
pub fn Plan.bands_used(self) -> Int { @female.bands.size + @male.bands.size - @shared }

// The first day that the sexes don't share. It's none if they never part.
pub fn Plan.parting(self) -> Size? {
  claim if @study.fixed_parting() is some(day) { result is some(parting) and parting == day }

  if @shared == @female.bands.size { none } else { end_of(@female.bands, @shared) }
}

pub fn Plan.worst_size(self) -> Int {
  claim every tolerance: Int { (result <= tolerance) == @follows(tolerance) }

  max(@female.worst.size, @male.worst.size)
}

// The track that has the worst miss. A tie goes to the younger, and then to the female.
pub fn Plan.worst_track(self) -> read Track {
  claim result.worst.size == @worst_size() and identical(result, @of(result.sex))

  (hers, his) = (@female.worst, @male.worst)
  if (his.size, hers.day) > (hers.size, his.day) { @male } else { @female }
}

// It's for both sexes if they share that day's band and curves.
pub fn Plan.whose_worst(self) -> Sexes {
  claim every sex: Sex {
    if result.has(sex) { @of(sex).worst == @worst_track().worst }
  }

  day = @female.worst.day
  is_alike = @female.worst == @male.worst
    and day < end_of(@female.bands, @shared)
    and @female.days[day] == @male.days[day]
  if is_alike { :both } else { @worst_track().sex.alone }
}

// Both sexes' bands are close to their curves on every day.
pub spec fn Plan.follows(self, tolerance: Int) -> Bool {
  all_follow(@female.days, @female.bands, tolerance)
    and all_follow(@male.days, @male.bands, tolerance)
}

pub fn Plan.is_within(self, tolerance: Tolerance) -> Bool {
  claim result == @follows(tolerance.units)

  @worst_size() <= tolerance.units
}

// The fewest rows that would meet a tolerance. It's none if no number of them would.
pub fn Plan.bands_needed(self, tolerance: Tolerance) -> Size? {
  claim terminates
  claim never panics
  claim if result is some(count) {
    @goal().is_in_reach(count, tolerance.units)
      and @goal().is_out_of_reach(count - 1, tolerance.units)
  }

  claim if result is none {
    every count: Size { @goal().is_out_of_reach(count, tolerance.units) }
  }

  // The advice never contradicts the verdict.
  claim @is_within(tolerance) == (result is some(count) and count <= @study.most_bands)

  prove every rival: Table {
    if @goal().permits(rival) { rival.rows() <= 2 * @female.days.size }
  } by {
    has_a_day_for_each_band(@female.days, rival.female)
    has_a_day_for_each_band(@male.days, rival.male)
  }

  fewest_rows(@goal(), tolerance.units, 2 * @female.days.size)
}

// The fewest bands that a study could allow and meet its tolerance. It's far quicker than a plan.
pub fn bands_to_allow(study: Study) -> BandCount? {
  claim if result is some(count) { count >= study.least_bands() }
  claim every plan: Plan {
    if plan.study.is_same_but_for_bands(study) {
      plan.is_within(study.settings.tolerance)
        == (result is some(count) and count <= plan.study.most_bands)
    }
  }

  (female, male) = days_for_each(study)
  prove every plan: Plan {
    if plan.study.is_same_but_for_bands(study) {
      plan.female.days == female and plan.male.days == male
    }
  }

  spec (goal, tolerance) = (goal_of(study, female, male), study.settings.tolerance)
  prove every plan: Plan {
    if plan.study.is_same_but_for_bands(study) {
      plan.is_within(tolerance) == goal.is_in_reach(plan.study.most_bands, tolerance.units)
    }
  } by {
    least_is_the_threshold(plan.goal(), plan.study.most_bands, plan.worst_size(), tolerance.units)
  }

  fewest = try fewest_rows(goal_of(study, female, male), study.settings.tolerance.units, band_limit)

  // A file may list a pin twice, and a study has to allow a band for each.
  BandCount(max(fewest, study.least_bands()))
}

// What the worst miss would be with another number of bands, which has to have room for the pins.
pub fn Plan.worst_with(self, count: BandCount) -> Int {
  proved require count >= @study.least_bands()
  claim terminates
  claim never panics
  claim @goal().is_least(count, result)

  // The bar for the number that's allowed agrees with the verdict.
  claim if count == @study.most_bands { result == @worst_size() }

  proof has_room_for_pins(@study, @female.days, @male.days, count)
  choice = choose(@goal(), count)
  proof if count == @study.most_bands {
    least_is_unique(@goal(), count, choice.worst, @worst_size())
  }

  choice.worst
}
