// Everything that the scientist has decided about one test. The bands are worked out from this.
import json { Json }
import ./age { Age }
import ./amount { Places }
import ./curves
import ./points { Point, Points }
import ./sexes { Sex, Sexes }

pub const band_limit = 20

pub type BandCount = Int where 1 <= it <= band_limit, "must be 1 to 20"
pub type Percent = Decimal(1)
pub type Tolerance = Percent where 0 <= it <= 100, "must be 0 to 100"

// What a miss is a percentage of.
pub table Basis | label: Str {
  width         | "the range’s width"
  limit         | "the limit itself"
}

// Where the page may put an edge of its own. A pin can go on any day.
pub table Spacing | label: Str     | detail: Str {
  round           | "Round ages"   | "Days and weeks at first, months up to 2 years, then birthdays"
  birthdays       | "Birthdays"    | "Whole years only"
  months          | "Whole months" | "Days and weeks at first, then any whole month"
  days            | "Any day"      | "The closest fit, at awkward ages"
}

pub fn Spacing.allows(self, day: Int) -> Bool {
  is_newborn = day < age.month_start(1) or (age.is_early(day) and day % 7 == 0)
  match self {
    :round if day < age.year_start(2) => is_newborn or age.is_month_start(day)
    :round | :birthdays => age.is_birthday(day)
    :months => is_newborn or age.is_month_start(day)
    :days => true
  }
}

// The choices that no rule restricts.
pub data Settings {
  name: Text = "",
  unit: Text = "",
  places: Places = 0,
  tolerance: Tolerance = 10,
  basis: Basis = :width,
  spacing: Spacing = :round,
  wants_unknown_rows: Bool = false,
}

pub type Study {
  pub settings: Settings,
  pub readonly references: Points,
  pub readonly handles: Points,
  pub readonly pins: List<Age>,
  pub readonly most_bands: BandCount,

  // The day on which the sexes part, if she has fixed it.
  pub readonly parting: Age? = none,
}
  claim @handles.has_any_for(:female) and @handles.has_any_for(:male)

  // There are always enough rows for every pin to start one for each sex, and for a fixed parting.
  claim rows_for(@pins, in_force(@parting, @references, @handles)) <= @most_bands
  claim every pin in @pins { pin > 0 }

  // Pinned edges never move, and nor does a fixed parting.
  claim every method except [pin, unpin] { @pins == old @pins }
  claim every method except [fix_parting] { @parting == old @parting }

pub Study is Json

// A fixed parting waits while a test has no sexes.
fn in_force(parting: Age?, references: Points, handles: Points) -> Age? {
  if references.has_sexes() or handles.has_sexes() { parting } else { none }
}

// A row starts at birth, at each pin and at a fixed parting. From there on, each takes a second.
fn rows_for(pins: [Age], parting: Age?) -> Int {
  day = parting else return 1 + pins.size
  starts = 1 + pins.size + if day == 0 or pins.has(day) { 0 } else { 1 }
  starts + 1 + pins.count(pin => pin > day)
}

pub type Refusal =
  | no_values
  | no_values_for(Sex)
  | pin_at_birth
  | already_pinned
  | too_many_pins
  | too_few_rows(needed: Int)
  | last_handle
  | age_taken
  | changed_elsewhere

// Starts with curves that are fitted to the reference values.
pub fn Study.new(settings: Settings, references: Points, most_bands: BandCount = 8) -> Study {
  Study { settings, references, handles: fitted(references), pins: [], most_bands }
}

pub fn fitted(references: Points) -> Points {
  claim if succeeds { result.has_any_for(:female) and result.has_any_for(:male) }

  handles = curves.fit(references)
  if handles.list.is_empty() { fail Refusal.no_values }
  if not handles.has_any_for(:female) { fail Refusal.no_values_for(:female) }
  if not handles.has_any_for(:male) { fail Refusal.no_values_for(:male) }
  handles
}

pub fn Study.has_sexes(self) -> Bool { @references.has_sexes() or @handles.has_sexes() }

// Like a fixed parting, the choice of rows for an unknown sex waits while a test has no sexes.
pub fn Study.serves_unknown_sex(self) -> Bool { @settings.wants_unknown_rows and @has_sexes() }

pub fn Study.fixed_parting(self) -> Age? { in_force(@parting, @references, @handles) }

// The fewest bands that can be allowed.
pub fn Study.least_bands(self) -> Int { rows_for(@pins, @fixed_parting()) }

fn check_room(pins: [Age], parting: Age?, most_bands: BandCount) {
  needed = rows_for(pins, parting)
  if needed > most_bands {
    fail if parting is none { Refusal.too_many_pins } else { :too_few_rows(needed) }
  }
}

// The youngest and oldest ages that the curves were shaped for. Outside them, they're only level.
// For both sexes, an age only counts if it does for each.
pub fn Study.shaped_ages(self, sexes: Sexes) -> (Age, Age) {
  claim every day: Int {
    (day >= result.0) == every sex: Sex {
      if sexes.has(sex) { @has_handle_by(sex, day) }
    }
  }

  claim every day: Int {
    (day <= result.1) == every sex: Sex {
      if sexes.has(sex) { @has_handle_from(sex, day) }
    }
  }

  (hers, his) = (@handle_ages(:female), @handle_ages(:male))
  match sexes {
    :female => hers
    :male => his
    :both => (max(hers.0, his.0), min(hers.1, his.1))
  }
}

fn Study.handle_ages(self, sex: Sex) -> (Age, Age) {
  claim every day: Int { (day >= result.0) == @has_handle_by(sex, day) }
  claim every day: Int { (day <= result.1) == @has_handle_from(sex, day) }

  first = @handles.list.first_where(it => it.sex.has(sex)) else panic("each sex has a handle")
  last = @handles.list.last_where(it => it.sex.has(sex)) else panic("each sex has a handle")
  (first.age, last.age)
}

pub spec fn Study.has_handle_by(self, sex: Sex, day: Int) -> Bool {
  any handle in @handles.list { handle.sex.has(sex) and handle.age <= day }
}

pub spec fn Study.has_handle_from(self, sex: Sex, day: Int) -> Bool {
  any handle in @handles.list { handle.sex.has(sex) and handle.age >= day }
}

// The last day that's searched and drawn. The curves are level from there on.
pub fn Study.last_day(self) -> Age {
  claim every pin in @pins { pin <= result }
  claim if @fixed_parting() is some(day) { day <= result }
  claim every handle in @handles.list { handle.age <= result }
  claim every value in @references.list { value.age <= result }

  oldest_edge = max(@pins.max() else 0, @fixed_parting() else 0)
  max(max(@handles.oldest(), @references.oldest()), max(oldest_edge, 30))
}

pub spec fn Study.keeps_pins_and_parting_of(self, earlier: Study) -> Bool {
  @parting == earlier.parting and every pin in earlier.pins { @pins.has(pin) }
}

pub fn Study.pin(edit self, day: Age) {
  // A pin after a fixed parting takes two rows, and one on it takes none.
  spec rows = match (old self).fixed_parting() {
    some(parting) if day > parting => 2
    some(parting) if day == parting => 0
    else => 1
  }

  claim succeeds
    == (day > 0 and not (old @pins).has(day) and (old self).least_bands() + rows <= @most_bands)
  claim every other: Age {
    @pins.has(other) == ((old @pins).has(other) or (succeeds and other == day))
  }

  if day == 0 { fail Refusal.pin_at_birth }
  if @pins.has(day) { fail Refusal.already_pinned }
  check_room(@pins + [day], @fixed_parting(), @most_bands)
  @pins.push(day)
}

pub fn Study.unpin(edit self, day: Age) {
  claim every other: Age {
    @pins.has(other) == ((old @pins).has(other) and other != day)
  }

  @pins.retain(pin => pin != day)
}

// With none, the page chooses the parting.
pub fn Study.fix_parting(edit self, day: Age?) {
  claim if fails { identical(self, old self) } else { @parting == day }
  claim if day is none { succeeds }

  check_room(@pins, in_force(day, @references, @handles), @most_bands)
  @parting = day
}

// The two studies are the same, apart from the number of bands that they allow.
pub spec fn Study.is_same_but_for_bands(self, other: Study) -> Bool {
  identical(@settings, other.settings)
    and identical(@references, other.references)
    and identical(@handles, other.handles)
    and @pins == other.pins
    and @parting == other.parting
}

pub spec fn Study.with_unknown_rows(self) -> Study {
  Study { ..self, settings: Settings { ..@settings, wants_unknown_rows: true } }
}

pub fn Study.with_precision(self, places: Places, spacing: Spacing) -> Study {
  Study { ..self, settings: Settings { ..@settings, places, spacing } }
}

pub fn Study.allow_bands(edit self, count: BandCount) {
  claim @is_same_but_for_bands(old self)
  claim succeeds == (count >= @least_bands())
  claim @most_bands == if succeeds { count } else { old @most_bands }

  check_room(@pins, @fixed_parting(), count)
  @most_bands = count
}

// Whom a new handle would be for. Its neighbors include the other sex's, whose curves a handle for
// both would bend.
pub fn Study.sex_of_new_handle(self, day: Age, shown: Sex) -> Sexes {
  claim result.has(shown)

  younger = @handles.list.last_where(handle => handle.age < day)?.sex else :both
  older = @handles.list.first_where(handle => handle.age >= day)?.sex else :both
  if younger is :both and older is :both { :both } else { shown.alone }
}

// Replaces the handle for the same sexes that's at `day`, or adds one if there's none there.
pub fn Study.move_handle(edit self, day: Age, handle: Point) {
  claim if fails { identical(self, old self) } else { @handles.list.has(handle) }

  // No other handle is lost or changed.
  claim every other in old @handles.list {
    (other.age, other.sex) == (day, handle.sex) or @handles.list.has(other)
  }

  claim @keeps_curves_outside(handle.sex, old self)

  var moved = copy @handles
  moved.remove(day, handle.sex)
  if moved.at(handle.age, sex: handle.sex) is not none { fail Refusal.age_taken }
  moved.put(handle)
  @set_handles(moved)
}

pub fn Study.remove_handle(edit self, day: Age, sex: Sexes) {
  claim @keeps_curves_outside(sex, old self)

  var rest = copy @handles
  rest.remove(day, sex)
  @set_handles(rest)
}

// Any sex that isn't among these has just the handles that it had.
spec fn Study.keeps_curves_outside(self, sexes: Sexes, earlier: Study) -> Bool {
  every sex: Sex {
    sexes.has(sex) or @handles.for_sex(sex) == earlier.handles.for_sex(sex)
  }
}

pub fn Study.fit_curves(edit self) { @set_handles(fitted(@references)) }

fn Study.set_handles(edit self, handles: Points) {
  claim if fails { identical(self, old self) } else { identical(@handles, handles) }

  if not (handles.has_any_for(:female) and handles.has_any_for(:male)) { fail Refusal.last_handle }
  check_room(@pins, in_force(@parting, @references, handles), @most_bands)
  @handles = handles
}

// The first value with a sex brings a fixed parting into force, which may leave too few rows.
pub fn Study.set_references(edit self, references: Points) {
  check_room(@pins, in_force(@parting, references, @handles), @most_bands)
  @references = references
}
