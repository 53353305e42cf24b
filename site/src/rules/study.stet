// Everything that the scientist has decided about one test. The bands are worked out from this.
import json { Json }
import ./age { Age }
import ./amount { Places }
import ./curves
import ./points { Point, Points }
import ./sexes { Sex, Sexes }

pub const band_limit = 20

pub type BandCount = Int where 1 <= it <= band_limit, "must be 1 to 20"
pub type Percent = Decimal(1)
pub type Tolerance = Percent where 0 <= it <= 100, "must be 0 to 100"

// What a miss is a percentage of.
pub table Basis | label: Str {
  width         | "the range’s width"
  limit         | "the limit itself"
}

// Where the page may put an edge of its own. A pin can go on any day.
pub table Spacing | label: Str     | detail: Str {
  round           | "Round ages"   | "Days and weeks at first, months up to 2 years, then birthdays"
  birthdays       | "Birthdays"    | "Whole years only"
  months          | "Whole months" | "Days and weeks at first, then any whole month"
  days            | "Any day"      | "The closest fit, at awkward ages"
}

pub fn Spacing.allows(self, day: Int) -> Bool {
  is_newborn = day < age.month_start(1) or (age.is_early(day) and day % 7 == 0)
  match self {
    :round if day < age.year_start(2) => is_newborn or age.is_month_start(day)
    :round | :birthdays => age.is_birthday(day)
    :months => is_newborn or age.is_month_start(day)
    :days => true
  }
}

// The choices that no rule restricts.
pub data Settings {
  name: Text = "",
  unit: Text = "",
  places: Places = 0,
  tolerance: Tolerance = 10,
  basis: Basis = :width,
  spacing: Spacing = :round,
}

pub type Study {
  pub settings: Settings,
  pub references: Points,
  pub readonly handles: Points,
  pub readonly pins: List<Age>,
  pub readonly most_bands: BandCount,
}
  claim @handles.has_any_for(:female) and @handles.has_any_for(:male)

  // There are always enough bands for every pin to start one.
  claim @pins.size < @most_bands
  claim every pin in @pins { pin > 0 }

  // Pinned edges never move.
  claim every method except [pin, unpin] { @pins == old @pins }

pub Study is Json

pub type Refusal =
  | no_values
  | no_values_for(Sex)
  | pin_at_birth
  | already_pinned
  | too_many_pins
  | last_handle
  | age_taken
  | changed_elsewhere

// Starts with curves that are fitted to the reference values.
pub fn Study.new(settings: Settings, references: Points, most_bands: BandCount = 8) -> Study {
  Study { settings, references, handles: fitted(references), pins: [], most_bands }
}

pub fn fitted(references: Points) -> Points {
  claim if succeeds { result.has_any_for(:female) and result.has_any_for(:male) }

  handles = curves.fit(references)
  if handles.list.is_empty() { fail Refusal.no_values }
  if not handles.has_any_for(:female) { fail Refusal.no_values_for(:female) }
  if not handles.has_any_for(:male) { fail Refusal.no_values_for(:male) }
  handles
}

pub fn Study.has_sexes(self) -> Bool { @references.has_sexes() or @handles.has_sexes() }

// The youngest and oldest ages that the curves were shaped for. Outside them, they're only level.
pub fn Study.shaped_ages(self) -> (Age, Age) {
  claim every handle in @handles.list { result.0 <= handle.age <= result.1 }
  claim any handle in @handles.list { handle.age == result.0 }
  claim any handle in @handles.list { handle.age == result.1 }

  (@handles.list[0].age, @handles.oldest())
}

// The last day that's searched and drawn. The curves are level from there on.
pub fn Study.last_day(self) -> Age {
  claim every pin in @pins { pin <= result }
  claim every handle in @handles.list { handle.age <= result }
  claim every value in @references.list { value.age <= result }

  max(max(@handles.oldest(), @references.oldest()), max(@pins.max() else 0, 30))
}

pub spec fn Study.keeps_pins_of(self, earlier: Study) -> Bool {
  every pin in earlier.pins { @pins.has(pin) }
}

pub fn Study.pin(edit self, day: Age) {
  claim succeeds == (day > 0 and not (old @pins).has(day) and old @pins.size + 1 < @most_bands)
  claim every other: Age {
    @pins.has(other) == ((old @pins).has(other) or (succeeds and other == day))
  }

  if day == 0 { fail Refusal.pin_at_birth }
  if @pins.has(day) { fail Refusal.already_pinned }
  if @pins.size + 1 >= @most_bands { fail Refusal.too_many_pins }
  @pins.push(day)
}

pub fn Study.unpin(edit self, day: Age) {
  claim every other: Age {
    @pins.has(other) == ((old @pins).has(other) and other != day)
  }

  @pins.retain(pin => pin != day)
}

// The two studies are the same, apart from the number of bands that they allow.
pub spec fn Study.is_same_but_for_bands(self, other: Study) -> Bool {
  identical(@settings, other.settings)
    and identical(@references, other.references)
    and identical(@handles, other.handles)
    and @pins == other.pins
}

pub fn Study.with_precision(self, places: Places, spacing: Spacing) -> Study {
  Study { ..self, settings: Settings { ..@settings, places, spacing } }
}

pub fn Study.allow_bands(edit self, count: BandCount) {
  claim @is_same_but_for_bands(old self)
  claim succeeds == (count > @pins.size)
  claim @most_bands == if succeeds { count } else { old @most_bands }

  if count <= @pins.size { fail Refusal.too_many_pins }
  @most_bands = count
}

// Whom a new handle would be for. Its neighbors include the other sex's, whose curves a handle for
// both would bend.
pub fn Study.sex_of_new_handle(self, day: Age, shown: Sex) -> Sexes {
  claim result.has(shown)

  younger = @handles.list.last_where(handle => handle.age < day)?.sex else :both
  older = @handles.list.first_where(handle => handle.age >= day)?.sex else :both
  if younger is :both and older is :both { :both } else { shown.alone }
}

// Replaces the handle for the same sexes that's at `day`, or adds one if there's none there.
pub fn Study.move_handle(edit self, day: Age, handle: Point) {
  claim if fails { identical(self, old self) } else { @handles.list.has(handle) }

  // No other handle is lost or changed.
  claim every other in old @handles.list {
    (other.age, other.sex) == (day, handle.sex) or @handles.list.has(other)
  }

  // A sex that it isn't for gains none either.
  claim every other in @handles.list { other == handle or (old @handles.list).has(other) }

  var moved = @handles
  moved.remove(day, handle.sex)
  if moved.at(handle.age, sex: handle.sex) is not none { fail Refusal.age_taken }
  moved.put(handle)
  @handles = moved
}

pub fn Study.remove_handle(edit self, day: Age, sex: Sexes) {
  var rest = @handles
  rest.remove(day, sex)
  if not (rest.has_any_for(:female) and rest.has_any_for(:male)) { fail Refusal.last_handle }
  @handles = rest
}

pub fn Study.fit_curves(edit self) { @handles = fitted(@references) }
