// Where ages and values go on the chart. A position is a percentage of its width or its height,
// measured from the top left corner.
import ../rules/age { Age }
import ../rules/amount { Amount, Exact, Places }
import ../rules/study { Study }

// The ages end here, and the rest of the width shows that the last band goes on.
const ages_end = 97.0

// A stretched axis goes by the square root of age. Over a lifetime, that alone would leave the
// first month a sliver, so this share of the width is set aside for the first weeks.
const newborn_share = 0.2

pub data AgeAxis { last_day: Age, is_stretched: Bool }

// Where a day begins.
pub fn AgeAxis.edge(self, day: Int) -> F64 { @position(F64(day)) }

// A day has some width, and a curve's value on that day is drawn in the middle of it.
pub fn AgeAxis.middle(self, day: Int) -> F64 { (@edge(day) + @edge(day + 1)) / 2.0 }

fn AgeAxis.position(self, days: F64) -> F64 {
  end = F64(@last_day + 1)
  if not @is_stretched { return ages_end * (days / end) }
  ages_end
    * (newborn_share * newborn(days) / newborn(end) + (1.0 - newborn_share) * (days / end).sqrt())
}

// This rises from 0 as a square root does, and has nearly reached 1 after a month.
fn newborn(days: F64) -> F64 { (1.0 - (-days / 21.0).exp()).sqrt() }

pub fn AgeAxis.day_at(self, x: F64) -> Age {
  var day = 0, too_old = @last_day + 1
  while day + 1 < too_old {
    halfway = (day + too_old) / 2
    if @edge(halfway) <= x { day = halfway } else { too_old = halfway }
  }

  Age(day)
}

// Round ages to label. The roundest are placed first, and the others where there's room.
pub fn AgeAxis.ticks(self) -> List<Int> {
  years = [0, 1, 10, 5, 2, 15, 20, 40, 60, 80, 100, 30, 50] + List.filled_by(12, i => 3 + i)
  last_birthday = age.whole_months(@last_day) / 12
  candidates = ([last_birthday] + years).map(age.year_start)
    + [1, 6, 3, 18, 9, 2].map(age.month_start)
    + [7, 14, 21, 2]
  var chosen = List<Int>()
  for day in [0] + candidates {
    has_room = chosen.all(other => (@edge(other) - @edge(day)).abs() >= 6.0)
    if day <= @last_day and has_room { chosen.push(day) }
  }

  chosen.sorted()
}

// The bounds and the gap between gridlines are in thousandths, as an Amount is.
pub data ValueAxis { least: Int, most: Int, tick: Int, places: Places }

// Covers the handles and the reference values, with room to drag beyond them.
pub fn ValueAxis.new(study: Study) -> ValueAxis {
  points = study.handles.list + study.references.list
  lowest = points.map(point => point.lower.units).min() else panic("a study has a handle")
  highest = points.map(point => point.upper.units).max() else panic("a study has a handle")
  places = study.settings.places

  // A band's limit can be rounded to a whole step beyond the curves.
  margin = max((highest - lowest) / 12, 10.pow(3 - places))
  tick = round_tick((highest - lowest + 2 * margin) / 9)
  least = (lowest - margin).floor_div(tick) * tick
  most = (highest + margin).ceil_div(tick) * tick
  ValueAxis { least: if lowest >= 0 { max(least, 0) } else { least }, most, tick, places }
}

// The first of 1, 2, 5, 10, 20 and so on that's at least this large.
fn round_tick(at_least: Int) -> Int {
  var power = 1
  while power * 5 < at_least { power *= 10 }
  [power, power * 2].first_where(tick => tick >= at_least) else power * 5
}

pub fn ValueAxis.y(self, value: Exact) -> F64 { @position(F64(value.units)) }

pub fn ValueAxis.y_of_grains(self, grains: Int) -> F64 {
  @position(F64(grains) / F64(10.pow(@places)))
}

fn ValueAxis.position(self, thousandths: F64) -> F64 {
  100.0 * (F64(@most) - thousandths) / F64(@most - @least)
}

pub fn ValueAxis.ticks(self) -> List<Exact> {
  List.filled_by((@most - @least) / @tick + 1, i => Exact.units(@least + i * @tick))
}

// What a dragged value is rounded to. It's a power of ten, and at most a hundredth of the axis.
pub fn ValueAxis.snap(self) -> Amount {
  var units = 1
  while units * 1000 <= @most - @least { units *= 10 }
  Exact.units(units)
}

// The value at a height, which is kept on the chart.
pub fn ValueAxis.value_at(self, y: F64) -> Amount {
  thousandths = F64(@most) - F64(@most - @least) * y.clamp(0.0, 100.0) / 100.0
  snap = @snap().units
  Exact.units((thousandths / F64(snap)).round().to_int_clamped() * snap)
    .clamp(-1_000_000, 1_000_000)
}
