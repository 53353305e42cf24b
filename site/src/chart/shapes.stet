// The outlines that the chart draws, as the `points` of SVG polygons and polylines.
import ../rules/bands { Band, miss_on }
import ../rules/curves { Interval }
import ../rules/flags { Change, changes, interval_of, zone }
import ../rules/points { Side }
import ../rules/track { Track }
import ./axes { AgeAxis, ValueAxis }

// All that's needed to draw one track.
pub data Scene { track: Track, ages: AgeAxis, values: ValueAxis, sampled_days: List<Int> }

// There are far more days than pixels, so only some are drawn. They include each handle and both
// ends of each band, so that no peak and no worst miss is cut off.
pub fn Scene.new(track: Track, ages: AgeAxis, values: ValueAxis) -> Scene {
  days = List.filled_by(401, i => Int(ages.day_at(F64(i) / 4.0)))
    + track.study.handles.for_sex(track.sex).map(handle => Int(handle.age))
    + track.bands.flat_map(band => [Int(band.from), band.to - 1])
    + [Int(track.worst.day)]
  var sampled_days = List<Int>()
  for day in days.sorted() {
    if sampled_days.last() != some(day) { sampled_days.push(day) }
  }

  Scene { track, ages, values, sampled_days }
}

// A day, and how far across the chart it's drawn.
data Column { day: Int, x: F64 }

pub fn Scene.left(self, band: Band) -> F64 { @ages.edge(band.from) }

pub fn Scene.right(self, band: Band) -> F64 {
  if @track.last_day_of(band.span()) is none { 100.0 } else { @ages.edge(band.to) }
}

pub fn Scene.y_of_limit(self, band: Band, side: Side) -> F64 {
  @values.y_of_grains(interval_of(band).limit(side))
}

// A band's sampled days, from its left edge to its right.
fn Scene.columns(self, band: Band) -> List<Column> {
  inside = @sampled_days
    .filter(day => band.from <= day < band.to)
    .map(day => Column { day, x: @ages.middle(day) })
  [Column { day: band.from, x: @left(band) }]
    + inside
    + [Column { day: band.to - 1, x: @right(band) }]
}

fn outline(corners: [(F64, F64)]) -> Text {
  corners.map(((x, y)) => "{x.to_fixed(2)},{y.to_fixed(2)}").join(" ")
}

pub fn Scene.curve(self, side: Side) -> Text {
  columns = [Column { day: 0, x: 0.0 }]
    + @sampled_days.map(day => Column { day, x: @ages.middle(day) })
    + [Column { day: @track.days.size, x: 100.0 }]
  outline(columns.map(it => (it.x, @values.y_of_grains(@track.curves.on(it.day).limit(side)))))
}

// One of the bands' limits, as a staircase.
pub fn Scene.staircase(self, side: Side) -> Text {
  outline(@track.bands.flat_map(band => {
    y = @y_of_limit(band, side)
    [(@left(band), y), (@right(band), y)]
  }))
}

// The results that one band flags differently from the curves, in one way.
pub data Shade { change: Change, outline: Text }

pub fn Scene.shades(self, band: Band) -> List<Shade> {
  var sections = List<Section>()
  for column in @columns(band) {
    next = Section { x: column.x, curves: @track.curves.on(column.day) }
    if sections.last() is some(last) { sections.append(crossings(last, next, interval_of(band))) }
    sections.push(next)
  }

  changes.filter_map(change => {
    zones = sections.map(section => zone(section.curves, interval_of(band), change))
    if zones.all(it => it.from == it.to) { return none }
    top = List.filled_by(zones.size, i => (sections[i].x, @values.y_of_grains(zones[i].to)))
    bottom = List.filled_by(zones.size, i => (sections[i].x, @values.y_of_grains(zones[i].from)))
    Shade { change, outline: outline(top + bottom.reversed()) }
  })
}

// Where the curves are drawn, at one place across the chart.
data Section { x: F64, curves: Interval }

// A newborn's days are wide, so a shade has to end between two if a curve crosses a limit there.
fn crossings(from: Section, to: Section, limits: Interval) -> List<Section> {
  var found = List<Section>()
  for side in Side.all {
    (start, end) = (from.curves.limit(side), to.curves.limit(side))
    for limit in [limits.lower, limits.upper] {
      if min(start, end) < limit < max(start, end) {
        found.push(between(from, to, F64(limit - start) / F64(end - start)))
      }
    }
  }

  found.sorted_by(section => section.x)
}

fn between(from: Section, to: Section, share: F64) -> Section {
  lower = part_way(from.curves.lower, to.curves.lower, share)
  width = part_way(from.curves.upper - from.curves.lower, to.curves.upper - to.curves.lower, share)
  Section { x: from.x + (to.x - from.x) * share, curves: Interval(lower, lower + width) }
}

fn part_way(from: Int, to: Int, share: F64) -> Int {
  from + (F64(to - from) * share).round().to_int_clamped()
}

// The area under each day's miss, in a strip whose top stands for a miss of `highest`.
pub fn Scene.misses(self, highest: Int) -> Text {
  tops = @track.bands.flat_map(band => @columns(band).map(column => {
    (column.x, height_of_miss(miss_on(@track.days, band, column.day).size, highest))
  }))

  outline([(0.0, 100.0)] + tops + [(100.0, 100.0)])
}

pub fn height_of_miss(size: Int, highest: Int) -> F64 { 100.0 - 100.0 * F64(size) / F64(highest) }
