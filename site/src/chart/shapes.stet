// The outlines that the chart draws, as the `points` of SVG polygons and polylines.
import ../rules/bands { Band }
import ../rules/flags { interval_of }
import ../rules/plan { Plan }
import ../rules/points { Side }
import ../rules/study { Study }
import ./axes { AgeAxis, ValueAxis }

// All that's needed to draw one plan.
pub data Scene { plan: Plan, ages: AgeAxis, values: ValueAxis, sampled_days: List<Int> }

// There are far more days than pixels, so only some are drawn. They include each handle and both
// ends of each band, so that no peak and no worst miss is cut off.
pub fn Scene.new(study: Study, plan: Plan, ages: AgeAxis, values: ValueAxis) -> Scene {
  days = List.filled_by(401, i => Int(ages.day_at(F64(i) / 4.0)))
    + study.handles.list.map(handle => Int(handle.age))
    + plan.bands.flat_map(band => [Int(band.from), band.to - 1])
    + [Int(plan.worst.day)]
  var sampled_days = List<Int>()
  for day in days.sorted() {
    if sampled_days.last() != some(day) { sampled_days.push(day) }
  }

  Scene { plan, ages, values, sampled_days }
}

// A day, and how far across the chart it's drawn.
data Column { day: Int, x: F64 }

pub fn Scene.left(self, band: Band) -> F64 { @ages.edge(band.from) }

pub fn Scene.right(self, band: Band) -> F64 {
  if @plan.last_day_of(band) is none { 100.0 } else { @ages.edge(band.to) }
}

pub fn Scene.y_of_limit(self, band: Band, side: Side) -> F64 {
  @values.y_of_grains(interval_of(band).limit(side))
}

fn outline(corners: [(F64, F64)]) -> Text {
  corners.map(((x, y)) => "{x.to_fixed(2)},{y.to_fixed(2)}").join(" ")
}

pub fn Scene.curve(self, side: Side) -> Text {
  columns = [Column { day: 0, x: 0.0 }]
    + @sampled_days.map(day => Column { day, x: @ages.middle(day) })
    + [Column { day: @plan.days.size, x: 100.0 }]
  outline(columns.map(it => (it.x, @values.y_of_grains(@plan.curves.on(it.day).limit(side)))))
}

// One of the bands' limits, as a staircase.
pub fn Scene.staircase(self, side: Side) -> Text {
  outline(@plan.bands.flat_map(band => {
    y = @y_of_limit(band, side)
    [(@left(band), y), (@right(band), y)]
  }))
}
