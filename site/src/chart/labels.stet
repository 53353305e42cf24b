// Which edges get a label, and where, so that none covers another. Lengths are in rem.
import ../rules/age { Age }
import ./axes { AgeAxis }

const row_count = 4
const gap = 0.1

// `offset` is from the edge to the label's left end. A label is drawn at just this width, so that
// its font can't make it reach another.
pub data Label { key day: Age, width: F64, offset: F64, left: F64, row: Int = 0 }

// Pinned edges have the first call on the room, and then the younger ones.
pub fn place(days: [Age], pins: [Age], ages: AgeAxis, chart_width: F64) -> List<Label> {
  var placed = List<Label>()
  for day in days.sorted_by(day => not pins.has(day)) {
    if in_rows(copy placed + [label_for(day, ages, chart_width)]) is some(more) { placed = more }
  }

  placed.sorted_by(label => label.day)
}

// A label is centered on its edge, unless that would take it off the chart.
fn label_for(day: Age, ages: AgeAxis, chart_width: F64) -> Label {
  width = 1.5 + 0.45 * F64(age.write(day).size)
  edge = chart_width * ages.edge(day) / 100.0
  left = (edge - width / 2.0).clamp(0.0, chart_width - width)
  Label { day, width, offset: left - edge, left }
}

// Gives each label the first row that has room. Going from left to right takes the fewest rows.
fn in_rows(take labels: List<Label>) -> List<Label>? {
  labels.sort_by(label => label.left)
  var free_from = [0.0; row_count]
  for edit label in labels {
    label.row = try free_from.find_where(free => free <= label.left)
    free_from[label.row] = label.left + label.width + gap
  }

  labels
}
