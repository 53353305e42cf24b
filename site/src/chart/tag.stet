// Where the "Worst miss" tag goes, so that it's clear of the rings. Positions are percentages of
// the plot, and lengths are in rem.
import ../rules/points { Side }

const ring_radius = 0.9

// These are shares of the lowest plot that chart.css draws on a screen.
const half_height = 3.2
const clearance = 7.6

// It names a bracket at `x`, which runs from `top` down to `bottom`.
pub data Tag { text: Text, x: F64, top: F64, bottom: F64, side: Side }

// The end of the bracket that's away from the band.
pub fn Tag.anchor(self) -> F64 {
  if @side is :upper { @top } else { @bottom }
}

// The height of the tag's middle. That's just beyond its anchor, or else the nearest place that has
// room. The tag runs across `x`, with as much of it to the left as there is of the chart, so a
// place that's clear on a chart of this width is clear on any wider one.
pub fn Tag.place(self, rings: [(F64, F64)], chart_width: F64) -> F64 {
  width = (0.8 + 0.45 * F64(@text.size)) / chart_width
  margin = 100.0 * ring_radius / chart_width
  (left, right) = (@x - @x * width - margin, @x + (100.0 - @x) * width + margin)
  in_the_way = rings.filter(ring => left < ring.0 < right).map(ring => ring.1)
  beyond = @anchor() + if @side is :upper { -5.0 } else { 5.0 }
  wanted = beyond.clamp(half_height, 100.0 - half_height)
  for distance in 0..100 {
    for y in [wanted - F64(distance), wanted + F64(distance)] {
      has_room = half_height <= y <= 100.0 - half_height
        and [@top, @bottom].all(end => (end - y).abs() > half_height)
        and in_the_way.all(ring => (ring - y).abs() >= clearance)
      if has_room { return y }
    }
  }

  wanted
}
