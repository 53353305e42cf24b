import ../rules/helpers { without_sexes }
import ../rules/plan { Plan }
import ../rules/points { Point }
import ../rules/study { Settings, Study }
import ../visits { read_corners }

// The outlines are rounded to a hundredth of a percent, and these curves can be very steep.
const slack = 0.3

test "every side of a shade lies between a band's limit and its curve" (
  first: Point,
  second: Point,
) {
  study =
    Study(Settings { places: 3 }, without_sexes([first.at_age(0), second.at_age(1)]), most_bands: 1)
  (ages, values) = (AgeAxis { last_day: study.last_day(), is_stretched: true }, ValueAxis(study))
  scene = Scene(Plan(study).female, ages, values)
  band = scene.track.bands[0]
  for shade in scene.shades(band) {
    corners = read_corners(shade.outline)
    for i in 1..corners.size {
      (x, y) = ((corners[i - 1].0 + corners[i].0) / 2.0, (corners[i - 1].1 + corners[i].1) / 2.0)
      share = ((x - ages.middle(0)) / (ages.middle(1) - ages.middle(0))).clamp(0.0, 1.0)
      expect Side.all.any(side => {
        on_curve =
          values.y(first.limit(side)) * (1.0 - share) + values.y(second.limit(side)) * share
        on_band = scene.y_of_limit(band, side)
        min(on_curve, on_band) - slack <= y <= max(on_curve, on_band) + slack
      })
    }
  }
}
