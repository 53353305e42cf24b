import ./age { Age }
import ./curves { Curves }
import ./helpers { point, points_of, starts, with_sexes, without_sexes }
import ./points { Point }
import ./sexes { Sex }
import ./study { BandCount, Settings, Spacing }

// The worst miss as a reviewer would work it out, from the study and the table alone.
fn measured_miss(study: Study, sex: Sex, bands: [Band]) -> Int {
  handles = study.handles.list.filter(it => it.sex is :both or it.sex.name == sex.name)
  curves = Curves(handles, study.settings.places)
  var worst = 0
  for i, band in bands {
    until = bands.get(i + 1)?.from else 50_000
    for day in band.from..until {
      limits = curves.on(day)
      for (limit, curve) in [(band.lower, limits.lower), (band.upper, limits.upper)] {
        whole = if study.settings.basis is :width {
          limits.upper - limits.lower
        } else {
          max(curve.abs(), 1000)
        }

        worst = max(worst, ((limit * 1000 - curve).abs() * 1000).ceil_div(whole))
      }
    }
  }

  worst
}

fn expect_promises_kept(study: Study) {
  plan = Plan(study)
  for sex in Sex.all {
    expect study.pins.all(pin => starts(plan.of(sex).bands).has(pin))
    expect plan.of(sex).worst.size == measured_miss(study, sex, plan.of(sex).bands)
  }

  expect plan.bands_used() <= study.most_bands
  if study.fixed_parting() is some(day) { expect plan.parting() == some(day) }
}

test "a study of any ages has a table, with the worst miss that it reports" (
  first: Point,
  more: List<Point>,
  pins: List<Age>,
  settings: Settings,
  most_bands: BandCount,
  parting: Age?,
) {
  set_time_limit(120s)
  values = each(without_sexes([first] + more), with_sexes(first, more))
  var study = Study(settings, values, most_bands: most_bands)
  study.fix_parting(parting) catch _ {}
  for pin in pins {
    study.pin(pin) catch _ {}
  }

  expect_promises_kept(study)
}

test "a lifetime of the widest swings has a table when every band but one is pinned" {
  set_time_limit(120s)
  values = points_of([
    point(0, -1_000_000, -999_999.999),
    point(1, 999_999.999, 1_000_000),
    point(20_000, -1_000_000, 1_000_000),
    point(43_829, 0, 0.001),
    point(43_830, -1_000_000, -999_999.999),
  ])
  settings = Settings { places: 3, basis: each(Basis.all), spacing: each(Spacing.birthdays, :days) }
  var study = Study(settings, values, most_bands: 20)
  for pin in [43_830, 43_829, 2] + List.filled_by(16, i => 2000 * (i + 1)) { study.pin(Age(pin)) }
  expect_promises_kept(study)
}
