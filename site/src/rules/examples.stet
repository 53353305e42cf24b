// Studies to try the page with. Their values are made up in the shape of real ones.
import ./sheet
import ./study { Settings, Study, Tolerance }

pub table Example | label: Str             | unit: Str | tolerance: Tolerance {
  hemoglobin      | "Hemoglobin"           | "g/L"     | 20
  phosphatase     | "Alkaline phosphatase" | "U/L"     | 25
  creatinine      | "Creatinine"           | "mg/dL"   | 20
  by_sex          | "Hemoglobin by sex"    | "g/L"     | 20
}

table rows(example: Example) -> Str {
  :hemoglobin  => hemoglobin_rows
  :phosphatase => phosphatase_rows
  :creatinine  => creatinine_rows
  :by_sex      => by_sex_rows
}

const hemoglobin_rows = """
  birth, 142, 215
  2 wk, 124, 192
  2 mo, 94, 138
  6 mo, 100, 134
  2 y, 107, 137
  6 y, 113, 144
  11 y, 119, 152
  15 y, 130, 168
  18 y, 135, 173
  """

const phosphatase_rows = """
  birth, 85, 270
  3 mo, 135, 500
  1 y, 140, 400
  4 y, 145, 350
  8 y, 150, 390
  12 y, 140, 480
  15 y, 85, 330
  18 y, 55, 170
  """

const creatinine_rows = """
  birth, 0.35, 0.95
  2 wk, 0.2, 0.55
  3 mo, 0.12, 0.36
  2 y, 0.18, 0.43
  6 y, 0.3, 0.6
  11 y, 0.42, 0.76
  15 y, 0.56, 1.01
  18 y, 0.65, 1.15
  """

const by_sex_rows = """
  3 mo, 96, 136
  2 y, 107, 137
  6 y, 113, 144
  11 y, 119, 152
  15 y, F, 120, 154
  15 y, M, 130, 168
  18 y, F, 120, 155
  18 y, M, 136, 175
  """

pub fn Example.study(self) -> Study {
  values = sheet.read(rows(self)) catch _ { panic("an example's rows can be read") }
  settings = Settings {
    name: "{@label} (made-up example)",
    unit: @unit,
    places: sheet.places_of(values),
    tolerance: @tolerance,
  }

  Study(settings, values) catch _ { panic("an example has values") }
}

expect Example.all.map(example => Int(example.study().settings.places)) == [0, 0, 2, 0]
