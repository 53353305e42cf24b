// The jump at each edge, and the results that it would flag differently from one day to the next.
import fields
import icons { Icon }
import extra/data_table { column }
import ../desk
import ../rules/age
import ../rules/amount { write_percent, write_steps }
import ../rules/jumps { Jump, listed }
import ../rules/points { Side }
import ../rules/sexes { Sexes }
import ../rules/study { Settings }
import ../rules/wording

data Row {
  day: Int,
  occasion: Text,
  sex: Text,
  lower: Text,
  upper: Text,
  size: Int,
  flips: List<Text>,
}

Row is fields.Fields

fn row_of(jump: Jump, sex: Sexes, settings: Settings) -> Row {
  Row {
    day: jump.day,
    occasion: age.occasion(jump.day),
    sex: sex.label,
    lower: describe(jump, :lower, settings),
    upper: describe(jump, :upper, settings),
    size: jump.size(),
    flips: jump.flips().map(
      flip => "{wording.results(flip, settings)}: {flip.change.first.name} → {flip.change.second.name}"
    ),
  }
}

fn describe(jump: Jump, side: Side, settings: Settings) -> Text {
  if jump.shift(side) == 0 { return "no change" }
  [jump.before, jump.after].map(band => write_steps(band.limit(side), settings.places)).join(" → ")
}

pub view JumpTable() {
  live columns = [
    column("occasion", "When", sortable: false, cell_class: "occasion"),
    column("sex", "Sex", sortable: false, hidden: not desk.study.has_sexes()),
    column("lower", "Lower", sortable: false),
    column("upper", "Upper", sortable: false),
    column("size", "Size"),
    column("flips", "Results that change flag", sortable: false),
  ]
  live rows = listed(desk.plan).map(it => row_of(it.jump, it.sex, desk.study.settings))
  live empty =
    "With one band{if desk.plan.shared == 0 { " for each sex" } else { "" }}, there are no jumps."
  live table = data_table.table(@rows, row => "{row.day} {row.sex}", @columns)

  <section class="panel jump-table">
    <h2>"Jumps at birthdays and other edges"</h2>
    <p class="hint">
      "The same result can be flagged differently a day later. A jump’s size is its larger shift, as a share of the younger band’s width."
    </p>
    <data_table.Table table={@table} label="Jumps" empty={@empty}>
      view cell(row, field) {
        match field {
          "occasion" => {
            "{row.occasion}"
            if age.is_birthday(row.day) { <Icon name={icons.cake}/> }
          }
          "size" => "{write_percent(row.size)}"
          "flips" if row.flips.is_empty() => "none"
          "flips" => for flip in row.flips { <div>{flip}</div> }
          else => "{@table.cell_text(row, field)}"
        }
      }
    </data_table.Table>
  </section>
}
