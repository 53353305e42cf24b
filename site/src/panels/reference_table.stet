// The reference values that the scientist supplies, and how far the curves are from each.
import fields
import icons { Icon }
import extra/data_table { column }
import extra/data_table/cells { Cell }
import extra/data_table/grid
import widgets/toasts
import ../desk
import ../rules/age
import ../rules/amount { write_percent }
import ../rules/curves
import ../rules/history { Moves }
import ../rules/ids { Move, Spot }
import ../rules/points { Point, Points }
import ../rules/sexes { Sexes }
import ../rules/sheet
import ../rules/strays

// The cursor and the ticks go by `id`, and `name` is for the checkbox. `spot` is where the value is
// saved, whatever has been typed since. The other texts are the cells.
data Row {
  id: Text,
  spot: Spot,
  name: Text,
  age: Text,
  sex: Text,
  lower: Text,
  upper: Text,
  distance: Text,
}

Row is fields.Fields

fn row_of(value: Point, id: Str) -> Row {
  Row {
    id,
    spot: Spot.of(value),
    name: age.write(value.age) + if value.sex is :both { "" } else { ", {value.sex.name}" },
    age: age.write(value.age),
    sex: value.sex.label,
    lower: amount.write(value.lower),
    upper: amount.write(value.upper),
    distance: write_percent(strays.distance(desk.plan, value)),
  }
}

// A cell's editor keeps the row that it was opened with, though another tab may change that value.
fn is_stale(row: Row) -> Bool {
  value = desk.settled.references.at(row.spot.age, sex: row.spot.sex) else return true
  now = row_of(value, row.id)
  (now.sex, now.lower, now.upper) != (row.sex, row.lower, row.upper)
}

fn values_without(rows: [Row]) -> Points {
  var values = copy desk.settled.references
  for row in rows { values.remove(row.spot.age, row.spot.sex) }
  values
}

// The values as these rows' cells now give them, and where each of those has gone.
fn read_cells(rows: [Row]) -> (Points, Moves) {
  var values = values_without(rows), moves = Moves {}
  for row in rows {
    value = sheet.read_point(row.age, sheet.read_sex(row.sex), row.lower, row.upper)
    sheet.add_value(edit values, value)
    moves.values.push(Move { from: row.spot, to: Spot.of(value) })
  }

  (values, moves)
}

// A paste may change several rows. If any of them is wrong, none is changed.
fn save(edits: [grid.Edit<Row>]) {
  if edits.any(it => is_stale(it.before)) { return desk.refuse(:changed_elsewhere) }
  (values, moves) = read_cells(edits.map(it => it.after)) catch mistake {
    toasts.show(mistake.message, kind: :warning)
    return
  }

  desk.change((edit study) => study.set_references(values), moves: moves)
}

const columns = [
  // The grid names a row's checkbox from the first column, even if that's hidden.
  column("name", "Value", hidden: true),
  column("age", "Age", sortable: false, width: 120),
  column("sex", "Sex", sortable: false, width: 76),
  column("lower", "Lower", sortable: false, width: 92, numeric: true),
  column("upper", "Upper", sortable: false, width: 92, numeric: true),
  column("distance", "Off curve", sortable: false, width: 84, numeric: true),
]

pub view ReferenceTable() {
  // A drag works out the rows at each move, but changes no value.
  live listed = desk.settled.references.list.map(value => (value, desk.value_ids.of(value).text()))
  live rows = @listed.map(((value, id)) => row_of(value, id))
  live table = data_table.table(@rows, row => row.id, columns, is_paged: false, selectable: true)
  live cursor =
    grid.cursor(@table, can_edit: (_, field) => field != "distance", on.edit: save(value))
  live fitted = curves.fit(desk.settled.references)

  // The cell that was pressed, if that press ended an edit. The edit may have put another row under
  // the pointer, which the rest of a click or a double click mustn't go to.
  var aimed: Cell? = none

  // The grid has heard this press first, and has saved any edit that it ended. The page hasn't been
  // drawn since, so `drawn` differs from the rows as they are now just when that changed one.
  fn hold_aim(event: PointerEvent, drawn: [Row]) {
    if event.click_count <= 1 {
      has_ended_edit = drawn != @rows
      @aimed = if has_ended_edit { @cursor.cell } else { none }
    }

    cell = @aimed else return
    if event.click_count > 1 { @cursor.go_to(cell) }
    @cursor.end_drag()
  }

  task untick_all {
    restart on desk.opening

    @table.clear_selection()
  }

  fn remove_ticked() {
    values = values_without(@table.selected_rows())
    desk.change((edit study) => study.set_references(values))
    @table.clear_selection()
  }

  <section class="panel reference-table">
    <header>
      <h2>"Reference values"</h2>
      if not @table.selected_rows().is_empty() {
        <button class="ghost screen-only" on.click={remove_ticked()}>
          <Icon name={icons.trash_2}/>"Remove ticked"
        </button>
      }
      <button
        class="screen-only"
        disabled={@rows.is_empty() or @fitted == desk.settled.handles}
        on.click={desk.change((edit study) => study.fit_curves())}
      >
        <Icon name={icons.spline}/>"Fit curves to values"
      </button>
    </header>
    <p class="hint screen-only">
      "These are the diamonds on the chart. Double-click a cell to change it. The curves stay as they are until you drag or fit them."
    </p>
    drawn = @rows
    <grid.Grid
      table={@table}
      cursor={@cursor}
      label="Reference values"
      empty="There are no values. Add one below."
      class="values"
      on.mousedown={hold_aim(event, drawn)}
    />
    <AddValue/>
  </section>
}

view AddValue() {
  var typed_age = ""
  var sex = Sexes.both
  var lower = ""
  var upper = ""
  var problem = ""

  fn submit() {
    var values = copy desk.settled.references
    sheet.add_value(edit values, sheet.read_point(@typed_age, @sex, @lower, @upper)) catch mistake {
      @problem = mistake.message
      return
    }

    if not desk.change((edit study) => study.set_references(values)) { return }
    (@typed_age, @lower, @upper, @problem) = ("", "", "", "")
    Window.focus("new-age")
  }

  <form class="inline-form screen-only" on.submit={submit()}>
    <label>"Age" <input id="new-age" placeholder="such as 4 y" value={edit @typed_age}/></label>
    <label>
      "Sex"
      <select value={edit @sex}>
        for choice in Sexes.all { <option value={choice.name}>{choice.label}</option> }
      </select>
    </label>
    <label>"Lower limit" <input value={edit @lower}/></label>
    <label>"Upper limit" <input value={edit @upper}/></label>
    <button>"Add value"</button>
    if not @problem.is_empty() { <p class="problem" role="alert">{@problem}</p> }
  </form>
}
