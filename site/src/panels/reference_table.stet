// The reference values that the scientist supplies, and how far the curves are from each.
import fields
import icons { Icon }
import extra/data_table { column }
import extra/data_table/cells { Cell }
import extra/data_table/grid
import widgets/toasts
import ../desk
import ../rules/age { Age }
import ../rules/amount { write_percent }
import ../rules/curves
import ../rules/history { Moves }
import ../rules/ids { Move, Spot }
import ../rules/points { Point }
import ../rules/sexes { Sexes }
import ../rules/sheet
import ../rules/strays

// The cursor and the ticks go by `id`. `day` and `sexes` say where the value is, and `name` says so
// in words. The other texts are what's shown and edited.
data Row {
  id: Text,
  day: Age,
  sexes: Sexes,
  name: Text,
  age: Text,
  sex: Text,
  lower: Text,
  upper: Text,
  distance: Text,
}

Row is fields.Fields

fn row_of(value: Point, id: Str) -> Row {
  Row {
    id,
    day: value.age,
    sexes: value.sex,
    name: age.write(value.age) + if value.sex is :both { "" } else { ", {value.sex.name}" },
    age: age.write(value.age),
    sex: value.sex.label,
    lower: amount.write(value.lower),
    upper: amount.write(value.upper),
    distance: write_percent(strays.distance(desk.plan, value)),
  }
}

// A paste may change several rows. If any of them is wrong, none is changed.
fn save(edits: [grid.Edit<Row>]) {
  var values = copy desk.settled.references
  for change in edits {
    // A cell's editor keeps the row that it was opened with.
    before = change.before
    if values.at(before.day, sex: before.sexes).map(value => row_of(value, before.id))
          is not some(row)
        or (row.sex, row.lower, row.upper) != (before.sex, before.lower, before.upper) {
      desk.refuse(:changed_elsewhere)
      return
    }

    values.remove(before.day, before.sexes)
  }

  var moves = Moves {}
  for change in edits {
    row = change.after
    {
      value = sheet.read_point(row.age, sheet.read_sex(row.sex), row.lower, row.upper)
      sheet.add_value(edit values, value)
      moves.values.push(Move { from: Spot { age: row.day, sex: row.sexes }, to: Spot.of(value) })
    } catch mistake {
      toasts.show(mistake.message, kind: :warning)
      return
    }
  }

  desk.change((edit study) => study.set_references(values), moves: moves)
}

const columns = [
  // The grid names a row's checkbox from the first column, even if that's hidden.
  column("name", "Value", hidden: true),
  column("age", "Age", sortable: false, width: 120),
  column("sex", "Sex", sortable: false, width: 76),
  column("lower", "Lower", sortable: false, width: 92, numeric: true),
  column("upper", "Upper", sortable: false, width: 92, numeric: true),
  column("distance", "Off curve", sortable: false, width: 84, numeric: true),
]

pub view ReferenceTable() {
  // A drag works out the rows at each move, but changes no value.
  live listed = desk.settled.references.list.map(value => (value, desk.value_ids.of(value).text()))
  live rows = @listed.map(((value, id)) => row_of(value, id))
  live table = data_table.table(@rows, row => row.id, columns, is_paged: false, selectable: true)
  live cursor =
    grid.cursor(@table, can_edit: (_, field) => field != "distance", on.edit: save(value))
  live fitted = curves.fit(desk.settled.references)

  // The cell that was pressed, if that press ended an edit. The edit may have put another row under
  // the pointer, which the rest of a click or a double click mustn't go to.
  var aimed: Cell? = none

  fn hold_aim(event: PointerEvent, drawn: [Row]) {
    if event.click_count <= 1 {
      @aimed = if drawn == @rows { none } else { @cursor.cell }
    }

    cell = @aimed else return
    if event.click_count > 1 { @cursor.go_to(cell) }
    @cursor.end_drag()
  }

  task untick_all {
    restart on desk.opening

    @table.clear_selection()
  }

  fn remove_ticked() {
    var values = copy desk.settled.references
    for row in @table.selected_rows() { values.remove(row.day, row.sexes) }
    desk.change((edit study) => study.set_references(values))
    @table.clear_selection()
  }

  <section class="panel reference-table">
    <header>
      <h2>"Reference values"</h2>
      if not @table.selected_rows().is_empty() {
        <button class="ghost screen-only" on.click={remove_ticked()}>
          <Icon name={icons.trash_2}/>"Remove ticked"
        </button>
      }
      <button
        class="screen-only"
        disabled={@rows.is_empty() or @fitted == desk.settled.handles}
        on.click={desk.change((edit study) => study.fit_curves())}
      >
        <Icon name={icons.spline}/>"Fit curves to values"
      </button>
    </header>
    <p class="hint screen-only">
      "These are the diamonds on the chart. Double-click a cell to change it. The curves stay as they are until you drag or fit them."
    </p>
    drawn = @rows
    <grid.Grid
      table={@table}
      cursor={@cursor}
      label="Reference values"
      empty="There are no values. Add one below."
      class="values"
      on.mousedown={hold_aim(event, drawn)}
    />
    <AddValue/>
  </section>
}

view AddValue() {
  var typed_age = ""
  var sex = Sexes.both
  var lower = ""
  var upper = ""
  var problem = ""

  fn submit() {
    var values = copy desk.settled.references
    sheet.add_value(edit values, sheet.read_point(@typed_age, @sex, @lower, @upper)) catch mistake {
      @problem = mistake.message
      return
    }

    if not desk.change((edit study) => study.set_references(values)) { return }
    (@typed_age, @lower, @upper, @problem) = ("", "", "", "")
    Window.focus("new-age")
  }

  <form class="inline-form screen-only" on.submit={submit()}>
    <label>"Age" <input id="new-age" placeholder="such as 4 y" value={edit @typed_age}/></label>
    <label>
      "Sex"
      <select value={edit @sex}>
        for choice in Sexes.all { <option value={choice.name}>{choice.label}</option> }
      </select>
    </label>
    <label>"Lower limit" <input value={edit @lower}/></label>
    <label>"Upper limit" <input value={edit @upper}/></label>
    <button>"Add value"</button>
    if not @problem.is_empty() { <p class="problem" role="alert">{@problem}</p> }
  </form>
}
