// The dialog for starting on a test, or for changing the open one's name and values.
import uploads
import widgets/dialog
import ../desk
import ../rules/age { Unit }
import ../rules/amount { Places }
import ../rules/entry { Entry, revise }
import ../rules/points { Points }
import ../rules/sheet
import ../rules/study { Settings, Study, fitted }
import ../rules/wording

pub type Purpose = start | revise

const sample_rows =
  "birth, 142, 215\n2 wk, 124, 192\n6 mo, 100, 134\n15 y, F, 120, 155\n15 y, M, 130, 168"

var purpose: Purpose? = none

pub fn open(wanted: Purpose) { @purpose = wanted }

pub view TestDialog() {
  if @purpose is some(purpose) {
    <dialog.AlertDialog class="test-dialog" aria-labelledby="test-title" on.close={@purpose = none}>
      if purpose is :start { <NewTestForm/> } else { <EditTestForm/> }
    </dialog.AlertDialog>
  }
}

// These are two views, so that the page can claim that only the first replaces the study.
view NewTestForm() {
  var rows = ""

  <TestForm is_new={true} rows={edit @rows} on.save={start(value, sheet.written_places(@rows))}/>
}

view EditTestForm() {
  var shown = Entry.of(desk.settled)
  var rows = sheet.write(desk.settled.references)

  <TestForm
    is_new={false}
    rows={edit @rows}
    on.save={if desk.change((edit study) => revise(edit study, @shown, value)) { @purpose = none }}
  />
}

fn start(entry: Entry, places: Places) {
  settings = Settings { name: entry.name, unit: entry.unit, places }
  desk.open(Study(settings, entry.values) catch _ { panic("the form has fitted these values") })
  @purpose = none
}

view TestForm(is_new: Bool, edit rows: Text, on.save: Entry) {
  var name = if is_new { "" } else { desk.settled.settings.name }
  var unit = if is_new { "" } else { desk.settled.settings.unit }
  var bare_unit: Unit? = none
  var problem = ""

  // A test that has curves but no values can still be renamed.
  fn read_rows() -> Points {
    if not is_new and @rows.is_blank() and desk.settled.references.list.is_empty() {
      return Points()
    }

    sheet.read(@rows, bare_unit: @bare_unit)
  }

  fn submit() {
    if @name.is_blank() {
      @problem = "Give the test a name."
      return
    }

    values = read_rows() catch mistake {
      @problem = mistake.message
      return
    }

    // Only new values are fitted, so a test can be renamed while a sex has none.
    if is_new or values != desk.settled.references {
      _ = fitted(values) catch refusal {
        @problem = wording.explain(refusal)
        return
      }
    }

    on.save(Entry { name: @name.trim(), unit: @unit.trim(), values })
  }

  action load(file: File) {
    restart if running

    match await Files.read_text(file) {
      some(text) => (@rows, @problem) = (text, "")
      none =>
        @problem = "That file couldn’t be read. Save it as a UTF-8 CSV file, or paste its rows."
    }
  }

  <form on.submit={submit()}>
    <h2 id="test-title">
      if is_new { "New test" } else { "Edit test" }
    </h2>
    <div class="pair name-first">
      <label>"Name" <input autofocus maxlength="80" value={edit @name}/></label>
      <label>"Unit" <input maxlength="20" value={edit @unit}/></label>
    </div>
    <uploads.DropZone on.files={for file in value { load(file) }}>
      <label>
        "Age, lower limit and upper limit"
        <textarea
          aria-describedby="rows-hint"
          spellcheck="false"
          placeholder={sample_rows}
          value={edit @rows}
        ></textarea>
      </label>
    </uploads.DropZone>
    <p class="hint" id="rows-hint">
      "Paste three columns from a spreadsheet, or type a row for each age. If the limits differ by sex, put F, M or both after the age. For a published age group, give its middle age."
      if not is_new {
        " If the values change, the curves are fitted to them again."
      }
    </p>
    <div class="inline-form">
      <label>
        "Ages with no unit are"
        <select value={edit @bare_unit}>
          <option value="">"not allowed"</option>
          for choice in Unit.all { <option value={choice.name}>"in {choice.label}"</option> }
        </select>
      </label>
      <uploads.FileButton
        accept=".csv,.tsv,.txt"
        multiple={false}
        on.files={for file in value { load(file) }}
      >
        "Choose a CSV file"
      </uploads.FileButton>
    </div>
    if not @problem.is_empty() { <p class="problem" role="alert">{@problem}</p> }
    <footer>
      <button type="button" on.click={@purpose = none}>"Cancel"</button>
      <button class="primary">
        if is_new { "Draw the curves" } else { "Save" }
      </button>
    </footer>
  </form>
}
