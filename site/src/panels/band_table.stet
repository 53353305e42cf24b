// The table of bands, for review and for export.
import browser
import icons { Icon }
import extra/data_table { Query, column }
import widgets/toasts
import ../desk
import ../rules/age { Age }
import ../rules/report { Row }
import ../rules/spreadsheet
import ../rules/study { band_limit }
import ../rules/wording
import ./pins { PinButton }
import ./result_check { ResultCheck }

action copy_table() {
  skip if running

  if await Clipboard.write(spreadsheet.write(desk.plan, '\t')) {
    toasts.show("Copied. Paste it into a spreadsheet.", kind: :success)
  } else {
    toasts.show("This browser wouldn’t copy it. Download it instead.", kind: :error)
  }
}

// The byte-order mark tells Excel that a unit such as µmol/L is UTF-8.
fn download_table() {
  text = "\u{feff}{spreadsheet.write(desk.plan, ',')}"
  Files.download(File([text], "{desk.study.settings.name} bands.csv"))
}

// Every row has to show and print. There are always fewer for an unknown sex than for the others.
const one_page = Query { page_size: 2 * band_limit }

// A row goes by its start and not its number, so a button that's held or focused keeps its age.
fn id_of(row: Row) -> Text { "{row.first_day} {row.sex_label()}" }

pub view BandTable() {
  live unit = if desk.study.settings.unit.is_empty() { "" } else { ", {desk.study.settings.unit}" }
  live columns = [
    column("number", "Band", sortable: false),
    column("from", "Ages", sortable: false),
    column("sex", "Sex", sortable: false, hidden: not desk.study.has_sexes(), has_data: false),
    column("first_day", "First day", sortable: false),
    column("last_day", "Last day", sortable: false),
    column("lower", "Lower{@unit}", sortable: false, numeric: true, has_data: false),
    column("upper", "Upper{@unit}", sortable: false, numeric: true, has_data: false),
    column("miss", "Worst miss", sortable: false, numeric: true, has_data: false),
    column("is_pinned", "Start", sortable: false),
  ]
  live table =
    data_table.table(report.all_rows(desk.plan), row => id_of(row), @columns, query: one_page)

  <section class="panel band-table" class.unpinned={desk.study.pins.is_empty()}>
    <header>
      <h2>"Table for review"</h2>
      <button class="ghost screen-only" on.click={copy_table()}>
        <Icon name={icons.clipboard_copy}/>"Copy"
      </button>
      <button class="ghost screen-only" on.click={Window.print()}>
        <Icon name={icons.printer}/>"Print"
      </button>
      <button class="primary screen-only" on.click={download_table()}>
        <Icon name={icons.download}/>"Download CSV"
      </button>
    </header>
    <data_table.Table table={@table} label="Bands">
      view cell(row, field) { <Cell row={row} field={field}/> }
    </data_table.Table>
    <p class="hint">
      "Birth is day 0, and a year is 365.25 days. A band includes its first and last days, and a result on a limit is normal. "
      {wording.caution(desk.study)}
    </p>
    <ResultCheck/>
  </section>
}

view Cell(row: Row, field: Str) {
  match field {
    "number" => "{row.number}"
    "from" => "{row.ages()}"
    "sex" => "{row.sex_label()}"
    "first_day" => "{row.first_day}"
    "last_day" => if row.last_day is some(day) { "{day}" } else { "no end" }
    "lower" | "upper" => {
      text = row.limit_text(if field == "lower" { :lower } else { :upper })
      match row.limits {
        :range(_, _) => <strong>{text}</strong>
        :flag_all => <span class="over"><Icon name={icons.triangle_alert}/>"{text}"</span>
      }
    }
    "miss" => match row.kind {
      :counted(_, miss, true) => "{miss}"
      :counted(_, miss, false) => <span class="over">
        <Icon name={icons.triangle_alert}/>
        "{miss}"
        <span class="sr-only">" (over the tolerance)"</span>
      </span>
      :unknown_sex => {}
    }
    "is_pinned" => if row.first_day > 0 {
      <PinButton day={Age(row.first_day)}>
        if row.is_pinned { "Pinned" } else { "Pin" }
      </PinButton>
    }
    else => {}
  }
}
