// Fixing the age at which the sexes part, so that the page has to keep it.
import widgets/toasts
import ../desk
import ../rules/age
import ../rules/sheet

// It stays on show in a test that has lost its sexes, so that a parting can still be cleared.
pub view PartingField() {
  live fixed = desk.study.parting
  live chosen = desk.plan.parting().map(day => age.write(day)) else "never"

  fn set(text: Str) {
    if text.is_blank() { return desk.fix_parting(none) }
    day = sheet.read_age(text) catch mistake {
      toasts.show(mistake.message, kind: :warning)
      return
    }

    desk.fix_parting(day)
  }

  if desk.study.has_sexes() or @fixed is not none {
    <div class="inline-form">
      <label>
        "Sexes part at"
        <input
          placeholder="the page’s choice: {@chosen}"
          value={@fixed.map(day => age.write(day)) else ""}
          on.change={set(value)}
        />
      </label>
      <button aria-label="Clear the parting" disabled={@fixed is none} on.click={set("")}>
        "Clear"
      </button>
    </div>
    if not desk.study.has_sexes() {
      <p class="hint">"This test has no sexes, so that isn’t used."</p>
    }
  }
}
