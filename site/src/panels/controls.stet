// What the results system can hold, and how close the bands have to be.
import widgets/toasts
import ../desk
import ../rules/sheet
import ../rules/study { BandCount, Basis, Spacing, band_limit }
import ./parting_field { PartingField }
import ./pins { PinForm }
import ./trade_offs { TradeOffs }

fn set_tolerance(text: Str) {
  tolerance = sheet.read_tolerance(text) else {
    toasts.show(
      "Write a tolerance like 5% or 7.5, from 0 to 100, with at most 1 decimal.",
      kind: :warning,
    )
    return
  }

  desk.change((edit study) => study.settings.tolerance = tolerance)
}

pub view Controls() {
  live settings = desk.study.settings

  <section class="panel controls screen-only" aria-label="Settings">
    <TradeOffs/>
    <div class="pair">
      <label>
        "Bands allowed"
        <input
          type="number"
          min="1"
          max={band_limit}
          value={desk.study.most_bands}
          on.change={desk.change((edit study) => study.allow_bands(value))}
        />
      </label>
      <label>
        "Decimals reported"
        <select
          value={@settings.places}
          on.change={desk.change((edit study) => study.settings.places = value)}
        >
          for places in 0..=3 { <option value={places}>"{places}"</option> }
        </select>
      </label>
    </div>
    <div class="pair">
      <label>
        "Tolerance, %"
        <input
          inputmode="decimal"
          value={@settings.tolerance.text()}
          on.change={set_tolerance(value)}
        />
      </label>
      <label>
        "As a share of"
        <select
          value={@settings.basis}
          on.change={desk.change((edit study) => study.settings.basis = value)}
        >
          for basis in Basis.all { <option value={basis.name}>{basis.label}</option> }
        </select>
      </label>
    </div>
    <label>
      "Edges fall on"
      <select
        aria-describedby="spacing-detail"
        value={@settings.spacing}
        on.change={desk.change((edit study) => study.settings.spacing = value)}
      >
        for spacing in Spacing.all { <option value={spacing.name}>{spacing.label}</option> }
      </select>
    </label>
    <p class="hint" id="spacing-detail">{@settings.spacing.detail}</p>
    <PinForm/>
    <PartingField/>
    if desk.study.has_sexes() {
      <label>
        <input
          type="checkbox"
          checked={@settings.wants_unknown_rows}
          on.change={desk.change((edit study) => study.settings.wants_unknown_rows = checked)}
        />
        "Rows for unknown sex"
      </label>
    }
  </section>
}
