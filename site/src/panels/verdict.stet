// Whether the bands meet the tolerance, where they miss most, and what would help.
import icons { Icon }
import ../chart/gestures
import ../desk
import ../rules/amount { write_percent }
import ../rules/remedy
import ../rules/strays
import ../rules/study { BandCount, band_limit }
import ../rules/wording { band_count }

pub view Verdict() {
  live settings = desk.study.settings
  live is_met = desk.plan.is_within(@settings.tolerance)

  <section class="panel verdict" class.met={@is_met} aria-label="Verdict">
    <h2 aria-live="polite">
      <Icon name={if @is_met { icons.circle_check } else { icons.triangle_alert }}/>
      {wording.verdict(desk.plan)}
    </h2>
    if strays.warning(desk.plan) is some(warning) { <p class="alert warning strays">{warning}</p> }
    <p class="worst">
      <strong>{write_percent(desk.plan.worst_size())}</strong>
      " worst miss, as a share of {@settings.basis.label}"
    </p>
    <p class="where">{wording.worst_place(desk.plan)}</p>
    if desk.study.has_sexes() { <p class="parting">{wording.parting(desk.plan)}</p> }
    if wording.unknown_count(desk.plan) is some(count) { <p class="unknown">{count}</p> }
    if wording.unknown_warning(desk.plan) is some(warning) {
      <p class="alert warning no-range">{warning}</p>
    }
    <Advice/>
  </section>
}

view Advice() {
  live needed = desk.plan.bands_needed(desk.study.settings.tolerance)

  <p class="advice screen-only">
    match @needed {
      none => <OtherSettings finding="No number of bands can." lead="It would take"/>
      some(count) if count > band_limit => <OtherSettings
        finding="It would take {count} bands, and this page stops at {band_limit}."
        lead="It can be done with"
      />
      some(count) if count > desk.study.most_bands => {
        <span>"It would take {count} bands."</span>
        <UseCount count={BandCount(count)}/>
      }
      some(count) if count < desk.plan.bands_used() => {
        <span>"{band_count(count)} would be enough."</span>
        <UseCount count={BandCount(count)}/>
      }
      some(_) => "No fewer bands would do."
    }
  </p>
}

// The remedy takes up to sixteen searches, which is too slow for each move of a drag.
view OtherSettings(finding: Str, lead: Str) {
  if gestures.is_dragging { "{finding}" } else { <FirstRemedy finding={finding} lead={lead}/> }
}

view FirstRemedy(finding: Str, lead: Str) {
  live first = remedy.find(desk.settled)

  if @first is some(found) {
    <span>
      "{finding} {lead} {found.places.with_noun("decimal", "decimals")}, {found.spacing.label} and {band_count(found.bands)}."
    </span>
    <button class="small" on.click={desk.change((edit study) => found.apply(edit study))}>
      "Use these"
    </button>
  } else {
    "{finding} No setting will do at this tolerance."
  }
}

view UseCount(count: BandCount) {
  <button class="small" on.click={desk.change((edit study) => study.allow_bands(count))}>
    "Use {band_count(count)}"
  </button>
}
