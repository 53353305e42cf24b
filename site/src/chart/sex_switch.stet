// Choosing which sex the chart shows.
import ../desk
import ../rules/sexes { Sex }
import ./frame
import ./gestures
import ./selection

// Whatever was held or selected belongs to the sex that's leaving the chart.
fn show(sex: Sex) {
  gestures.cancel()
  selection.clear()
  frame.show(sex)
}

pub view SexSwitch() {
  if desk.study.has_sexes() {
    <div class="segmented screen-only" role="group" aria-label="Sex on show">
      for sex in Sex.all {
        <button class="small" aria-pressed={sex == frame.sex} on.click={show(sex)}>
          {sex.label}
        </button>
      }
    </div>
  }
}
