// Reads off the result that's under the mouse.
import ../desk
import ../panels/result_check { Readings }
import ../rules/age
import ../rules/amount
import ../rules/wording
import ./frame
import ./gestures

// Where the mouse is, in percentages of the chart.
var spot: (F64, F64)? = none

pub fn follow(event: PointerEvent) {
  (x, y) = (100.0 * event.x / event.width, 100.0 * event.y / event.height)
  is_inside = 0.0 <= x <= 100.0 and 0.0 <= y <= 100.0
  @spot = if is_inside and not event.touch { (x, y) } else { none }
}

pub fn hide() { @spot = none }

pub view Probe() {
  if @spot is some((x, y)) and not gestures.is_dragging {
    (day, value) = (frame.ages.day_at(x), frame.values.value_at(y))
    <div class="probe screen-only" class.leftward={x > 60.0} style.left="{x}%" style.top="{y}%">
      <strong>
        "{wording.with_unit(amount.write(value), desk.study.settings)} at {age.write(day)}"
        if desk.study.has_sexes() { ", {frame.sex.name}" }
      </strong>
      <Readings sex={frame.sex} day={day} value={value}/>
    </div>
  }
}
