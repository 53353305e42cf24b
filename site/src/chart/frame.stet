// The chart's axes, and the sex on show. The axes follow the settled study, so that they hold still
// during a drag.
import ../desk
import ../rules/sexes { Sex }
import ./axes { AgeAxis, ValueAxis }
import ./shapes { Scene }

pub var is_stretched = true
pub var sex = Sex.female

pub live ages = AgeAxis { last_day: desk.settled.last_day(), is_stretched: @is_stretched }
pub live values = ValueAxis(desk.settled)
pub live scene = Scene(desk.plan.of(@sex), @ages, @values)
pub live handles = desk.study.handles.for_sex(@sex)

pub live other_scene = if desk.study.has_sexes() {
  some(Scene(desk.plan.of(@sex.other()), @ages, @values))
} else {
  none
}

pub fn stretch(is_on: Bool) { @is_stretched = is_on }

pub fn show(wanted: Sex) { @sex = wanted }
