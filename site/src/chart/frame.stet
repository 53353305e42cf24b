// The chart's axes. They follow the settled study, so that they hold still during a drag.
import ../desk
import ./axes { AgeAxis, ValueAxis }
import ./shapes { Scene }

pub var is_stretched = true

pub live ages = AgeAxis { last_day: desk.settled.last_day(), is_stretched: @is_stretched }
pub live values = ValueAxis(desk.settled)
pub live scene = Scene(desk.plan.female, @ages, @values)

pub fn stretch(is_on: Bool) { @is_stretched = is_on }
