// The pair of handles that's being worked on.
import ../desk
import ../rules/ids { Id }
import ./frame

pub var id: Id? = none

// It's none while that pair isn't on the chart.
pub live handle = frame.handles.first_where(it => some(desk.handle_ids.of(it)) == @id)

pub fn select(pair: Id?) { @id = pair }

pub fn clear() { @id = none }
