// Moving the keyboard's focus around the chart, and the HTML names of the places that it goes to.
import browser { document }
import ../rules/points { Side }
import ./frame
import ./selection

// This goes by the ring's place on the chart, so it can pass to another ring. To keep track of a
// pair, use `desk.handle_ids`.
pub fn ring_name(position: Int, side: Side) -> HtmlName { "handle-{position}-{side.name}" }

pub fn field_name(side: Side) -> HtmlName { "handle-field-{side.name}" }

pub fn to_selected_ring(side: Side) {
  position = frame.handles.find_where(it => some(it) == selection.handle) else return
  Window.focus(ring_name(position, side))
}

pub fn to_field(side: Side) { Window.focus(field_name(side)) }

// Somewhere for the focus to go that selects nothing.
pub view Rest() { <span id="focus-rest" tabindex="-1"></span> }

// A finger doesn't end an entry in a field as a mouse does, and the field may be about to go.
// `Window.focus` would wait for the page to be drawn, by when a drag would have begun.
pub fn end_entry() { document.element("span#focus-rest").focus() }
