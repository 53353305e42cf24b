// The edges between bands, which can be dragged and pinned.
import ../desk
import ../panels/pins { PinButton }
import ../rules/age { Age }
import ./frame
import ./gestures

live days = desk.plan.bands[1..].map(band => Age(band.from))

// A pinned edge can't be taken hold of.
pub view Edges() {
  for day in @days {
    <div
      class="edge"
      class.pinned={desk.study.pins.has(day)}
      style.left="{frame.ages.edge(day)}%"
      on.pointerdown={if not desk.study.pins.has(day) { gestures.touch(:edge(day)) }}
    ></div>
  }
}

// A label over each edge, which pins it. Labels that would collide go in different rows.
pub view EdgeLabels() {
  live rows = frame.ages.label_rows(@days)

  <div class="edge-labels">
    for i, day in @days key day {
      <span class="edge-label" style.left="{frame.ages.edge(day)}%" style.--row={@rows[i]}>
        <PinButton day={day}>{age.write(day)}</PinButton>
      </span>
    }
  </div>
}
