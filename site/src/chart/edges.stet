// The edges between bands, which can be dragged and pinned.
import ../desk
import ../panels/pins { PinButton }
import ../rules/age { Age }
import ../rules/jumps { Jump, jumps }
import ../rules/points { Side }
import ./frame
import ./gestures
import ./labels
import ./shapes { Scene }

fn days_of(scene: Scene) -> List<Age> { scene.track.bands[1..].map(band => Age(band.from)) }

// A pinned edge can't be taken hold of, and nor can a fixed parting.
pub view Edges(scene: Scene) {
  for day in days_of(scene) {
    is_held = desk.study.pins.has(day) or desk.study.fixed_parting() == some(day)
    <div
      class="edge"
      class.pinned={is_held}
      class.parts={desk.plan.parting() == some(day)}
      style.left="{frame.ages.edge(day)}%"
      on.pointerdown={if not is_held { gestures.aim_at(:edge(day)) }}
    ></div>
  }
}

// The labels are laid out for charts of these widths, in rem, and chart.css shows the widest that
// fits. Unlike measuring the chart, that works on paper too.
const chart_widths = [15, 25, 35, 45, 54]

// A label over each edge that has room for one, which pins it.
pub view EdgeLabels(scene: Scene) {
  <div class="edge-labels">
    for width in chart_widths {
      <div data-width={width}>
        for label in labels.place(days_of(scene), desk.study.pins, frame.ages, F64(width)) {
          <span
            class="edge-label"
            style.left="{frame.ages.edge(label.day)}%"
            style.--row={label.row}
            style.--width="{label.width}rem"
            style.--offset="{label.offset}rem"
          >
            <PinButton day={label.day}>{age.write(label.day)}</PinButton>
          </span>
        }
      </div>
    }
  </div>
}

// How far each limit jumps at each edge.
pub view Jumps(scene: Scene) {
  for jump in jumps(scene.track) {
    for side in Side.all {
      if jump.shift(side) != 0 { <JumpMark scene={scene} jump={jump} side={side}/> }
    }
  }
}

// The figure goes over the lower of the two bands, which the curve is leaving clear, if it has
// room.
view JumpMark(scene: Scene, jump: Jump, side: Side) {
  (before, after) = (scene.y_of_limit(jump.before, side), scene.y_of_limit(jump.after, side))
  is_rise = jump.shift(side) > 0
  lower_band = if is_rise { jump.before } else { jump.after }

  <div
    class="jump {side.name}"
    class.rise={is_rise}
    style.left="{scene.left(jump.after)}%"
    style.top="{min(before, after)}%"
    style.height="{(before - after).abs()}%"
  >
    if scene.right(lower_band) - scene.left(lower_band) >= 4.0 {
      <span>{jump.write_shift(side, desk.study.settings.places)}</span>
    }
  </div>
}
