// The pieces of the chart that shape the curves.
import ../desk
import ../rules/age
import ../rules/amount
import ../rules/ids { Id }
import ../rules/points { Point, Side }
import ./focus
import ./frame
import ./gestures
import ./keys
import ./selection
import ./shapes { Scene }

pub view Curve(scene: Scene, side: Side) {
  live outline = scene.curve(side)

  <polyline
    class="curve-grip screen-only"
    points={@outline}
    on.pointerdown={gestures.aim_at(:curve(side))}
  />
  <polyline class="curve {side.name}" points={@outline}/>
}

pub view Handles() {
  for position, handle in frame.handles key desk.handle_ids.of(handle) {
    for side in Side.all {
      <Handle id={desk.handle_ids.of(handle)} position={position} handle={handle} side={side}/>
    }
  }
}

view Handle(id: Id, position: Int, handle: Point, side: Side) {
  <button
    id={focus.ring_name(position, side)}
    class="plain handle screen-only"
    class.selected={selection.handle == some(handle)}
    aria-label="{side.label} handle at {age.write(handle.age)}: {amount.write(handle.limit(side))}"
    style.left="{frame.ages.middle(handle.age)}%"
    style.top="{frame.values.y(handle.limit(side))}%"
    on.pointerdown={gestures.aim_at(:handle(id, side))}
    on.focus={selection.select(id)}
    on.keydown={keys.press(event, handle, side)}
  ></button>
}
