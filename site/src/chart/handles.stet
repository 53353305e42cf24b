// The pieces of the chart that shape the curves.
import ../rules/age
import ../rules/amount
import ../rules/points { Point, Side }
import ./frame
import ./gestures
import ./shapes { Scene }

pub view Curve(scene: Scene, side: Side) {
  live outline = scene.curve(side)

  <polyline
    class="curve-grip screen-only"
    points={@outline}
    on.pointerdown={gestures.touch(:curve(side))}
  />
  <polyline class="curve {side.name}" points={@outline}/>
}

pub view Handles() {
  for position, handle in frame.handles key position {
    for side in Side.all {
      <Handle position={position} handle={handle} side={side}/>
    }
  }
}

view Handle(position: Int, handle: Point, side: Side) {
  <button
    id={gestures.handle_id(position, side)}
    class="plain handle screen-only"
    class.selected={gestures.selected == some(handle)}
    aria-label="{side.label} handle at {age.write(handle.age)}: {amount.write(handle.limit(side))}"
    style.left="{frame.ages.middle(handle.age)}%"
    style.top="{frame.values.y(handle.limit(side))}%"
    on.pointerdown={gestures.touch(:handle(position, side))}
    on.focus={gestures.select(handle.age)}
    on.keydown={gestures.press_key(event, handle, side)}
  ></button>
}
