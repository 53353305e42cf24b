// The chart of the curves and the bands.
import ../desk
import ../rules/age
import ../rules/amount { write_percent }
import ../rules/flags { Change }
import ../rules/points { Side }
import ../rules/sexes { Sex }
import ./edges { EdgeLabels, Edges, Jumps }
import ./focus
import ./frame
import ./gestures
import ./handles { Curve, Handles }
import ./miss_strip { MissStrip }
import ./probe { Probe }
import ./shapes { Scene, Shade }
import ./tag { Tag }

// A printout has a chart for each sex, female first.
pub view Chart() {
  if frame.sex is :male { <OtherSex/> }
  <Figure scene={frame.scene} other={frame.other_scene}/>
  if frame.sex is :female { <OtherSex/> }
}

// Nobody prints during a drag, so it needn't follow one.
view OtherSex() {
  if frame.other_scene is some(scene) and not gestures.is_dragging {
    <div class="print-only"><Figure scene={scene} other={frame.scene}/></div>
  }
}

view Figure(scene: Scene, other: Scene?) {
  live sex = scene.track.sex
  live shades = scene.track.bands.flat_map(band => scene.shades(band))

  if other is not none { <h2 class="print-only">{@sex.label}</h2> }
  <figure class="chart">
    if @sex == frame.sex { <focus.Rest/> }
    <EdgeLabels scene={scene}/>
    <ValueLabels/>
    <div
      class="plot"
      on.pointerdown={gestures.begin(event)}
      on.pointermove={
        gestures.move(event)
        probe.follow(event)
      }
      on.pointerleave={
        gestures.leave()
        probe.hide()
      }
      on.pointerup={gestures.end(event)}
      on.pointercancel={gestures.give_way(event)}
    >
      <Edges scene={scene}/>
      <svg
        viewBox="0 0 100 100"
        preserveAspectRatio="none"
        role="img"
        aria-label="The limit curves and the bands, by age"
      >
        <Gridlines/>
        <Shading shades={@shades}/>
        <Bands scene={scene}/>
        if other is some(faint) {
          for side in Side.all {
            <polyline class="faint {side.name}" points={faint.curve(side)}/>
          }
        }
        for side in Side.all {
          <Curve scene={scene} side={side}/>
        }
      </svg>
      <Jumps scene={scene}/>
      <References sex={@sex}/>
      <WorstMiss scene={scene}/>
      if @sex == frame.sex {
        <Handles/>
        <Probe/>
      }
    </div>
    <AgeLabels/>
    <MissStrip scene={scene}/>
    <figcaption>
      <ul class="legend">
        <li><span class="swatch key-reference"></span>"Reference values"</li>
        <li><span class="swatch key-curve"></span>"Curves"</li>
        if desk.study.has_sexes() {
          <li><span class="swatch key-faint"></span>"{@sex.other().label} curves"</li>
        }
        if desk.plan.parting() is some(day) and day > 0 {
          <li><span class="swatch key-parting"></span>"The sexes part"</li>
        }
        <li><span class="swatch key-band"></span>"Bands"</li>
        <li><span class="swatch key-jump"></span>"Jumps"</li>
        <li><span class="swatch missed"></span>"Abnormal, but not flagged"</li>
        <li><span class="swatch false-flag"></span>"Normal, but flagged"</li>
        if @shades.any(shade => shade_class(shade.change) == "opposite") {
          <li><span class="swatch opposite"></span>"Flagged the wrong way"</li>
        }
        <li><span class="swatch key-tolerance"></span>"Tolerance, over each age’s miss"</li>
      </ul>
    </figcaption>
  </figure>
}

pub view StretchSwitch() {
  <label class="screen-only">
    <input
      type="checkbox"
      role="switch"
      checked={frame.is_stretched}
      on.change={frame.stretch(checked)}
    />
    "Stretch infancy"
  </label>
}

view Gridlines() {
  for tick in frame.values.ticks() key tick.units {
    <line class="gridline" x1="0" x2="100" y1={frame.values.y(tick)} y2={frame.values.y(tick)}/>
  }
}

view Bands(scene: Scene) {
  for i, band in scene.track.bands key i {
    (left, top) = (scene.left(band), scene.y_of_limit(band, :upper))
    <rect
      class="band"
      x={left}
      y={top}
      width={scene.right(band) - left}
      height={scene.y_of_limit(band, :lower) - top}
    />
  }
  for side in Side.all {
    <polyline class="staircase {side.name}" points={scene.staircase(side)}/>
  }
}

fn shade_class(change: Change) -> Literal {
  if change.second is :normal { return "missed" }
  if change.first is :normal { "false-flag" } else { "opposite" }
}

view Shading(shades: List<Shade>) {
  for i, shade in shades key i {
    <polygon class={shade_class(shade.change)} points={shade.outline}/>
  }
}

// A bracket from the curve to the band's limit, where they're furthest apart.
view WorstMiss(scene: Scene) {
  worst = scene.track.worst
  on_curve = frame.values.y_of_grains(scene.track.curves.on(worst.day).limit(worst.side))
  on_band = scene.y_of_limit(scene.track.band_at(worst.day), worst.side)
  x = frame.ages.middle(worst.day)

  if worst.size > 0 {
    (top, bottom) = (min(on_curve, on_band), max(on_curve, on_band))
    <div
      class="worst-miss"
      style.left="{x}%"
      style.top="{top}%"
      style.height="{bottom - top}%"
    ></div>

    // The verdict's miss may be the other sex's.
    whose = if worst.size < desk.plan.worst_size() { scene.track.sex.alone } else { :both }
    text = "Worst {whose.qualify("miss")} {write_percent(worst.size)}"
    <WorstTag sex={scene.track.sex} tag={Tag { text, x, top, bottom, side: worst.side }}/>
  }
}

// It's placed for the narrowest chart on a phone and on anything else, and chart.css chooses.
view WorstTag(sex: Sex, tag: Tag) {
  live rings = desk.study.handles.for_sex(sex).flat_map(
    handle => Side.all.map(
      side => (frame.ages.middle(handle.age), frame.values.y(handle.limit(side)))
    )
  )

  <div
    class="worst-tag"
    style.left="{tag.x}%"
    style.--from="{tag.anchor()}%"
    style.--on-phone="{tag.place(@rings, 16.0)}%"
    style.--elsewhere="{tag.place(@rings, 30.0)}%"
  >
    <span style.translate="{-tag.x}% -50%">{tag.text}</span>
  </div>
}

view References(sex: Sex) {
  for value in desk.study.references.for_sex(sex) key value.age {
    for side in Side.all {
      <span
        class="reference"
        style.left="{frame.ages.middle(value.age)}%"
        style.top="{frame.values.y(value.limit(side))}%"
      ></span>
    }
  }
}

view ValueLabels() {
  <div class="value-labels" aria-hidden="true">
    for tick in frame.values.ticks() key tick.units {
      <span style.top="{frame.values.y(tick)}%">{tick.text().without_trailing_zeros()}</span>
    }
  </div>
}

view AgeLabels() {
  <div class="age-labels" aria-hidden="true">
    for day in frame.ages.ticks() {
      <span style.left="{frame.ages.edge(day)}%">{age.write(day)}</span>
    }
  </div>
}
