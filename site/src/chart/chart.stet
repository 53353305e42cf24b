// The chart of the curves and the bands.
import ../desk
import ../rules/age
import ../rules/amount { write_percent }
import ../rules/flags { Change }
import ../rules/points { Side }
import ../rules/sexes { Sex }
import ./edges { EdgeLabels, Edges, Jumps }
import ./frame
import ./gestures
import ./handles { Curve, Handles }
import ./miss_strip { MissStrip }
import ./probe { Probe }
import ./tag { Tag }

live shades = frame.scene.track.bands.flat_map(band => frame.scene.shades(band))

pub view Chart() {
  <figure class="chart">
    <span id="focus-rest" tabindex="-1"></span>
    <EdgeLabels/>
    <ValueLabels/>
    <div
      class="plot"
      on.pointerdown={gestures.begin(event)}
      on.pointermove={
        gestures.move(event)
        probe.follow(event)
      }
      on.pointerleave={probe.hide()}
      on.pointerup={gestures.end(event)}
      on.pointercancel={gestures.cancel()}
    >
      <Edges/>
      <svg
        viewBox="0 0 100 100"
        preserveAspectRatio="none"
        role="img"
        aria-label="The limit curves and the bands, by age"
      >
        <Gridlines/>
        <Shading/>
        <Bands/>
        if frame.other_scene is some(other) {
          for side in Side.all {
            <polyline class="faint {side.name}" points={other.curve(side)}/>
          }
        }
        for side in Side.all {
          <Curve side={side}/>
        }
      </svg>
      <Jumps/>
      <References/>
      <WorstMiss/>
      <Handles/>
      <Probe/>
    </div>
    <AgeLabels/>
    <MissStrip scene={frame.scene}/>
    <figcaption>
      <ul class="legend">
        <li><span class="swatch key-reference"></span>"Reference values"</li>
        <li><span class="swatch key-curve"></span>"Curves"</li>
        if desk.study.has_sexes() {
          <li><span class="swatch key-faint"></span>"{frame.sex.other().label} curves"</li>
        }
        if desk.plan.parting() is some(day) and day > 0 {
          <li><span class="swatch key-parting"></span>"The sexes part"</li>
        }
        <li><span class="swatch key-band"></span>"Bands"</li>
        <li><span class="swatch key-jump"></span>"Jumps"</li>
        <li><span class="swatch missed"></span>"Abnormal, but not flagged"</li>
        <li><span class="swatch false-flag"></span>"Normal, but flagged"</li>
        if @shades.any(shade => shade_class(shade.change) == "opposite") {
          <li><span class="swatch opposite"></span>"Flagged the wrong way"</li>
        }
        <li><span class="swatch key-tolerance"></span>"Tolerance, over each age’s miss"</li>
      </ul>
    </figcaption>
  </figure>
}

pub view SexSwitch() {
  if desk.study.has_sexes() {
    <div class="segmented screen-only" role="group" aria-label="Sex on show">
      for sex in Sex.all {
        <button class="small" aria-pressed={sex == frame.sex} on.click={gestures.show_sex(sex)}>
          {sex.label}
        </button>
      }
    </div>
  }
}

pub view StretchSwitch() {
  <label class="screen-only">
    <input
      type="checkbox"
      role="switch"
      checked={frame.is_stretched}
      on.change={frame.stretch(checked)}
    />
    "Stretch infancy"
  </label>
}

view Gridlines() {
  for tick in frame.values.ticks() key tick.units {
    <line class="gridline" x1="0" x2="100" y1={frame.values.y(tick)} y2={frame.values.y(tick)}/>
  }
}

view Bands() {
  for i, band in frame.scene.track.bands key i {
    (left, top) = (frame.scene.left(band), frame.scene.y_of_limit(band, :upper))
    <rect
      class="band"
      x={left}
      y={top}
      width={frame.scene.right(band) - left}
      height={frame.scene.y_of_limit(band, :lower) - top}
    />
  }
  for side in Side.all {
    <polyline class="staircase {side.name}" points={frame.scene.staircase(side)}/>
  }
}

fn shade_class(change: Change) -> Literal {
  if change.second is :normal { return "missed" }
  if change.first is :normal { "false-flag" } else { "opposite" }
}

view Shading() {
  for i, shade in @shades key i {
    <polygon class={shade_class(shade.change)} points={shade.outline}/>
  }
}

// A bracket from the curve to the band's limit, where they're furthest apart.
view WorstMiss() {
  worst = frame.scene.track.worst
  on_curve = frame.values.y_of_grains(frame.scene.track.curves.on(worst.day).limit(worst.side))
  on_band = frame.scene.y_of_limit(frame.scene.track.band_at(worst.day), worst.side)
  x = frame.ages.middle(worst.day)

  if worst.size > 0 {
    (top, bottom) = (min(on_curve, on_band), max(on_curve, on_band))
    <div
      class="worst-miss"
      style.left="{x}%"
      style.top="{top}%"
      style.height="{bottom - top}%"
    ></div>

    // The verdict's miss may be the other sex's.
    whose = if worst.size < desk.plan.worst_size() { frame.sex.alone } else { :both }
    text = "Worst {whose.qualify("miss")} {write_percent(worst.size)}"
    <WorstTag tag={Tag { text, x, top, bottom, side: worst.side }}/>
  }
}

// It's placed for the narrowest chart on a phone and on anything else, and chart.css chooses.
view WorstTag(tag: Tag) {
  live rings = frame.handles.flat_map(
    handle => Side.all.map(
      side => (frame.ages.middle(handle.age), frame.values.y(handle.limit(side)))
    )
  )

  <div
    class="worst-tag"
    style.left="{tag.x}%"
    style.--from="{tag.anchor()}%"
    style.--on-phone="{tag.place(@rings, 16.0)}%"
    style.--elsewhere="{tag.place(@rings, 30.0)}%"
  >
    <span style.translate="{-tag.x}% -50%">{tag.text}</span>
  </div>
}

view References() {
  for value in desk.study.references.for_sex(frame.sex) key value.age {
    for side in Side.all {
      <span
        class="reference"
        style.left="{frame.ages.middle(value.age)}%"
        style.top="{frame.values.y(value.limit(side))}%"
      ></span>
    }
  }
}

view ValueLabels() {
  <div class="value-labels" aria-hidden="true">
    for tick in frame.values.ticks() key tick.units {
      <span style.top="{frame.values.y(tick)}%">{tick.text().without_trailing_zeros()}</span>
    }
  </div>
}

view AgeLabels() {
  <div class="age-labels" aria-hidden="true">
    for day in frame.ages.ticks() {
      <span style.left="{frame.ages.edge(day)}%">{age.write(day)}</span>
    }
  </div>
}
