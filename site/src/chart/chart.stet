// The chart of the curves and the bands.
import ../desk
import ../rules/age
import ../rules/amount { write_percent }
import ../rules/flags { Change }
import ../rules/points { Side }
import ./axes { AgeAxis, ValueAxis }
import ./miss_strip { MissStrip }
import ./shapes { Scene }

var is_stretched = true

live ages = AgeAxis { last_day: desk.study.last_day(), is_stretched: @is_stretched }
live values = ValueAxis(desk.study)
live scene = Scene(desk.study, desk.plan, @ages, @values)
live shades = desk.plan.bands.flat_map(band => @scene.shades(band))

pub view Chart() {
  <figure class="chart">
    <ValueLabels/>
    <div class="plot">
      <svg
        viewBox="0 0 100 100"
        preserveAspectRatio="none"
        role="img"
        aria-label="The limit curves and the bands, by age"
      >
        <Gridlines/>
        <Shading/>
        <Bands/>
        for side in Side.all {
          <polyline class="curve {side.name}" points={@scene.curve(side)}/>
        }
      </svg>
      <References/>
      <WorstMiss/>
    </div>
    <AgeLabels/>
    <MissStrip scene={@scene}/>
    <figcaption>
      <ul class="legend">
        <li><span class="swatch key-reference"></span>"Reference values"</li>
        <li><span class="swatch key-curve"></span>"Curves"</li>
        <li><span class="swatch key-band"></span>"Bands"</li>
        <li><span class="swatch missed"></span>"Abnormal, but not flagged"</li>
        <li><span class="swatch false-flag"></span>"Normal, but flagged"</li>
        if @shades.any(shade => shade_class(shade.change) == "opposite") {
          <li><span class="swatch opposite"></span>"Flagged the wrong way"</li>
        }
        <li><span class="swatch key-tolerance"></span>"Tolerance, over each age’s miss"</li>
      </ul>
      <label class="screen-only">
        <input type="checkbox" role="switch" checked={edit @is_stretched}/>
        "Stretch infancy"
      </label>
    </figcaption>
  </figure>
}

view Gridlines() {
  for tick in @values.ticks() key tick.units {
    <line class="gridline" x1="0" x2="100" y1={@values.y(tick)} y2={@values.y(tick)}/>
  }
}

view Bands() {
  for i, band in desk.plan.bands key i {
    (left, top) = (@scene.left(band), @scene.y_of_limit(band, :upper))
    <rect
      class="band"
      x={left}
      y={top}
      width={@scene.right(band) - left}
      height={@scene.y_of_limit(band, :lower) - top}
    />
  }
  for side in Side.all {
    <polyline class="staircase {side.name}" points={@scene.staircase(side)}/>
  }
}

fn shade_class(change: Change) -> Literal {
  if change.second is :normal { return "missed" }
  if change.first is :normal { "false-flag" } else { "opposite" }
}

view Shading() {
  for i, shade in @shades key i {
    <polygon class={shade_class(shade.change)} points={shade.outline}/>
  }
}

// A bracket from the curve to the band's limit, where they're furthest apart.
view WorstMiss() {
  worst = desk.plan.worst
  on_curve = @values.y_of_grains(desk.plan.curves.on(worst.day).limit(worst.side))
  on_band = @scene.y_of_limit(desk.plan.band_at(worst.day), worst.side)
  x = @ages.middle(worst.day)

  if worst.size > 0 {
    <div
      class="worst-miss {worst.side.name}"
      style.left="{x}%"
      style.top="{min(on_curve, on_band)}%"
      style.height="{(on_curve - on_band).abs()}%"
    >
      <span style.translate="{-x}% 0">"Worst miss {write_percent(worst.size)}"</span>
    </div>
  }
}

view References() {
  for value in desk.study.references.list key value.age {
    for side in Side.all {
      <span
        class="reference"
        style.left="{@ages.middle(value.age)}%"
        style.top="{@values.y(value.limit(side))}%"
      ></span>
    }
  }
}

view ValueLabels() {
  <div class="value-labels" aria-hidden="true">
    for tick in @values.ticks() key tick.units {
      <span style.top="{@values.y(tick)}%">{tick.text().without_trailing_zeros()}</span>
    }
  </div>
}

view AgeLabels() {
  <div class="age-labels" aria-hidden="true">
    for day in @ages.ticks() {
      <span style.left="{@ages.edge(day)}%">{age.write(day)}</span>
    }
  </div>
}
