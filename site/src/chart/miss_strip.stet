// The strip under the chart, which shows how far the bands miss at each age.
import ../desk
import ../rules/wording
import ./shapes { Scene, height_of_miss }

pub view MissStrip(scene: Scene) {
  live tolerance = desk.study.settings.tolerance.units
  live highest = max(max(scene.track.worst.size, @tolerance * 5 / 4), 1)
  live allowed = height_of_miss(@tolerance, @highest)
  live outline = scene.misses(@highest)

  <div class="miss-label" aria-hidden="true">
    <span style.top="{@allowed}%">{wording.tolerance(desk.study.settings)}</span>
  </div>
  <div class="miss-strip">
    <svg
      viewBox="0 0 100 100"
      preserveAspectRatio="none"
      role="img"
      aria-label="The miss at each age"
    >
      <clipPath id="over-tolerance"><rect x="0" y="0" width="100" height={@allowed}/></clipPath>
      <polygon class="all-misses" points={@outline}/>
      <polygon class="too-large" points={@outline} clip-path="url(#over-tolerance)"/>
      <line x1="0" x2="100" y1={@allowed} y2={@allowed}/>
    </svg>
  </div>
}
