// The strip under the chart, which shows how far the bands miss at each age.
import ../desk
import ../rules/wording
import ./shapes { Scene, height_of_miss }

pub view MissStrip(scene: Scene) {
  // A printout has a strip for each sex, and each needs an id of its own.
  live number = Int(scene.track.sex)
  live tolerance = desk.study.settings.tolerance.units
  live highest = max(max(desk.plan.worst_size(), @tolerance * 5 / 4), 1)
  live allowed = height_of_miss(@tolerance, @highest)
  live outline = scene.misses(@highest)

  <div class="miss-label" aria-hidden="true">
    <span style.top="{@allowed}%">{wording.tolerance(desk.study.settings)}</span>
  </div>
  <div class="miss-strip">
    <svg
      viewBox="0 0 100 100"
      preserveAspectRatio="none"
      role="img"
      aria-label="The miss at each age"
    >
      <clipPath id="over-tolerance-{@number}">
        <rect x="0" y="0" width="100" height={@allowed}/>
      </clipPath>
      <polygon class="all-misses" points={@outline}/>
      <polygon class="too-large" points={@outline} clip-path="url(#over-tolerance-{@number})"/>
      <line x1="0" x2="100" y1={@allowed} y2={@allowed}/>
    </svg>
  </div>
}
