// A bar for each number of bands, which shows the smallest worst miss that it can give.
import ../desk
import ../rules/amount { write_percent }
import ../rules/comparison { Comparison }
import ../rules/study { BandCount, band_limit }
import ../rules/wording { band_count }

var latest: Comparison? = none

live is_current = @latest is some(found) and found.is_for(desk.plan)

// This takes twenty searches, so it waits for a drag to end, and lets the page draw between them.
task compare_counts {
  restart on desk.settled

  if @is_current { return }
  var found = Comparison(desk.plan)
  for count in 1..=band_limit {
    await sleep(1ms)
    found.add(BandCount(count))
  }

  @latest = found
}

pub view TradeOffs() {
  live bars: List<comparison.Bar> = @latest?.bars else []
  live tolerance = desk.settled.settings.tolerance.units
  live tallest = max(max(@bars.map(bar => bar.worst).max() else 0, @tolerance * 5 / 4), 1)

  <div class="trade-offs" role="group" aria-labelledby="trade-offs-title">
    <p id="trade-offs-title">"Worst miss for each number of bands"</p>
    <div class="bars" aria-busy={not @is_current}>
      for bar in @bars {
        figure = if @is_current { write_percent(bar.worst) } else { "being worked out" }
        label = "{band_count(bar.count)}: {figure}"
        <button
          class="plain"
          class.met={@is_current and bar.worst <= @tolerance}
          aria-label={label}
          aria-pressed={bar.count == desk.settled.most_bands}
          data-tip={label}
          on.click={desk.change((edit study) => study.allow_bands(bar.count))}
        >
          <span class="bar" style.height="{100 * bar.worst / @tallest}%"></span>
          <span class="count">"{bar.count}"</span>
        </button>
      }
      <span class="allowed" style.bottom="{100 * @tolerance / @tallest}%"></span>
    </div>
  </div>
}
