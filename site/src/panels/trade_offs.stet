// A bar for each number of bands, which shows the smallest worst miss that it can give.
import ../desk
import ../rules/amount { write_percent }
import ../rules/study { BandCount, band_limit }
import ../rules/wording { band_count }

var options = List<(Int, Int)>()

// This takes twenty searches, so it waits for a drag to end, and lets the page draw between them.
task compare_counts {
  restart on desk.settled

  plan = copy desk.plan
  var found = List<(Int, Int)>()
  for count in plan.study.pins.size + 1..=band_limit {
    await sleep(1ms)
    found.push((count, plan.worst_with(count)))
  }

  @options = found
}

pub view TradeOffs() {
  live tolerance = desk.settled.settings.tolerance.units
  live tallest = max(max(@options.map(option => option.1).max() else 0, @tolerance * 5 / 4), 1)

  <div class="trade-offs" role="group" aria-labelledby="trade-offs-title">
    <p id="trade-offs-title">"Worst miss for each number of bands"</p>
    <div class="bars">
      for (count, worst) in @options key count {
        label = "{band_count(count)}: {write_percent(worst)}"
        <button
          class="plain"
          class.met={worst <= @tolerance}
          aria-label={label}
          aria-pressed={count == desk.settled.most_bands}
          data-tip={label}
          on.click={desk.change((edit study) => study.allow_bands(BandCount(count)))}
        >
          <span class="bar" style.height="{100 * worst / @tallest}%"></span>
          <span class="count">"{count}"</span>
        </button>
      }
      <span class="allowed" style.bottom="{100 * @tolerance / @tallest}%"></span>
    </div>
  </div>
}
