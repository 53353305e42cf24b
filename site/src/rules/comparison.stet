// The smallest worst miss for each number of bands. It's slow to work out, so it's built a bar at a
// time, and may be kept after its study has changed.
import ./plan { Plan }
import ./study { BandCount }

pub data Bar { key count: BandCount, worst: Int }

pub type Comparison { plan: Plan, pub readonly bars: List<Bar> }
  claim every bar in @bars { @plan.goal().is_least(bar.count, bar.worst) }

pub fn Comparison.new(plan: Plan) -> Comparison { Comparison { plan, bars: [] } }

// A number of bands that has no room for the pins and a fixed parting gets no bar.
pub fn Comparison.add(edit self, count: BandCount) {
  if count >= @plan.study.least_bands() {
    @bars.push(Bar { count, worst: @plan.worst_with(count) })
  }
}

// Whether the bars can be shown beside this plan. Its tolerance and number of bands don't matter.
pub fn Comparison.is_for(self, plan: Plan) -> Bool {
  claim if result {
    every bar in @bars { plan.goal().is_least(bar.count, bar.worst) }
  }

  @plan.goal() == plan.goal()
}
