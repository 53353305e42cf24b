// How a result is classified, and which results two sets of limits disagree about.
import ./amount { grains_per_step }
import ./bands { Band, Grains, Steps, largest_steps }
import ./curves { Interval }

pub type Flag = low | normal | high

// A result that's exactly on a limit is normal.
pub fn flag(limits: Interval, value: Int) -> Flag {
  claim (result is :normal) == (limits.lower <= value <= limits.upper)
  claim (result is :low) == (value < limits.lower)

  if value < limits.lower { return :low }
  if value > limits.upper { :high } else { :normal }
}

pub fn interval_of(band: Band) -> Interval {
  claim result.lower == band.lower * grains_per_step
    and result.upper == band.upper * grains_per_step

  Interval(band.lower * grains_per_step, band.upper * grains_per_step)
}

// The values from `from` up to, but not including, `to`, in grains.
pub data Zone { from: Int, to: Int }

const beyond = largest_steps * grains_per_step + 1

fn zone_of(limits: Interval, wanted: Flag) -> Zone {
  match wanted {
    :low => Zone { from: min(-beyond, limits.lower), to: limits.lower }
    :normal => Zone { from: limits.lower, to: limits.upper + 1 }
    :high => Zone { from: limits.upper + 1, to: max(beyond, limits.upper + 1) }
  }
}

// A result gets the `first` flag from one set of limits, and the `second` from another.
pub data Change { first: Flag, second: Flag }

pub const changes: List<Change> = [
  Change { first: :low, second: :normal },
  Change { first: :normal, second: :low },
  Change { first: :high, second: :low },
  Change { first: :low, second: :high },
  Change { first: :normal, second: :high },
  Change { first: :high, second: :normal },
]

pub proof fn lists_every_change(change: Change) {
  claim changes.has(change) == (change.first != change.second)
}

// The values that this change happens to. If there are none, the zone lies flat along one of the
// second limits, so that shading tapers to a line.
pub fn zone(first: Interval, second: Interval, change: Change) -> Zone {
  claim every value: Grains {
    (result.from <= value < result.to)
      == (flag(first, value) == change.first and flag(second, value) == change.second)
  }

  (inner, outer) = (zone_of(first, change.first), zone_of(second, change.second))
  Zone { from: inner.from.clamp(outer.from, outer.to), to: inner.to.clamp(outer.from, outer.to) }
}

// The results from `least` to `most`, in steps, all of which change in the same way.
pub data Disagreement { key change: Change, least: Int, most: Int }

// The results that could really be reported, and that the two sets of limits flag differently.
pub fn disagreements(first: Interval, second: Interval) -> List<Disagreement> {
  claim are_disagreements(result, first, second)

  changes.filter_map(change => disagreement(first, second, change))
}

fn disagreement(first: Interval, second: Interval, change: Change) -> Disagreement? {
  claim if result is some(found) { found.change == change }
  claim every steps: Steps {
    (result is some(found) and found.least <= steps <= found.most)
      == (change_of(first, second, steps) == change)
  }

  values = zone(first, second, change)
  least = values.from.ceil_div(grains_per_step)
  most = (values.to - 1).floor_div(grains_per_step)
  if least <= most { Disagreement { change, least, most } } else { none }
}

// Each result that's listed changes in just the way that's said, and none that changes is left out.
pub spec fn are_disagreements(listed: [Disagreement], first: Interval, second: Interval) -> Bool {
  are_true = every found in listed {
    found.change.first != found.change.second and every steps: Steps {
      (found.least <= steps <= found.most) == (change_of(first, second, steps) == found.change)
    }
  }

  are_true and every change in changes {
    every steps: Steps {
      if change_of(first, second, steps) == change {
        any found in listed { found.change == change }
      }
    }
  }
}

spec fn change_of(first: Interval, second: Interval, steps: Steps) -> Change {
  Change {
    first: flag(first, steps * grains_per_step),
    second: flag(second, steps * grains_per_step),
  }
}
