// The order of a plan's rows: the shared bands, then the female ones, and then the male.
import ./bands { Band, follows, worst_of_band }
import ./plan { Plan }
import ./sexes { Sex, Sexes }

// A row's band, and whom it's for.
pub data Slot { sex: Sexes, band: Band }

pub fn slot_at(plan: Plan, position: Size) -> Slot {
  proved require position < plan.row_count()
  claim result.is_in(plan)

  hers = plan.female.bands
  if position < plan.shared { return Slot { sex: :both, band: hers[position] } }
  if position < hers.size { return Slot { sex: :female, band: hers[position] } }
  Slot { sex: :male, band: plan.male.bands[position - hers.size + plan.shared] }
}

// The position of the row that a patient is in.
pub fn position_of(plan: Plan, sex: Sex, age: Size) -> Size {
  // For each sex, every age in whole days falls in exactly one row.
  claim result < plan.row_count() and slot_at(plan, result).band == plan.of(sex).band_at(age)
  claim every i in 0..plan.row_count() {
    (slot_at(plan, i).sex.has(sex) and plan.holds(slot_at(plan, i).band, age)) == (i == result)
  }

  own = plan.of(sex).position_of(age)
  if sex is :female or own < plan.shared { own } else { own - plan.shared + plan.female.bands.size }
}

pub spec fn Slot.is_in(self, plan: Plan) -> Bool {
  (@sex is :male or plan.female.bands.has(@band))
    and (@sex is :female or plan.male.bands.has(@band))
}

// The band is close to the curves of each sex that it's for.
pub spec fn Slot.follows(self, plan: Plan, tolerance: Int) -> Bool {
  (@sex is :male or follows(plan.female.days, @band, tolerance))
    and (@sex is :female or follows(plan.male.days, @band, tolerance))
}

// A shared band's miss is the worse of the two sexes'.
pub fn Slot.miss(self, plan: Plan) -> Int {
  proved require @is_in(plan)
  claim every tolerance: Int { (result <= tolerance) == @follows(plan, tolerance) }

  plan.worse_for(@sex, track => worst_of_band(track.days, @band).size)
}
