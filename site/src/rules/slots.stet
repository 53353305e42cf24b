// The order of a plan's rows: the shared bands, then the female ones, and then the male.
import ./age { Age }
import ./bands { Band, follows, is_in_order, worst_of_band }
import ./notes { Patients }
import ./plan { Plan }
import ./sexes { Sex, Sexes }

// A row's band, and whom it's for.
pub data Slot { sex: Sexes, band: Band }

pub fn Slot.patients(self) -> Patients {
  claim result.sex == @sex and result.span == @band.span()

  Patients { sex: @sex, span: @band.span() }
}

pub fn slot_at(plan: Plan, position: Size) -> Slot {
  proved require position < plan.bands_used()
  claim result.is_in(plan) and (result.sex is :both) == (position < plan.shared)

  hers = plan.female.bands
  if position < plan.shared { return Slot { sex: :both, band: hers[position] } }
  if position < hers.size { return Slot { sex: :female, band: hers[position] } }
  Slot { sex: :male, band: plan.male.bands[position - hers.size + plan.shared] }
}

// The position of the row that a patient is in.
pub fn position_of(plan: Plan, sex: Sex, age: Size) -> Size {
  // For each sex, every age in whole days falls in exactly one row.
  claim result < plan.bands_used() and slot_at(plan, result).band == plan.of(sex).band_at(age)
  claim every i in 0..plan.bands_used() {
    (slot_at(plan, i).sex.has(sex) and plan.holds(slot_at(plan, i).band.span(), age))
      == (i == result)
  }

  row_of_band(plan, sex, plan.of(sex).position_of(age))
}

// The position of the row that has one of a sex's bands.
fn row_of_band(plan: Plan, sex: Sex, own: Size) -> Size {
  proved require own < plan.of(sex).bands.size
  claim result < plan.bands_used()
  claim slot_at(plan, result).sex.has(sex) and slot_at(plan, result).band == plan.of(sex).bands[own]

  if sex is :female or own < plan.shared { own } else { own - plan.shared + plan.female.bands.size }
}

pub spec fn Slot.is_in(self, plan: Plan) -> Bool {
  (@sex is :male or plan.female.bands.has(@band))
    and (@sex is :female or plan.male.bands.has(@band))
}

// The band is close to the curves of each sex that it's for.
pub spec fn Slot.follows(self, plan: Plan, tolerance: Int) -> Bool {
  (@sex is :male or follows(plan.female.days, @band, tolerance))
    and (@sex is :female or follows(plan.male.days, @band, tolerance))
}

// A shared band's miss is the worse of the two sexes'.
pub fn Slot.miss(self, plan: Plan) -> Int {
  proved require @is_in(plan)
  claim every tolerance: Int { (result <= tolerance) == @follows(plan, tolerance) }

  plan.worse_for(@sex, track => worst_of_band(track.days, @band).size)
}

// The rows leave out no band, so they meet a tolerance just when the plan does.
pub proof fn rows_follow_as_one(plan: Plan, tolerance: Int) {
  claim plan.follows(tolerance)
    == every i in 0..plan.bands_used() { slot_at(plan, i).follows(plan, tolerance) }

  prove every own in 0..plan.female.bands.size {
    slot_at(plan, row_of_band(plan, :female, own)).band == plan.female.bands[own]
  }

  prove every own in 0..plan.male.bands.size {
    slot_at(plan, row_of_band(plan, :male, own)).band == plan.male.bands[own]
  }
}

pub proof fn a_pin_starts_a_row(plan: Plan, sex: Sex, pin: Age) {
  require plan.study.pins.has(pin)
  claim any i in 0..plan.bands_used() {
    slot_at(plan, i).sex.has(sex) and slot_at(plan, i).band.from == pin
  }

  if plan.of(sex).bands.find_where(band => band.from == pin) is some(own) {
    prove slot_at(plan, row_of_band(plan, sex, own)).band.from == pin
  }
}

// The parting that the page shows is the true one: the sexes share a row at every age before it,
// and at no other.
pub proof fn rows_are_shared_until_the_parting(plan: Plan, age: Size) {
  claim (position_of(plan, :female, age) == position_of(plan, :male, age))
    == (plan.parting() is not some(day) or age < day)
  claim (position_of(plan, :female, age) < plan.shared)
    == (plan.parting() is not some(day) or age < day)

  is_in_order(plan.female.days, plan.female.bands, plan.female.days.size)
  is_in_order(plan.male.days, plan.male.bands, plan.male.days.size)
  prove every sex: Sex {
    (plan.of(sex).position_of(age) < plan.shared) == (plan.parting() is not some(day) or age < day)
  }
}
