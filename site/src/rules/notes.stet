// What a reviewer should know about a band, if she has only its row of the exported table.
import ./age { beside }
import ./bands { Band }
import ./plan { Plan }
import ./points { Point }
import ./sexes { Sex }
import ./slots { Slot }
import ./strays { farthest, is_followed, is_stray, outranks }
import ./unknown { limits_of }

pub fn note(plan: Plan, slot: Slot) -> Text {
  proved require slot.band.from < slot.band.to <= plan.female.days.size
  claim is_note_for(result, plan, slot)

  // There's a note unless, for each of the row's sexes, every age in it has a handle on each side,
  // or on it, and the curves pass close to every value in it.
  claim result.is_empty() == (is_shaped(plan, slot) and has_no_stray(plan, slot))

  found = plan.study.references.list.filter(
    value => value.sex.overlaps(slot.sex)
      and slot.band.from <= value.age < slot.band.to
      and is_stray(plan, value)
  )
  worst = farthest(plan, found) else return note_on_ages(plan, slot)
  prove plan.study.references.list.has(worst)
    and is_in_row(plan, slot, worst)
    and not is_followed(plan, worst)
  prove every other in plan.study.references.list {
    if is_in_row(plan, slot, other) and not is_followed(plan, other) {
      found.has(other) and not outranks(plan, other, worst)
    }
  }

  joined(note_on_ages(plan, slot), strays.describe(plan, worst))
}

const no_range = "The female and male limits leave no range in common, so flag every result."

// A row for an unknown sex has the Note of one for both, and then says if it has no limits.
pub fn unknown_note(plan: Plan, band: Band) -> Text {
  proved require band.from < band.to <= plan.female.days.size
  spec for_both = note(plan, Slot { sex: :both, band })
  claim result == if band.lower < band.upper { for_both } else { beside(for_both, no_range) }

  joined(note(plan, Slot { sex: :both, band }), if limits_of(band) is none { no_range } else { "" })
}

fn note_on_ages(plan: Plan, slot: Slot) -> Text {
  proved require slot.band.from < slot.band.to <= plan.female.days.size
  claim result == words_on_ages(plan, slot)
  claim result.is_empty() == is_shaped(plan, slot)

  band = slot.band
  (youngest, oldest) = plan.study.shaped_ages(slot.sex)
  has_older = plan.last_day_of(band) is not some(last) or last > oldest
  prove if has_older { plan.holds(slot.band, max(band.to - 1, oldest + 1)) }
  joined(
    if band.from < youngest { "Nothing describes ages under {age.write(youngest)}." } else { "" },
    if has_older { "Nothing describes ages past {age.write(oldest)}." } else { "" },
  )
}

fn joined(first: Str, second: Str) -> Text {
  claim result == beside(first, second)

  if first.is_empty() or second.is_empty() { first + second } else { "{first} {second}" }
}

spec fn is_in_row(plan: Plan, slot: Slot, value: Point) -> Bool {
  value.sex.overlaps(slot.sex) and plan.holds(slot.band, value.age)
}

spec fn is_shaped(plan: Plan, slot: Slot) -> Bool {
  every day: Size {
    every sex: Sex {
      if plan.holds(slot.band, day) and slot.sex.has(sex) {
        plan.study.has_handle_by(sex, day) and plan.study.has_handle_from(sex, day)
      }
    }
  }
}

spec fn has_no_stray(plan: Plan, slot: Slot) -> Bool {
  every value in plan.study.references.list {
    if is_in_row(plan, slot, value) { is_followed(plan, value) }
  }
}

// The ages come first, and then the band's farthest stray value.
pub spec fn is_note_for(text: [u8], plan: Plan, slot: Slot) -> Bool {
  values = plan.study.references.list
  if has_no_stray(plan, slot) { return text == words_on_ages(plan, slot) }
  any value in values {
    is_in_row(plan, slot, value)
      and not is_followed(plan, value)
      and text == beside(words_on_ages(plan, slot), strays.describe(plan, value))
      and every other in values {
        if is_in_row(plan, slot, other) and not is_followed(plan, other) {
          not outranks(plan, other, value)
        }
      }
  }
}

spec fn words_on_ages(plan: Plan, slot: Slot) -> [u8] {
  (youngest, oldest) = plan.study.shaped_ages(slot.sex)
  has_younger = any day: Size { plan.holds(slot.band, day) and day < youngest }
  has_older = any day: Size { plan.holds(slot.band, day) and day > oldest }
  beside(
    if has_younger { "Nothing describes ages under " + age.write(youngest) + "." } else { [] },
    if has_older { "Nothing describes ages past " + age.write(oldest) + "." } else { [] },
  )
}
