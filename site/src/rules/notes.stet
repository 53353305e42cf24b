// What a reviewer should know about a band, if she has only its row of the exported table.
import ./age { beside }
import ./bands { Band }
import ./plan { Plan }
import ./strays { farthest, is_followed, is_stray, outranks }

pub fn note(plan: Plan, band: Band) -> Text {
  proved require plan.female.bands.has(band)
  claim is_note_for(result, plan, band)

  // There's a note unless every age in the band has a handle on each side, or on it, and the curves
  // pass close to every value in it.
  claim result.is_empty() == (is_shaped(plan, band) and has_no_stray(plan, band))

  found = plan.study.references.list.filter(
    value => band.from <= value.age < band.to and is_stray(plan, value)
  )
  worst = farthest(plan, found) else return note_on_ages(plan, band)
  prove plan.study.references.list.has(worst)
    and plan.female.holds(band, worst.age)
    and not is_followed(plan, worst)
  prove every other in plan.study.references.list {
    if plan.female.holds(band, other.age) and not is_followed(plan, other) {
      found.has(other) and not outranks(plan, other, worst)
    }
  }

  joined(note_on_ages(plan, band), strays.describe(plan, worst))
}

fn note_on_ages(plan: Plan, band: Band) -> Text {
  proved require plan.female.bands.has(band)
  claim result == words_on_ages(plan, band)
  claim result.is_empty() == is_shaped(plan, band)

  (youngest, oldest) = plan.study.shaped_ages()
  has_older = plan.female.last_day_of(band) is not some(last) or last > oldest
  prove plan.female.holds(band, band.from)
  prove if has_older { plan.female.holds(band, max(band.to - 1, oldest + 1)) }
  prove (band.from < youngest) == any day: Size { plan.female.holds(band, day) and day < youngest }
  prove has_older == any day: Size { plan.female.holds(band, day) and day > oldest }
  joined(
    if band.from < youngest { "Nothing describes ages under {age.write(youngest)}." } else { "" },
    if has_older { "Nothing describes ages past {age.write(oldest)}." } else { "" },
  )
}

fn joined(first: Str, second: Str) -> Text {
  claim result == beside(first, second)

  if first.is_empty() or second.is_empty() { first + second } else { "{first} {second}" }
}

spec fn is_shaped(plan: Plan, band: Band) -> Bool {
  handles = plan.study.handles.list
  every day: Size {
    if plan.female.holds(band, day) {
      (any handle in handles { handle.age <= day }) and any handle in handles { handle.age >= day }
    }
  }
}

spec fn has_no_stray(plan: Plan, band: Band) -> Bool {
  every value in plan.study.references.list {
    if plan.female.holds(band, value.age) { is_followed(plan, value) }
  }
}

// The ages come first, and then the band's farthest stray value.
pub spec fn is_note_for(text: [u8], plan: Plan, band: Band) -> Bool {
  values = plan.study.references.list
  if has_no_stray(plan, band) { return text == words_on_ages(plan, band) }
  any value in values {
    plan.female.holds(band, value.age)
      and not is_followed(plan, value)
      and text == beside(words_on_ages(plan, band), strays.describe(plan, value))
      and every other in values {
        if plan.female.holds(band, other.age) and not is_followed(plan, other) {
          not outranks(plan, other, value)
        }
      }
  }
}

spec fn words_on_ages(plan: Plan, band: Band) -> [u8] {
  (youngest, oldest) = plan.study.shaped_ages()
  has_younger = any day: Size { plan.female.holds(band, day) and day < youngest }
  has_older = any day: Size { plan.female.holds(band, day) and day > oldest }
  beside(
    if has_younger { "Nothing describes ages under " + age.write(youngest) + "." } else { [] },
    if has_older { "Nothing describes ages past " + age.write(oldest) + "." } else { [] },
  )
}
