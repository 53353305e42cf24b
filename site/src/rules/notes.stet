// What a reviewer should know about a band, if she has only its row of the exported table.
import ./age { beside }
import ./bands { Span }
import ./plan { Plan }
import ./points { Point }
import ./sexes { Sex, Sexes }
import ./strays { farthest, is_followed, is_stray, outranks }
import ./unknown { UnknownBand }

// Whom a row is for.
pub data Patients { sex: Sexes, span: Span }

pub fn note(plan: Plan, patients: Patients) -> Text {
  proved require patients.span.from < patients.span.to <= plan.female.days.size
  claim is_note_for(result, plan, patients)

  // There's a note unless, for each of the row's sexes, every age in it has a handle on each side,
  // or on it, and the curves pass close to every value in it.
  claim result.is_empty() == (is_shaped(plan, patients) and has_no_stray(plan, patients))

  found = plan.study.references.list.filter(
    value => value.sex.overlaps(patients.sex)
      and patients.span.from <= value.age < patients.span.to
      and is_stray(plan, value)
  )
  worst = farthest(plan, found) else return note_on_ages(plan, patients)
  prove plan.study.references.list.has(worst)
    and is_in_row(plan, patients, worst)
    and not is_followed(plan, worst)
  prove every other in plan.study.references.list {
    if is_in_row(plan, patients, other) and not is_followed(plan, other) {
      found.has(other) and not outranks(plan, other, worst)
    }
  }

  joined(note_on_ages(plan, patients), strays.describe(plan, worst))
}

const no_range = "The female and male limits leave no range in common, so flag every result."

// A row for an unknown sex has the Note of one for both, and then says if it has no limits.
pub fn unknown_note(plan: Plan, band: UnknownBand) -> Text {
  proved require band.span.from < band.span.to <= plan.female.days.size
  spec for_both = note(plan, Patients { sex: :both, span: band.span })
  claim result == if band.range is none { beside(for_both, no_range) } else { for_both }

  patients = Patients { sex: :both, span: band.span }
  joined(note(plan, patients), if band.range is none { no_range } else { "" })
}

fn note_on_ages(plan: Plan, patients: Patients) -> Text {
  proved require patients.span.from < patients.span.to <= plan.female.days.size
  claim result == words_on_ages(plan, patients)
  claim result.is_empty() == is_shaped(plan, patients)

  span = patients.span
  (youngest, oldest) = plan.study.shaped_ages(patients.sex)
  has_older = plan.last_day_of(span) is not some(last) or last > oldest
  prove if has_older { plan.holds(patients.span, max(span.to - 1, oldest + 1)) }
  joined(
    if span.from < youngest { "Nothing describes ages under {age.write(youngest)}." } else { "" },
    if has_older { "Nothing describes ages past {age.write(oldest)}." } else { "" },
  )
}

fn joined(first: Str, second: Str) -> Text {
  claim result == beside(first, second)

  if first.is_empty() or second.is_empty() { first + second } else { "{first} {second}" }
}

spec fn is_in_row(plan: Plan, patients: Patients, value: Point) -> Bool {
  value.sex.overlaps(patients.sex) and plan.holds(patients.span, value.age)
}

spec fn is_shaped(plan: Plan, patients: Patients) -> Bool {
  every day: Size {
    every sex: Sex {
      if plan.holds(patients.span, day) and patients.sex.has(sex) {
        plan.study.has_handle_by(sex, day) and plan.study.has_handle_from(sex, day)
      }
    }
  }
}

spec fn has_no_stray(plan: Plan, patients: Patients) -> Bool {
  every value in plan.study.references.list {
    if is_in_row(plan, patients, value) { is_followed(plan, value) }
  }
}

// The ages come first, and then the band's farthest stray value.
pub spec fn is_note_for(text: [u8], plan: Plan, patients: Patients) -> Bool {
  values = plan.study.references.list
  if has_no_stray(plan, patients) { return text == words_on_ages(plan, patients) }
  any value in values {
    is_in_row(plan, patients, value)
      and not is_followed(plan, value)
      and text == beside(words_on_ages(plan, patients), strays.describe(plan, value))
      and every other in values {
        if is_in_row(plan, patients, other) and not is_followed(plan, other) {
          not outranks(plan, other, value)
        }
      }
  }
}

spec fn words_on_ages(plan: Plan, patients: Patients) -> [u8] {
  (youngest, oldest) = plan.study.shaped_ages(patients.sex)
  has_younger = any day: Size { plan.holds(patients.span, day) and day < youngest }
  has_older = any day: Size { plan.holds(patients.span, day) and day > oldest }
  beside(
    if has_younger { "Nothing describes ages under " + age.write(youngest) + "." } else { [] },
    if has_older { "Nothing describes ages past " + age.write(oldest) + "." } else { [] },
  )
}
