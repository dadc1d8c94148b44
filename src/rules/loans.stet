// The stored rules on loans: which laptop may be lent to whom, and where it may go with its holder.
import time { Date }
import ../readiness
import ../state { State }

// This is rule 8 in NOTES.md. The routes' claims state it with `State.strands_laptop`.
pub fn moves_only_to_attend(before: State, after: State, this_year: Int) -> Bool {
  after.students.all_changes(before.students, (number, old_student, new_student) => {
    (some(earlier), some(later)) = (old_student, new_student) else return true
    earlier.school == later.school or later.attends(this_year) or holds_none(after, number)
  })
}

pub fn is_supported(before: State, after: State, this_year: Int) -> Bool {
  after.laptops.all_changes(before.laptops, (_, old_laptop, new_laptop) => {
    laptop = new_laptop else return true
    loan = laptop.loan else return true
    old_laptop?.loan == loan or this_year <= loan.first_year <= after.last_full_year(laptop)
  })
}

pub fn was_ready(before: State, after: State, today: Date) -> Bool {
  after.laptops.all_changes(before.laptops, (_, old_laptop, new_laptop) => {
    loan = new_laptop?.loan else return true
    old_laptop is some(laptop)
      and (laptop.loan == loan or readiness.is_ready(before, laptop, today))
  })
}

// Either a new loan or a student's removal could break this.
pub fn holder_is_on_roll(before: State, after: State) -> Bool {
  new_holders_are_recorded = after.laptops.all_new_values(
    before.laptops,
    laptop => laptop.loan?.student,
    holder => {
      if holder is some(number) { after.students.has(number) } else { true }
    },
  )
  holders_stay = after.students.all_changes(before.students, (number, _, student) => {
    student is not none or holds_none(after, number)
  })

  new_holders_are_recorded and holders_stay
}

pub fn holder_attends(before: State, after: State) -> Bool {
  after.laptops.all_changes(before.laptops, (_, old_laptop, new_laptop) => {
    loan = new_laptop?.loan else return true
    old_laptop?.loan == loan
      or (after.students.get(loan.student) is some(student) and student.attends(loan.first_year))
  })
}

fn holds_none(state: State, number: Str) -> Bool {
  state.laptops.count_by(it => it.holder, number) == 0
}
