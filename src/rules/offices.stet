// The stored rules on what an office may change. Those on its two limits are in room.stet.
import ../access
import ../state { State, Student }

pub fn change_only_students(before: State, after: State, user_id: Str) -> Bool {
  if not before.offices.has(user_id) { return true }

  // A new table won't compile until it's listed here.
  State { policy, models, schools, offices, laptops, images, students: _ } = after
  policy == before.policy
    and models.all_changes(before.models, (_, earlier, later) => earlier == later)
    and schools.all_changes(before.schools, (_, earlier, later) => earlier == later)
    and offices.all_changes(before.offices, (_, earlier, later) => earlier == later)
    and laptops.all_changes(before.laptops, (_, earlier, later) => earlier == later)
    and images.all_changes(before.images, (_, earlier, later) => earlier == later)
}

// Apart from the offices, only an admin may change a student.
pub fn change_only_their_own(
  before: State,
  after: State,
  user_id: Str,
  rank: Int,
  this_year: Int,
) -> Bool {
  after.students.all_changes(before.students, (_, old_student, new_student) => {
    own = before.offices.get(user_id) else return rank >= access.admin_rank
    match (old_student, new_student) {
      (some(earlier), some(later)) if later.school == own =>
        earlier.school == own or not earlier.stays_for(this_year)
      // It may send its own on to another school, just as they are.
      (some(earlier), some(later)) => earlier.school == own
        and later == Student { ..earlier, school: later.school, sent_by: later.sent_by }
      (some(student), none) | (none, some(student)) => student.school == own
      (none, none) => true
    }
  })
}
