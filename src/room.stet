// The two limits that keep one office from using up the district's room for students.
//
// Each student counts toward one limit of one school:
// - One who was posted to a roll counts toward that school's limit on enrolling, even after they've
//   left or graduated.
// - One who was then sent on counts instead toward the limit on sending of the school that first
//   sent them, which is their `sent_by`. That lasts until they're sent back to it, or are posted to
//   a roll again.
//
// So neither limit is the size of a roll, and a school can't be filled by what others send to it.
// Without the second, an office could fill the district by enrolling and sending in turn. What an
// admin enrolls or sends counts too, but is never refused.
import error
import ./state { State, Student }

// Each is a quarter of the district's room.
const max_enrolled = 50_000
const max_sent = 50_000

fn enrolled_count(state: State, school: Str) -> Int {
  state.students.count_by(it => it.counted_at, school)
}

pub fn sent_count(state: State, school: Str) -> Int {
  state.students.count_by(it => it.sent_by, school)
}

// The same count, for claims, which know a `count_by` only as the size of these rows up to a cap.
pub spec fn exact_sent_count(state: State, school: Text) -> Int {
  state.students.rows_with(it => it.sent_by, school).size()
}

// Returns the student's `sent_by` once they've been sent to the school `to`.
pub fn sender_after(student: Student, to: Str) -> Text? {
  first_sender = student.sent_by else student.school
  if first_sender == to { none } else { first_sender }
}

// Whether posting this student would add someone to the roll. The limit on enrolling refuses only a
// post that does, so an office can always correct those who are there, however many then count.
pub fn is_new_to_roll(state: State, school: Str, number: Str) -> Bool {
  state.students.get(number)?.school != school
}

// Fails if an office that has just added someone to its roll is now past its limit.
pub fn permit_enrolling(state: State, user_id: Str, school: Str) {
  if state.offices.has(user_id) and enrolled_count(state, school) > max_enrolled {
    fail error.conflict("an office may record at most {max_enrolled} students", code: "roll_full")
  }
}

// Fails if an office's transfer has raised its count from `sent_before` to past its limit.
pub fn permit_sending(state: State, user_id: Str, school: Str, sent_before: Int) {
  if state.offices.has(user_id) and sent_count(state, school) > max(sent_before, max_sent) {
    fail error.conflict("an office may send on at most {max_sent} students", code: "roll_full")
  }
}

// The rest are the stored rules on room, for a change that's made by the office of `own`.

// An office may give a school back the students that the school itself sent on.
pub fn leaves_others_their_room(before: State, after: State, own: Str) -> Bool {
  after.students.all_changes(before.students, (_, old_student, new_student) => {
    school = new_student?.counted_at() else return true
    school == own or old_student?.counted_at() == school or old_student?.sent_by == school
  })
}

pub fn enrolls_within_limit(before: State, after: State, own: Str) -> Bool {
  has_room = enrolled_count(after, own) <= max_enrolled
  after.students.all_changes(before.students, (_, old_student, new_student) => {
    has_room or new_student?.school != own or old_student?.school == own
  })
}

// Each student that it adds stays in one of its two counts, wherever it sends them.
pub fn keeps_students_counted(before: State, after: State, own: Str) -> Bool {
  after.students.all_changes(before.students, (_, old_student, new_student) => {
    later = new_student else return true
    if later.school == own { return later.sent_by is none }
    (later.sent_by else later.school) == (old_student?.sent_by else own)
  })
}

pub fn sends_within_limit(before: State, after: State, own: Str) -> Bool {
  sent_count(after, own) <= max(sent_count(before, own), max_sent)
}
