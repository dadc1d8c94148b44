// The route by which a school sends its students on to another.
import error
import json { Json }
import time
import server/http { Request, Response, SignedIn }
import server/verbs { Verbs }
import ./access
import ./ids { Name, StudentNumber }
import ./inputs { NoQuery }
import ./refusals
import ./room
import ./sizes
import ./state { database, State, Student }

pub fn add_routes(edit router: http.Router<Text>) {
  router.write("POST /schools/:school/transfers", transfer)
}

type Numbers = List<StudentNumber> where 1 <= it.size <= sizes.max_batch
data TransferForm is Json { to: Name, students: Numbers }

fn transfer(
  caller: SignedIn<Text>,
  request: Request,
  school: Name,
  _query: NoQuery,
  form: TransferForm,
) -> Response {
  database.write(request, caller, (state, tx) => {
    access.permit(state, tx.user_id, tx.role, school, :change_roll)
    this_year = state.school_year_of(time.date(tx.now))
    sent_before = room.sent_count(state, school)
    send_on(edit state, school, form.to, form.students, this_year)
    room.permit_sending(state, tx.user_id, school, sent_before)
    http.empty(204)
  })
}

fn send_on(edit state: State, school: Str, to: Str, numbers: [StudentNumber], this_year: Int) {
  claim succeeds
    == (to != school
      and (old state).schools.row(to) is not none
      and are_on_roll_once(old state, school, numbers)
      and every number in numbers { may_move(old state, number, to, this_year) })

  claim if fails { identical(state, old state) }
  claim identical(state, State { ..old state, students: state.students })

  // Those who are listed move with their details, and nobody else is touched.
  claim if succeeds {
    every number: Text {
      if numbers.any(listed => listed == number) {
        has_moved(old state, state, number, school, to)
      } else {
        identical(state.students.row(number), (old state).students.row(number))
      }
    }
  }

  _ = error.check_field("to", state.schools.get(to), "isn't recorded")
  if to == school { fail refusals.bad_field("to", "must be another school") }

  students = find_on_roll(state, school, numbers)
  for at, student in students {
    // A laptop moves only to the list of a school that its holder attends (rule 8).
    if not student.attends(this_year) and state.laptop_of(numbers[at]) is not none {
      fail refusals.conflict_at(
        "students[{at}]",
        "that student has a laptop, and isn't attending",
        code: "has_laptop",
      )
    }
  }

  for at, student in students {
    invariant every i in 0..at { has_moved(old state, state, numbers[i], school, to) }

    sent_by = room.sender_after(student, to)
    state.students.put(numbers[at], Student { ..student, school: to, sent_by })
  }
}

// Returns the student who has each number. Another school's number is refused as an unknown one is.
fn find_on_roll(state: State, school: Str, numbers: [StudentNumber]) -> List<Student> {
  claim succeeds == are_on_roll_once(state, school, numbers)
  claim if succeeds {
    result.size == numbers.size
      and every at, number in numbers { state.students.row(number) == some(result[at]) }
  }

  var students = List<Student>(), seen = Set<Text>()
  for at, number in numbers {
    invariant every earlier: Text {
      seen.has(earlier) == any j in 0..at { numbers[j] == earlier }
    }

    if seen.has(number) {
      fail refusals.bad_field("students[{at}]", "that student is listed twice")
    }

    seen.add(number)
    match state.students.get(number) {
      some(student) if student.school == school => students.push(student)
      else => fail refusals.bad_field("students[{at}]", "isn't on this roll")
    }
  }

  students
}

spec fn are_on_roll_once(state: State, school: Str, numbers: [StudentNumber]) -> Bool {
  every i in 0..numbers.size {
    state.students.row(numbers[i])?.school == school
      and every j in 0..i { numbers[j] != numbers[i] }
  }
}

spec fn may_move(state: State, number: Str, to: Str, this_year: Int) -> Bool {
  state.students.row(number) is some(student)
    and not state.strands_laptop(number, Student { ..student, school: to }, this_year)
}

spec fn has_moved(before: State, after: State, number: Str, school: Str, to: Str) -> Bool {
  before.students.row(number) is some(earlier)
    and after.students.row(number) is some(later)
    and earlier.school == school
    and later == Student { ..earlier, school: to, sent_by: later.sent_by }
    and later.sent_by != to
    and (later.sent_by else to) == (earlier.sent_by else school)
}
