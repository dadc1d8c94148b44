// The route by which a school sends its students on to another.
import error
import json { Json }
import time
import server/http { Request, Response, SignedIn }
import server/verbs { Verbs }
import ./access
import ./ids { Name, StudentNumber }
import ./inputs { NoQuery }
import ./sizes
import ./state { database, State, Student }

pub fn add_routes(edit router: http.Router<Text>) {
  router.write("POST /schools/:school/transfers", transfer)
}

type Numbers = List<StudentNumber> where 1 <= it.size <= sizes.max_batch
data TransferForm is Json { to: Name, students: Numbers }

fn transfer(
  caller: SignedIn<Text>,
  request: Request,
  school: Name,
  _query: NoQuery,
  form: TransferForm,
) -> Response {
  database.write(request, caller, (state, tx) => {
    access.permit(state, tx.user_id, tx.role, school, :change_roll)
    this_year = state.policy.year_end.year_of(time.date(tx.now))
    sent_before = state.sent_count(school)
    send_on(edit state, school, form.to, form.students, this_year)
    access.permit_sending(state, tx.user_id, sent_before, state.sent_count(school))
    http.empty(204)
  })
}

fn send_on(edit state: State, school: Str, to: Str, numbers: [StudentNumber], this_year: Int) {
  _ = error.check_field("to", state.schools.get(to), "isn't recorded")
  if to == school {
    fail error.with_field(error.bad_request("must be another school"), "to")
  }

  students = find_on_roll(state, school, numbers)
  for at, student in students {
    // A laptop moves only to the list of a school that its holder attends.
    if not student.attends(this_year) and state.laptop_of(numbers[at]) is not none {
      refusal = error.conflict("that student has a laptop, and isn't attending", code: "has_laptop")
      fail error.with_field(refusal, "students[{at}]")
    }
  }

  for at, student in students {
    first_sender = student.sent_by else student.school
    sent_by = if first_sender == to { none } else { some(first_sender) }
    state.students.put(numbers[at], Student { ..student, school: to, sent_by })
  }
}

// Returns the student who has each number. Another school's number is refused as an unknown one is.
fn find_on_roll(state: State, school: Str, numbers: [StudentNumber]) -> List<Student> {
  var students = List<Student>(), seen = Set<Text>()
  for at, number in numbers {
    if seen.has(number) {
      fail error.with_field(error.bad_request("that student is listed twice"), "students[{at}]")
    }

    seen.add(number)
    match state.students.get(number) {
      some(student) if student.school == school => students.push(student)
      else => fail error.with_field(error.bad_request("isn't on this roll"), "students[{at}]")
    }
  }

  students
}
