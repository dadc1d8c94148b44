// The routes that hand laptops to students and take them back.
import error
import json { Json }
import time { Date }
import server/http { Request, Response }
import server/verbs { Verbs }
import ./access { Technician }
import ./calendar { Year }
import ./ids { StudentNumber, Tag }
import ./matching
import ./state { database, Laptop, State, Status }

pub fn add_routes(edit router: http.Router<Text>) {
  router.write("POST /students/:number/assignment", assign_student)
  router.write("POST /laptops/:tag/return", take_back)
}

data Term is http.Query { school_year: Year? }

// Returns the school year to assign for. It's this one, unless the caller asks for the next.
fn Term.year(self, state: State, today: Date) -> Year {
  this_year = state.policy.year_end.year_of(today)
  year = @school_year else this_year
  if year < this_year or year > this_year + 1 {
    fail error.with_field(
      error.bad_request("must be {this_year} or {this_year + 1}"),
      "school_year",
    )
  }

  year
}

data Assignment is Json {
  student: Text,
  tag: Text,
  first_year: Int,
  last_year: Int,
  lasts_until_graduation: Bool,
}

// Describes a loan that has just been made.
fn assignment(state: State, number: Str, tag: Str, first_year: Int) -> Assignment {
  student = state.students.get(number) else panic("a laptop's holder is recorded")
  laptop = state.laptops.get(tag) else panic("an issued laptop is recorded")
  last_year = min(student.graduation_year, state.last_full_year(laptop))
  Assignment {
    student: number,
    tag,
    first_year,
    last_year,
    lasts_until_graduation: last_year == student.graduation_year,
  }
}

fn assign_student(by: Technician, request: Request, number: StudentNumber, term: Term) -> Response {
  database.write(request, by.caller, (state, tx) => {
    if not state.students.has(number) { fail error.not_found() }
    today = time.date(tx.now)
    year = term.year(state, today)
    var shelf = matching.ready_shelf(state, today)
    match matching.issue(edit state, edit shelf, number, year, today) {
      :issued(tag) => http.json_of(201, assignment(state, number, tag, year))
      :not_attending =>
        fail error.conflict("the student doesn't attend in {year}", code: "not_attending")
      :has_laptop => fail error.conflict("the student already has a laptop", code: "has_laptop")
      :none_ready => fail error.conflict("no ready laptop lasts through {year}", code: "none_ready")
    }
  })
}

// It names the student, so that a late repeat can't take the laptop from its next holder.
data ReturnForm is Json { student: StudentNumber, status: Status = :spare }

fn take_back(by: Technician, request: Request, tag: Tag, form: ReturnForm) -> Response {
  if form.status is :issued {
    fail error.with_field(error.bad_request("must be spare, in_repair or retired"), "status")
  }

  database.write(request, by.caller, (state, _) => {
    laptop = error.found(state.laptops.get(tag))
    if laptop.loan?.student != form.student {
      fail error.conflict("that student doesn't hold this laptop", code: "not_holder")
    }

    state.laptops.put(tag, Laptop { ..laptop, status: form.status, loan: none })
    http.empty(204)
  })
}
