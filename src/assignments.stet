// The routes that hand laptops to students and take them back.
import error
import json { Json }
import time { Date }
import server/http { Request, Response }
import server/verbs { Verbs }
import ./access { Technician }
import ./calendar { Year }
import ./ids { Name, StudentNumber, Tag }
import ./inputs { NoFields, NoQuery, OnlyNamesOf }
import ./matching
import ./open_years
import ./refusals
import ./sizes
import ./state { database, Laptop, State, Status, Student }

pub fn add_routes(edit router: http.Router<Text>) {
  router.write("POST /laptops/:tag/return", take_back)

  // These look at every spare, which takes about half a second in the largest district.
  router.with(http.Options { cpu: 3s }, group => {
    group.write("POST /students/:number/assignment", assign_student)
    group.write("POST /schools/:school/assignments", assign_school)
    group.write("POST /assignments", assign_district)
  })
}

data Wanted { school_year: Year? }
Wanted is http.Query { null_is_none = false }

// Only the district's handout gives `school`.
data Assignment is Json {
  student: Text,
  school: Text?,
  tag: Text,
  first_year: Int,
  last_year: Int,
  lasts_until_graduation: Bool,
}

// Whether the reply tells the truth about a recorded loan.
spec fn Assignment.is_true_of(self, state: State) -> Bool {
  state.students.row(@student) is some(student)
    and state.laptops.row(@tag) is some(laptop)
    and laptop.loan is some(loan)
    and loan.student == @student
    and loan.first_year == @first_year
    and @first_year <= @last_year
    and state.may_keep(student, laptop, @last_year)
    and not state.may_keep(student, laptop, @last_year + 1)
    and @lasts_until_graduation == state.supports(laptop, student.graduation_year)
}

// Describes a loan that has just been made.
fn assignment(
  state: State,
  number: Str,
  tag: Str,
  first_year: Int,
  names_school: Bool,
) -> Assignment {
  student = state.students.get(number) else panic("a laptop's holder is recorded")
  laptop = state.laptops.get(tag) else panic("an issued laptop is recorded")
  last_year = min(student.graduation_year, state.last_full_year(laptop))
  Assignment {
    student: number,
    school: if names_school { student.school } else { none },
    tag,
    first_year,
    last_year,
    lasts_until_graduation: last_year == student.graduation_year,
  }
}

fn assign_student(
  by: Technician,
  request: Request,
  number: StudentNumber,
  _names: OnlyNamesOf<Wanted>,
  wanted: Wanted,
  body: http.Body,
  fields: http.Later<NoFields>,
) -> Response {
  inputs.require_no_fields(body, fields)
  database.write(request, by.caller, (state, tx) => {
    http.json_of(201, serve(edit state, number, wanted.school_year, time.date(tx.now)))
  })
}

fn serve(edit state: State, number: Str, school_year: Year?, today: Date) -> Assignment {
  spec asked = open_years.asked_for(old state, school_year, today)
  claim if succeeds {
    result.is_true_of(state) and result.student == number and result.first_year == asked
  }

  // A student who needs a laptop gets one, if any would do.
  claim succeeds
    == (open_years.is_open(old state, asked, today)
      and (old state).is_attending(number, asked)
      and not (old state).has_laptop(number)
      and any tag: Text { matching.can_serve(old state, tag, asked, today) })

  if not state.students.has(number) { fail error.not_found() }
  year = open_years.choose(state, school_year, today)
  var shelf = matching.ready_shelf(state, today)
  match matching.issue(edit state, edit shelf, number, year, today) {
    :issued(tag) => assignment(state, number, tag, year, names_school: false)
    :not_attending =>
      fail error.conflict("the student doesn't attend in {year}", code: "not_attending")
    :has_laptop => fail error.conflict("the student already has a laptop", code: "has_laptop")
    :none_ready => fail error.conflict("no ready laptop lasts through {year}", code: "none_ready")
  }
}

// `waiting` counts the students who still have no laptop. `has_more` means that the batch was full,
// so another request may serve some of them.
data Handout is Json { assigned: List<Assignment>, waiting: Int, has_more: Bool }

fn assign_school(
  by: Technician,
  request: Request,
  school: Name,
  _names: OnlyNamesOf<Wanted>,
  wanted: Wanted,
  body: http.Body,
  fields: http.Later<NoFields>,
) -> Response {
  inputs.require_no_fields(body, fields)
  run_handout(by, request, school, wanted.school_year)
}

fn assign_district(
  by: Technician,
  request: Request,
  _names: OnlyNamesOf<Wanted>,
  wanted: Wanted,
  body: http.Body,
  fields: http.Later<NoFields>,
) -> Response {
  inputs.require_no_fields(body, fields)
  run_handout(by, request, none, wanted.school_year)
}

fn run_handout(by: Technician, request: Request, school: Text?, school_year: Year?) -> Response {
  database.write(request, by.caller, (state, tx) => {
    if school is some(name) and not state.schools.has(name) { fail error.not_found() }
    today = time.date(tx.now)
    year = open_years.choose(state, school_year, today)
    http.json_of(200, hand_out(edit state, school, year, today, sizes.max_batch))
  })
}

// Serves one school, or the whole district if there's none, and those who graduate soonest first. A
// younger student who can't get a laptop that lasts then never takes one that would have lasted for
// an older one.
fn hand_out(edit state: State, school: Text?, year: Year, today: Date, limit: Int) -> Handout {
  claim every item in result.assigned {
    item.is_true_of(state)
      and item.first_year == year
      and state.students.row(item.student)?.school == (school else item.school)
  }

  claim matching.only_lends(old state, state, year, today)
  claim matching.new_loans_are_best(old state, state, today)
  claim matching.nobody_gets_a_second(old state, state)

  // Whoever is passed over is reported as waiting, and graduates no sooner than those served.
  claim every number: Text {
    if needs_laptop(old state, number, school, year) {
      (any item in result.assigned { item.student == number })
        or (result.waiting > 0
          and every item in result.assigned { graduates_no_later(old state, item.student, number) })
    }
  }

  // Unless the reply asks for another request, students wait only because no laptop would do.
  claim if result.waiting != 0 and not result.has_more {
    every tag: Text { not matching.can_serve(state, tag, year, today) }
  }

  // It asks only after a full batch, so a client that repeats while `has_more` gets to the end.
  claim if result.has_more { result.assigned.size == limit and result.waiting > 0 }

  is_district_wide = school is none
  queue = handout_queue(state, school, year)
  var shelf = matching.ready_shelf(state, today), assigned = List<Assignment>()
  for at, (number, _) in queue.first_items(limit) {
    invariant matching.only_lends(old state, state, year, today)
    invariant matching.new_loans_are_best(old state, state, today)
    invariant assigned.size == at and every i in 0..at { assigned[i].student == queue[i].0 }

    match matching.issue(edit state, edit shelf, number, year, today) {
      :issued(tag) =>
        assigned.push(assignment(state, number, tag, year, names_school: is_district_wide))
      :none_ready => break
      :not_attending | :has_laptop => panic("everyone in the queue needs a laptop")
    }
  }

  waiting = queue.size - assigned.size
  has_more = waiting > 0 and assigned.size == limit
  Handout { assigned, waiting, has_more }
}

// Returns the attending students who hold no laptop, in the order that they're served. The plan's
// queue also has those who have one to return first.
fn handout_queue(state: State, school: Text?, year: Year) -> List<(Text, Student)> {
  claim every (number, student) in result { state.students.row(number) == some(student) }
  claim every number: Text {
    needs_laptop(state, number, school, year) == any row in result { row.0 == number }
  }

  claim every i in 0..result.size {
    every j in 0..i { result[j].1.graduation_year <= result[i].1.graduation_year }
  }

  var queue = match school {
    some(name) => state.students.all_with_key(it => it.school, name).to_list()
    none => state.students.all().to_list()
  }

  prove every number: Text {
    if needs_laptop(state, number, school, year) {
      any row in queue { row.0 == number }
    }
  }

  queue.retain(((number, student)) => student.attends(year) and state.laptop_of(number) is none)
  queue.sort_by_int(((_, student)) => student.graduation_year)
  queue
}

spec fn needs_laptop(state: State, number: Str, school: Text?, year: Int) -> Bool {
  (school is none or state.students.row(number)?.school == school)
    and state.is_attending(number, year)
    and not state.has_laptop(number)
}

spec fn graduates_no_later(state: State, number: Str, other: Str) -> Bool {
  state.students.row(number) is some(student)
    and state.students.row(other) is some(other_student)
    and student.graduation_year <= other_student.graduation_year
}

// It names the student, so that a late repeat can't take the laptop from its next holder.
data ReturnForm is Json { student: StudentNumber, status: Status = :spare }

fn take_back(
  by: Technician,
  request: Request,
  tag: Tag,
  _query: NoQuery,
  form: ReturnForm,
) -> Response {
  if form.status is :issued {
    fail refusals.bad_field("status", "must be spare, in_repair or retired")
  }

  database.write(request, by.caller, (state, _) => {
    end_loan(edit state, tag, form)
    http.empty(204)
  })
}

fn end_loan(edit state: State, tag: Str, form: ReturnForm) {
  claim succeeds == (old state).holds(form.student, tag)
  claim if succeeds {
    state.laptops.row(tag)?.status == form.status and not state.holds(form.student, tag)
  }

  claim state.laptops.differs_only_at((old state).laptops, tag)

  laptop = error.found(state.laptops.get(tag))
  if laptop.loan?.student != form.student {
    fail error.conflict("that student doesn't hold this laptop", code: "not_holder")
  }

  state.laptops.put(tag, Laptop { ..laptop, status: form.status, loan: none })
}
