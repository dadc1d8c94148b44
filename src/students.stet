// The routes for each school's roll. The service knows a student only by their number.
import error
import json { Json }
import time
import server/http { Request, Response, SignedIn }
import server/verbs { Verbs }
import ./access
import ./calendar { Year }
import ./ids { Name, StudentNumber }
import ./inputs { NoFields, NoQuery, OnlyNamesOf }
import ./refusals
import ./room
import ./sizes { PageSize }
import ./state { State, database, Student }

pub fn add_routes(edit router: http.Router<Text>) {
  router.read("GET /schools/:school/students", list)
  router.write("DELETE /schools/:school/students/:number", remove)
  router.with(http.Options { max_body: 256 * sizes.max_batch }, group => {
    group.write("POST /schools/:school/students", save)
  })
}

data Wanted is http.Query { from: Text = "", limit: PageSize = 100 }

data StudentView {
  number: Text,
  entry_year: Year?,
  graduation_year: Int,
  has_left: Bool,
  laptop: Text?,
}

data StudentPage is Json { students: List<StudentView>, next: Text? }

fn list(
  caller: SignedIn<Text>,
  request: Request,
  school: Name,
  _names: OnlyNamesOf<Wanted>,
  wanted: Wanted,
) -> StudentPage {
  database.read(request, state => {
    access.permit(state, caller.id, caller.role, school, :see_roll)
    roll_page(state, school, wanted)
  })
}

fn roll_page(state: State, school: Str, wanted: Wanted) -> StudentPage {
  claim every view in result.students { state.students.row(view.number)?.school == school }

  roll = state.students.all_with_key(it => it.school, school)
  page = roll.page(wanted.from, wanted.limit, (number, student) => StudentView {
    number,
    entry_year: student.entry_year,
    graduation_year: student.graduation_year,
    has_left: student.has_left,
    laptop: state.laptop_of(number).map(((tag, _)) => tag),
  })

  StudentPage { students: page.items, next: page.next }
}

data Entry { number: StudentNumber, entry_year: Year?, graduation_year: Year, has_left: Bool? }

type Entries = List<Entry> where 1 <= it.size <= sizes.max_batch
data RollForm is Json { students: Entries }

fn Entry.enters_after_graduating(self) -> Bool {
  @entry_year is some(year) and year > @graduation_year
}

// Returns the student to save. One who is already on this roll keeps a `has_left` that isn't given.
fn Entry.to_student(self, state: State, school: Str) -> Student {
  had_left =
    state.students.get(@number) is some(known) and known.school == school and known.has_left
  Student {
    school,
    entry_year: @entry_year,
    graduation_year: @graduation_year,
    has_left: @has_left else had_left,
  }
}

spec fn Entry.is_saved(self, before: State, after: State, school: Str) -> Bool {
  after.students.row(@number) is some(student)
    and student.school == school
    and student.entry_year == @entry_year
    and student.graduation_year == @graduation_year
    and student.has_left == (@has_left else is_leaver_at(before, @number, school))
}

// Adds or corrects the students who are listed, and leaves the rest of the roll alone.
fn save(
  caller: SignedIn<Text>,
  request: Request,
  school: Name,
  _query: NoQuery,
  form: RollForm,
) -> Response {
  database.write(request, caller, (state, tx) => {
    access.permit(state, tx.user_id, tx.role, school, :change_roll)
    this_year = state.school_year_of(time.date(tx.now))
    adds_someone = form.students.any(entry => room.is_new_to_roll(state, school, entry.number))
    save_entries(edit state, school, form.students, this_year)
    if adds_someone { room.permit_enrolling(state, tx.user_id, school) }
    http.empty(204)
  })
}

// Checks and saves each entry in turn, so a batch gets the first refusal of its first bad entry.
fn save_entries(edit state: State, school: Str, entries: [Entry], this_year: Int) {
  claim changes_only_roll(old state, state, school, this_year)
  claim room.exact_sent_count(state, school) <= room.exact_sent_count(old state, school)

  // Each student is saved as the office described them.
  claim if succeeds {
    every entry in entries { entry.is_saved(old state, state, school) }
  }

  // Nobody else is touched.
  claim every other: Text {
    identical(state.students.row(other), (old state).students.row(other))
      or any entry in entries { entry.number == other }
  }

  // A leaver on this roll comes back only if an entry says so.
  claim every leaver: Text {
    if is_leaver_at(old state, leaver, school) and not is_leaver_at(state, leaver, school) {
      any entry in entries { entry.number == leaver and entry.has_left == false }
    }
  }

  // Nothing else about another school's students can get a batch refused.
  claim if fails {
    any i in 0..entries.size {
      entries[i].enters_after_graduating()
        or is_elsewhere(old state, entries[i].number, school, this_year)
        or (old state).strands_laptop(
          entries[i].number,
          entries[i].to_student(old state, school),
          this_year,
        )
        or any j in 0..i { entries[j].number == entries[i].number }
    }
  }

  var seen = Set<Text>()
  for at, entry in entries {
    invariant room.exact_sent_count(state, school) <= room.exact_sent_count(old state, school)
    invariant every i in 0..at {
      seen.has(entries[i].number) and entries[i].is_saved(old state, state, school)
    }

    invariant every earlier: Text {
      if seen.has(earlier) {
        any j in 0..at { entries[j].number == earlier }
      } else {
        identical(state.students.row(earlier), (old state).students.row(earlier))
      }
    }

    check_years(entry, at)
    (number, student) = (entry.number, entry.to_student(state, school))
    check_listed_once(seen, number, at)
    check_not_elsewhere(state, number, school, this_year, at)
    check_laptop_may_move(state, number, student, this_year, at)

    seen.add(number)
    state.students.put(number, student)
  }
}

// Each of these four checks refuses the entry at position `at` of a batch.

fn check_years(entry: Entry, at: Int) {
  claim fails == entry.enters_after_graduating()

  if entry.enters_after_graduating() {
    fail refusals.bad_field("students[{at}].entry_year", "can't be after graduation_year")
  }
}

fn check_listed_once(seen: Set<Text>, number: Text, at: Int) {
  claim fails == seen.has(number)

  if seen.has(number) {
    fail refusals.bad_field("students[{at}]", "that student is listed twice")
  }
}

fn check_not_elsewhere(state: State, number: Str, school: Str, this_year: Int, at: Int) {
  claim fails == is_elsewhere(state, number, school, this_year)

  if state.students.get(number) is some(known)
      and known.school != school
      and known.stays_for(this_year) {
    fail refusals.conflict_at(
      "students[{at}]",
      "that student attends another school",
      code: "enrolled_elsewhere",
    )
  }
}

fn check_laptop_may_move(state: State, number: Str, student: Student, this_year: Int, at: Int) {
  claim fails == state.strands_laptop(number, student, this_year)

  if not student.attends(this_year)
      and state.students.get(number)?.school != student.school
      and state.laptop_of(number) is not none {
    fail refusals.conflict_at(
      "students[{at}]",
      "that student owes another school a laptop",
      code: "has_laptop",
    )
  }
}

// This is only for `refusal_tells_no_more`, whose claim can compare results but not failures.
fn refusal_of(state: State, number: Str, school: Str, this_year: Int, at: Int) -> error.Error? {
  check_not_elsewhere(state, number, school, this_year, at) catch refusal { return refusal }
  none
}

// The refusal is the same in any two districts where the number is enrolled at some other school.
pub proof fn refusal_tells_no_more(
  a: State,
  b: State,
  number: Str,
  school: Str,
  year: Int,
  at: Int,
) {
  require is_elsewhere(a, number, school, year) == is_elsewhere(b, number, school, year)

  claim identical(refusal_of(a, number, school, year, at), refusal_of(b, number, school, year, at))
}

// Each student who has changed is now at this school, and wasn't one that another has to keep.
spec fn changes_only_roll(before: State, after: State, school: Str, this_year: Int) -> Bool {
  every number: Text {
    identical(after.students.row(number), before.students.row(number))
      or (after.students.row(number) is some(student)
        and student.school == school
        and student.sent_by is none
        and not is_elsewhere(before, number, school, this_year)
        and not before.strands_laptop(number, student, this_year))
  }
}

spec fn is_leaver_at(state: State, number: Str, school: Str) -> Bool {
  state.students.row(number) is some(student) and student.school == school and student.has_left
}

spec fn is_elsewhere(state: State, number: Str, school: Str, this_year: Int) -> Bool {
  state.is_enrolled(number, this_year) and state.students.row(number)?.school != school
}

fn remove(
  caller: SignedIn<Text>,
  request: Request,
  school: Name,
  number: StudentNumber,
  _query: NoQuery,
  body: http.Body,
  fields: http.Later<NoFields>,
) -> Response {
  inputs.require_no_fields(body, fields)
  database.write(request, caller, (state, tx) => {
    access.permit(state, tx.user_id, tx.role, school, :change_roll)
    student = error.found(state.students.get(number))
    if student.school != school { fail error.not_found() }
    if state.laptop_of(number) is not none {
      fail error.conflict("the student still has a laptop", code: "has_laptop")
    }

    state.students.remove(number)
    http.empty(204)
  })
}
