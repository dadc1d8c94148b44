// Each school's list of the laptops to collect in a summer.
import json { Json }
import time
import server/http { Request, SignedIn }
import server/verbs { Verbs }
import ./access
import ./calendar { Year }
import ./ids { Name }
import ./state { database, Laptop, State, Student }

pub fn add_routes(edit router: http.Router<Text>) {
  // The caller names the year, since by July "this summer" follows a school year that has ended.
  router.read("GET /schools/:school/collections/:year", list)
}

type Reason = left | graduation | support_ends

// Returns why the laptop has to come back by the end of school year `year`, or none if it may stay.
fn reason_to_collect(state: State, student: Student, laptop: Laptop, year: Year) -> Reason? {
  // It stays out only if both its student and its support last the whole of the next year.
  claim if state.models.row(laptop.model) is some(model) {
    (result is none)
      == (not student.has_left
        and student.graduation_year >= year + 1
        and state.policy.year_end.ends_by(year + 1, model.support_ends))
  }

  supported_through = state.last_full_year(laptop)
  if student.has_left { return :left }
  if min(student.graduation_year, supported_through) > year { return none }
  if student.graduation_year <= supported_through { :graduation } else { :support_ends }
}

// An overdue laptop shouldn't be out today, so it can't wait for the summer.
data Pickup { student: Text, tag: Text, reason: Reason, is_overdue: Bool }
data Collection is Json { laptops: List<Pickup> }

fn list(caller: SignedIn<Text>, request: Request, school: Name, year: Year) -> Collection {
  today = time.date(Clock.now())
  database.read(request, state => {
    access.permit(state, caller, school, :see_roll)
    this_year = state.policy.year_end.year_of(today)
    var laptops = List<Pickup>()
    for row in state.students.all_with_key(it => it.school, school) {
      (number, student) = (row.key(), row.value())
      (tag, laptop) = state.laptop_of(number) else continue
      reason = reason_to_collect(state, student, laptop, year) else continue
      is_overdue = not student.attends(this_year) or state.last_full_year(laptop) < this_year
      laptops.push(Pickup { student: number, tag, reason, is_overdue })
    }

    Collection { laptops }
  })
}
