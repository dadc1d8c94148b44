// Each school's list of the laptops to collect in a summer.
import json { Json }
import time { Date }
import server/http { Request, SignedIn }
import server/verbs { Verbs }
import ./access
import ./calendar { Year }
import ./ids { Name }
import ./state { database, Laptop, State, Student }

pub fn add_routes(edit router: http.Router<Text>) {
  // The caller names the year, since by July "this summer" follows a school year that has ended.
  router.read("GET /schools/:school/collections/:year", list)
}

type Reason = left | graduation | support_ends | battery_worn | enters_later

spec fn Reason.is_true_of(
  self,
  state: State,
  student: Student,
  laptop: Laptop,
  year: Int,
  this_year: Int,
) -> Bool {
  // The battery and then the entry year are the reason only when there's no other.
  (self is :battery_worn | :enters_later) == state.may_keep(student, laptop, year + 1)
    and match self {
      :left => student.has_left
      :graduation => not student.has_left and state.supports(laptop, student.graduation_year)
      :support_ends => not student.has_left and not state.supports(laptop, student.graduation_year)
      :battery_worn => is_worn_by(state, laptop, year, this_year)
      :enters_later =>
        student.is_newcomer_in(this_year + 1) and not is_worn_by(state, laptop, year, this_year)
    }
}

spec fn is_worn_by(state: State, laptop: Laptop, year: Int, this_year: Int) -> Bool {
  year >= this_year and laptop.battery_wear > state.policy.max_battery_wear
}

// A laptop stays out only if both its student and its support last the whole of the next year. From
// this summer on, its battery also has to be within the limit. And whatever the summer, it doesn't
// stay with an enrolled student who attends neither this school year nor the next.
spec fn must_come_back(
  state: State,
  student: Student,
  laptop: Laptop,
  year: Int,
  this_year: Int,
) -> Bool {
  not state.may_keep(student, laptop, year + 1)
    or is_worn_by(state, laptop, year, this_year)
    or (not student.is_gone_by(this_year)
      and not student.is_present_in(this_year)
      and not student.is_present_in(this_year + 1))
}

// Returns why the laptop has to come back by the end of school year `year`, or none if it may stay.
fn reason_to_collect(
  state: State,
  student: Student,
  laptop: Laptop,
  year: Year,
  this_year: Int,
) -> Reason? {
  claim (result is not none) == must_come_back(state, student, laptop, year, this_year)
  claim if result is some(reason) { reason.is_true_of(state, student, laptop, year, this_year) }

  supported_through = state.last_full_year(laptop)
  if student.has_left { return :left }
  if student.graduation_year <= min(year, supported_through) { return :graduation }
  if supported_through <= year { return :support_ends }
  if year >= this_year and state.is_worn(laptop) { return :battery_worn }
  if student.entry_year is some(entry_year) and entry_year > this_year + 1 { return :enters_later }
  none
}

// An overdue laptop shouldn't be out today, so it can't wait for the summer.
data Pickup { student: Text, tag: Text, reason: Reason, is_overdue: Bool }
data Collection is Json { laptops: List<Pickup> }

fn list(caller: SignedIn<Text>, request: Request, school: Name, year: Year) -> Collection {
  today = time.date(Clock.now())
  database.read(request, state => {
    access.permit(state, caller.id, caller.role, school, :see_roll)
    Collection { laptops: to_collect(state, school, year, today) }
  })
}

fn to_collect(state: State, school: Str, year: Year, today: Date) -> List<Pickup> {
  spec current_year = state.school_year_of(today)

  // No laptop is missed that one of the school's students can't keep for the whole of next year.
  claim every number: Text {
    every tag: Text {
      if is_due(state, school, year, current_year, number, tag) {
        any pickup in result { pickup.student == number and pickup.tag == tag }
      }
    }
  }

  claim every pickup in result {
    is_due(state, school, year, current_year, pickup.student, pickup.tag)
      and pickup.is_true_of(state, year, current_year)
  }

  claim every i in 0..result.size {
    every j in 0..i { result[j].tag != result[i].tag }
  }

  this_year = state.school_year_of(today)
  var laptops = List<Pickup>()
  for row in state.students.all_with_key(it => it.school, school) {
    invariant every pickup in laptops {
      state.holds(pickup.student, pickup.tag) and not _rest.rows_left().has(pickup.student)
    }

    invariant every holder: Text {
      every held: Text {
        if is_due(state, school, year, this_year, holder, held)
            and not _rest.rows_left().has(holder) {
          any pickup in laptops { pickup.student == holder and pickup.tag == held }
        }
      }
    }

    (number, student) = (row.key(), row.value())
    (tag, laptop) = state.laptop_of(number) else continue
    reason = reason_to_collect(state, student, laptop, year, this_year) else continue
    is_overdue = not student.stays_for(this_year) or state.last_full_year(laptop) < this_year
    laptops.push(Pickup { student: number, tag, reason, is_overdue })
  }

  laptops
}

spec fn is_due(
  state: State,
  school: Str,
  year: Int,
  this_year: Int,
  number: Str,
  tag: Str,
) -> Bool {
  state.holds(number, tag)
    and state.laptops.row(tag) is some(laptop)
    and state.students.row(number) is some(student)
    and student.school == school
    and must_come_back(state, student, laptop, year, this_year)
}

spec fn Pickup.is_true_of(self, state: State, year: Int, this_year: Int) -> Bool {
  state.laptops.row(@tag) is some(laptop)
    and state.students.row(@student) is some(student)
    and @reason.is_true_of(state, student, laptop, year, this_year)
    and @is_overdue == not state.may_keep(student, laptop, this_year)
}
