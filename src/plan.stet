// The route that shows a school year's changeover, a page at a time.
import error
import json { Json }
import time { Date }
import server/http { Request }
import server/verbs { Verbs }
import ./access { Technician }
import ./calendar { Year }
import ./changeover
import ./inputs { OnlyNamesOf }
import ./open_years
import ./purchases
import ./readiness
import ./sizes { PageSize }
import ./state { database, State, Student }

pub fn add_routes(edit router: http.Router<Text>) {
  // Each page works out the whole district's plan.
  router.with(http.Options { cpu: 3s }, group => group.read("GET /plan", show))
}

// This isn't a Name, since one that's misspelt gets 404, as it does in a path.
type SchoolName = Text where not it.is_empty(), "can't be empty"

// `?by=` with no date reads as none.
type DateOrEmpty = Date?

data Wanted {
  school_year: Year?,
  school: SchoolName?,
  by: DateOrEmpty?,
  from: Text = "",
  limit: PageSize = 100,
}

// With this option, a field is none only if it's left out, so an empty year or school is refused.
Wanted is http.Query { null_is_none = false }

// An empty `by` is as if it were left out, as on the reinstall list.
fn Wanted.by_date(self) -> Date? { @by else none }

data Line {
  student: Text,
  school: Text,
  returns: Text?,
  tag: Text? = none,
  lasts_until_graduation: Bool? = none,
  reinstall: Bool? = none,
  collect_from: Text? = none,
}

data PlanPage is Json { students: List<Line>, next: Text?, needed: Int, waiting: Int }

fn show(_: Technician, request: Request, _names: OnlyNamesOf<Wanted>, wanted: Wanted) -> PlanPage {
  today = time.date(Clock.now())
  database.read(request, state => {
    if wanted.school is some(school) and not state.schools.has(school) { fail error.not_found() }
    year = open_years.choose(state, wanted.school_year, today)
    plan_page(state, wanted, year, today)
  })
}

fn plan_page(state: State, wanted: Wanted, year: Year, today: Date) -> PlanPage {
  spec this_year = state.school_year_of(today)
  claim result.needed == changeover.needed_at(state, wanted.school, year)
  claim if wanted.school is none and year >= this_year and state.nobody_holds_two() {
    result.waiting == max(purchases.left_out_shortfall(state, year, this_year), 0)
  } by {
    changeover.is_as_short_as_the_forecast(state, year, this_year)
  }

  plan = changeover.work_out(state, year, state.school_year_of(today))
  proof changeover.queue_has_each_schools_need(plan.queue, state, wanted.school, year)
  var positions = Map<Text, Int>()
  for at, (number, student) in plan.queue {
    if changeover.is_at(student, wanted.school) { positions[number] = at }
  }

  day = readiness.day_to_judge(wanted.by_date(), today)
  page = state.students.all().page(wanted.from, wanted.limit, (number, student) => {
    positions.get(number)
      .map(at => line_for(state, number, student, plan.laptops.get(at)?.tag, day))
  })

  PlanPage {
    students: page.items,
    next: page.next,
    needed: changeover.count_at(plan.queue, wanted.school),
    waiting: changeover.count_at(plan.queue[plan.laptops.size..], wanted.school),
  }
}

fn line_for(state: State, number: Str, student: Student, planned: Text?, day: Date) -> Line {
  claim every held: Text { (result.returns == held) == state.holds(number, held) }
  claim result.tag == planned
  claim if planned is some(tag) {
    state.laptops.row(tag) is some(laptop)
      and result.lasts_until_graduation == state.supports(laptop, student.graduation_year)
      and result.reinstall == not readiness.is_fresh(state, laptop, day)
      and every holder: Text { (result.collect_from == holder) == state.holds(holder, tag) }
  }

  returns = state.laptop_of(number).map(((held, _)) => held)
  line = Line { student: number, school: student.school, returns }
  tag = planned else return line
  laptop = state.laptops.get(tag) else panic("a planned laptop is recorded")
  Line {
    ..line,
    tag,
    lasts_until_graduation: state.last_full_year(laptop) >= student.graduation_year,
    reinstall: readiness.staleness(state.policy, state.image_on(laptop), day) is not none,
    collect_from: laptop.loan?.student,
  }
}
