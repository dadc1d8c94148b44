// The route that shows a school year's changeover, a page at a time.
import error
import json { Json }
import time { Date }
import server/http { Request }
import server/verbs { Verbs }
import ./access { Technician }
import ./assignments { Term }
import ./calendar { Year }
import ./changeover
import ./inputs { OnlyNamesOf }
import ./readiness
import ./reinstalls
import ./sizes { PageSize }
import ./state { database, State, Student }

pub fn add_routes(edit router: http.Router<Text>) {
  // Each page works out the whole district's plan.
  router.with(http.Options { cpu: 3s }, group => group.read("GET /plan", show))
}

// This isn't a Name, since one that's misspelt gets 404, as it does in a path.
type SchoolName = Text where not it.is_empty(), "can't be empty"

// An empty year or school is refused, but `by` may be empty, as on the reinstall list.
data Wanted {
  school_year: Year?,
  school: SchoolName?,
  by: Date??,
  from: Text = "",
  limit: PageSize = 100,
}

Wanted is http.Query { null_is_none = false }

fn Wanted.covers(self, student: Student) -> Bool { @school is none or @school == student.school }

data Line {
  student: Text,
  school: Text,
  returns: Text?,
  tag: Text? = none,
  lasts_until_graduation: Bool? = none,
  reinstall: Bool? = none,
  collect_from: Text? = none,
}

data PlanPage is Json { students: List<Line>, next: Text?, needed: Int, waiting: Int }

fn show(_: Technician, request: Request, _names: OnlyNamesOf<Wanted>, wanted: Wanted) -> PlanPage {
  today = time.date(Clock.now())
  database.read(request, state => {
    if wanted.school is some(school) and not state.schools.has(school) { fail error.not_found() }
    year = Term { school_year: wanted.school_year }.year(state, today)
    plan_page(state, wanted, year, today)
  })
}

fn plan_page(state: State, wanted: Wanted, year: Year, today: Date) -> PlanPage {
  plan = changeover.work_out(state, year, state.policy.year_end.year_of(today))
  var positions = Map<Text, Int>()
  for at, (number, student) in plan.queue {
    if wanted.covers(student) { positions[number] = at }
  }

  day = reinstalls.day_to_judge(wanted.by else none, today)
  page = state.students.all().page(wanted.from, wanted.limit, (number, student) => {
    positions.get(number)
      .map(at => line_for(state, number, student, plan.laptops.get(at)?.tag, day))
  })

  PlanPage {
    students: page.items,
    next: page.next,
    needed: plan.queue.count(((_, student)) => wanted.covers(student)),
    waiting: plan.queue[plan.laptops.size..].count(((_, student)) => wanted.covers(student)),
  }
}

fn line_for(state: State, number: Str, student: Student, planned: Text?, day: Date) -> Line {
  returns = state.laptop_of(number).map(((held, _)) => held)
  line = Line { student: number, school: student.school, returns }
  tag = planned else return line
  laptop = state.laptops.get(tag) else panic("a planned laptop is recorded")
  Line {
    ..line,
    tag,
    lasts_until_graduation: state.last_full_year(laptop) >= student.graduation_year,
    reinstall: readiness.staleness(state.policy, state.image_on(laptop), day) is not none,
    collect_from: laptop.loan?.student,
  }
}
