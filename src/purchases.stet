// How many laptops the district has to buy for each school year. Any laptop that lasts a year can
// serve any student in it, so only the totals matter, and not who holds what today.
import json { Json }
import time
import server/http { Request }
import server/verbs { Verbs }
import ./access { Technician }
import ./state { database, State }

pub fn add_routes(edit router: http.Router<Text>) { router.read("GET /purchases", show) }

type Span = Int where 1 <= it <= 50

// `recorded` counts only the students on the rolls. `steady` has a newcomer replace each graduate.
type Enrollment = recorded | steady

// `life` is how many school years a newly bought laptop will last.
data Assumptions is http.Query {
  years: Span = 5,
  life: Span = 5,
  enrollment: Enrollment = :recorded,
}

data YearPlan { school_year: Int, students: Int, laptops: Int, purchases: Int }
data Forecast is Json { years: List<YearPlan> }

fn show(_: Technician, request: Request, assumptions: Assumptions) -> Forecast {
  today = time.date(Clock.now())
  database.read(
    request,
    state => forecast(state, state.policy.year_end.year_of(today), assumptions),
  )
}

fn forecast(state: State, this_year: Int, assumptions: Assumptions) -> Forecast {
  roll = state.students.all().values()
  students = List.filled_by(assumptions.years, ahead => {
    year = if assumptions.enrollment is :steady { this_year } else { this_year + ahead }
    roll.count(student => student.attends(year))
  })

  // A laptop that needs a repair, a battery or software still counts, until it's retired.
  var last_years = List<Int>()
  for row in state.laptops.all() {
    laptop = row.value()
    if laptop.status is not :retired { last_years.push(state.last_full_year(laptop)) }
  }

  laptops =
    List.filled_by(assumptions.years, ahead => last_years.count(last => last >= this_year + ahead))
  shortfalls = List.filled_by(assumptions.years, ahead => students[ahead] - laptops[ahead])
  purchases = cover(shortfalls, assumptions.life)
  years = List.filled_by(assumptions.years, ahead => YearPlan {
    school_year: this_year + ahead,
    students: students[ahead],
    laptops: laptops[ahead],
    purchases: purchases[ahead],
  })

  Forecast { years }
}

// Returns how many to buy in each year, given how far the laptops owned today fall short in it.
fn cover(shortfalls: [Int], life: Span) -> List<Int> {
  claim result.size == shortfalls.size

  // No student goes without.
  claim every year in 0..result.size { in_service(result, year, life) >= shortfalls[year] }

  // Nothing is bought that would sit on a shelf that year.
  claim every year in 0..result.size {
    result[year] == 0 or (result[year] > 0 and in_service(result, year, life) == shortfalls[year])
  }

  var purchases = List<Int>()
  for shortfall in shortfalls {
    bought_earlier = purchases.last_items(life - 1).sum()
    purchases.push(max(shortfall - bought_earlier, 0))
  }

  purchases
}

// How many of the purchased laptops are supported in `year`, which is a position in `purchases`.
spec fn in_service(purchases: [Int], year: Int, life: Int) -> Int {
  purchases[max(year + 1 - life, 0)..year + 1].sum()
}
