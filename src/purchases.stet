// How many laptops the district has to buy for each school year. Any laptop that lasts a year can
// serve any student in it, so only the totals matter, and not which student has which.
import json { Json }
import time { Date }
import server/http { Request }
import server/verbs { Verbs }
import ./access { Technician }
import ./calendar { Year }
import ./inputs { OnlyNamesOf }
import ./readiness
import ./state { Laptop, database, State, Student }

pub fn add_routes(edit router: http.Router<Text>) { router.read("GET /purchases", show) }

type Span = Int where 1 <= it <= 50

// `recorded` counts only the students on the rolls. `steady` never lets that count fall.
type Enrollment = recorded | steady

// Whether to rely on the laptops that are in repair, worn, or held by a student who has gone.
type Doubtful = counted | left_out

// `life` is how many school years a newly bought laptop will last.
data Assumptions is http.Query {
  years: Span = 5,
  life: Span = 5,
  enrollment: Enrollment = :recorded,
  doubtful: Doubtful = :counted,
}

data ForecastYear { school_year: Int, students: Int, laptops: Int, doubtful: Int, purchases: Int }
data Forecast is Json { years: List<ForecastYear> }

fn show(
  _: Technician,
  request: Request,
  _names: OnlyNamesOf<Assumptions>,
  assumptions: Assumptions,
) -> Forecast {
  today = time.date(Clock.now())
  database.read(request, state => forecast(state, today, assumptions))
}

fn forecast(state: State, today: Date, assumptions: Assumptions) -> Forecast {
  spec this_year = state.school_year_of(today)
  claim result.years.size == assumptions.years
  claim every ahead, year in result.years {
    year.school_year == this_year + ahead
      and year.doubtful == doubtful_in(state, year.school_year, this_year)
  }

  claim every year in result.years {
    year.laptops == match assumptions.doubtful {
      :counted => laptops_in(state, year.school_year)
      :left_out => laptops_in(state, year.school_year) - year.doubtful
    }
  }

  claim every year in result.years {
    assumptions.enrollment.gives(year.students, state, this_year, year.school_year)
  }

  // This is the figure that the plan's `waiting` is proved to match.
  claim if assumptions.enrollment is :recorded and assumptions.doubtful is :left_out {
    every year in result.years {
      year.students - year.laptops == left_out_shortfall(state, year.school_year, this_year)
    }
  }

  // There's a laptop for every student, and none to spare in a year when any is bought.
  claim every ahead, year in result.years {
    available =
      year.laptops + in_service(result.years.map(it => it.purchases), ahead, assumptions.life)
    available >= year.students
      and (year.purchases == 0 or (year.purchases > 0 and available == year.students))
  }

  // With the doubtful left out, this year's purchases and the spares that need at most a reinstall
  // are enough for all who attend and have no laptop.
  claim if assumptions.doubtful is :left_out and state.nobody_holds_two() {
    result.years[0].purchases + spares_to_give(state, today) >= waiting_in(state, this_year)
  } by {
    sound_laptops_can_serve(state, today, this_year)
  }

  this_year = state.school_year_of(today)
  students = head_counts(state, this_year, assumptions)
  stock = stock_of(state, this_year)
  doubtful = List.filled_by(assumptions.years, ahead => {
    stock.doubtful.count(service => service.covers(this_year + ahead))
  })

  laptops = List.filled_by(assumptions.years, ahead => {
    owned = stock.all.count(service => service.covers(this_year + ahead))
    if assumptions.doubtful is :left_out { owned - doubtful[ahead] } else { owned }
  })

  shortfalls = List.filled_by(assumptions.years, ahead => students[ahead] - laptops[ahead])
  purchases = cover(shortfalls, assumptions.life)
  years = List.filled_by(assumptions.years, ahead => ForecastYear {
    school_year: this_year + ahead,
    students: students[ahead],
    laptops: laptops[ahead],
    doubtful: doubtful[ahead],
    purchases: purchases[ahead],
  })

  Forecast { years }
}

// Returns how many students the forecast counts in each year.
fn head_counts(state: State, this_year: Int, assumptions: Assumptions) -> List<Int> {
  claim result.size == assumptions.years
  claim every ahead, count in result {
    assumptions.enrollment.gives(count, state, this_year, this_year + ahead)
  }

  roll = state.students.all().values()
  var counts = List<Int>(), highest = 0
  for year in this_year..this_year + assumptions.years {
    invariant if year == this_year {
      highest == 0
    } else {
      is_highest_count(highest, state, this_year, year - 1)
    }

    recorded = roll.count(student => student.attends(year))
    prove recorded == students_in(state, year)
    highest = max(highest, recorded)
    counts.push(if assumptions.enrollment is :steady { highest } else { recorded })
  }

  counts
}

// The school years in which a laptop counts, from its holder's entry to the end of its support.
data Service { first_year: Year?, last_year: Int }

fn Service.covers(self, year: Int) -> Bool { (@first_year else year) <= year <= @last_year }

// The laptops that aren't retired, and the doubtful ones among them.
data Stock { all: List<Service> = [], doubtful: List<Service> = [] }

fn stock_of(state: State, this_year: Int) -> Stock {
  claim every year: Int {
    result.all.count(service => service.covers(year)) == laptops_in(state, year)
  }

  claim every year: Int {
    result.doubtful.count(service => service.covers(year)) == doubtful_in(state, year, this_year)
  }

  rows = state.laptops.all().to_list()
  var stock = Stock {}
  for at, (_, laptop) in rows {
    invariant every year: Int {
      stock.all.count(earlier => earlier.covers(year))
        == rows[..at].count(((_, seen)) => is_usable(state, seen, year))
    }

    invariant every year: Int {
      stock.doubtful.count(earlier => earlier.covers(year)) == rows[..at].count(
        ((_, seen)) => is_usable(state, seen, year)
          and readiness.is_in_doubt(state, seen, this_year)
      )
    }

    if laptop.status is :retired { continue }
    holder = state.holder_of(laptop)
    service = Service {
      first_year: if holder is some(student) and not student.has_left {
        student.entry_year
      } else {
        none
      },
      last_year: state.last_full_year(laptop),
    }

    stock.all.push(service)
    if readiness.is_doubtful(state, laptop, holder, this_year) { stock.doubtful.push(service) }
  }

  stock
}

pub spec fn students_in(state: State, year: Int) -> Int {
  state.students.entries().count(((_, student)) => student.is_present_in(year))
}

spec fn Enrollment.gives(self, count: Int, state: State, this_year: Int, year: Int) -> Bool {
  match self {
    :recorded => count == students_in(state, year)
    :steady => is_highest_count(count, state, this_year, year)
  }
}

spec fn is_highest_count(count: Int, state: State, first_year: Int, last_year: Int) -> Bool {
  every year in first_year..=last_year { students_in(state, year) <= count }
    and any year in first_year..=last_year { students_in(state, year) == count }
}

pub spec fn laptops_in(state: State, year: Int) -> Int {
  state.laptops.entries().count(((_, laptop)) => is_usable(state, laptop, year))
}

pub spec fn doubtful_in(state: State, year: Int, this_year: Int) -> Int {
  state.laptops.entries().count(
    ((_, laptop)) => is_usable(state, laptop, year)
      and readiness.is_in_doubt(state, laptop, this_year)
  )
}

pub spec fn left_out_shortfall(state: State, year: Int, this_year: Int) -> Int {
  students_in(state, year) - (laptops_in(state, year) - doubtful_in(state, year, this_year))
}

pub spec fn is_usable(state: State, laptop: Laptop, year: Int) -> Bool {
  laptop.status is :issued | :spare | :in_repair
    and state.supports(laptop, year)
    and not (laptop.loan is some(loan)
      and state.students.row(loan.student) is some(holder)
      and holder.is_newcomer_in(year))
}

// The shelf falls short of those who wait by no more than the sound laptops do of all the students.
proof fn sound_laptops_can_serve(state: State, today: Date, this_year: Int) {
  require this_year == state.school_year_of(today)
  require state.nobody_holds_two()

  claim waiting_in(state, this_year) - spares_to_give(state, today)
    <= students_in(state, this_year)
      - (laptops_in(state, this_year) - doubtful_in(state, this_year, this_year))

  // Each laptop that's relied on is such a spare, or is out with a student who attends.
  lent = state.laptops.entries().filter(
    ((_, laptop)) => laptop.loan is some(loan) and state.is_attending(loan.student, this_year)
  )
  prove laptops_in(state, this_year) - doubtful_in(state, this_year, this_year)
    <= spares_to_give(state, today) + lent.size

  // Each of those has its own student, who isn't waiting.
  served = state.students.entries()
    .filter(((number, student)) => student.is_present_in(this_year) and state.has_laptop(number))
  pigeonhole(lent, ((_, laptop)) => laptop.loan?.student, served.map(((number, _)) => some(number)))
}

spec fn waiting_in(state: State, year: Int) -> Int {
  state.students.entries()
    .count(((number, student)) => student.is_present_in(year) and not state.has_laptop(number))
}

spec fn spares_to_give(state: State, today: Date) -> Int {
  state.laptops.entries().count(((_, laptop)) => readiness.is_ready_if_fresh(state, laptop, today))
}

// Returns how many to buy in each year, given how far the laptops owned today fall short in it.
fn cover(shortfalls: [Int], life: Span) -> List<Int> {
  claim result.size == shortfalls.size

  // No student goes without.
  claim every year in 0..result.size { in_service(result, year, life) >= shortfalls[year] }

  // Nothing is bought that would sit on a shelf that year.
  claim every year in 0..result.size {
    result[year] == 0 or (result[year] > 0 and in_service(result, year, life) == shortfalls[year])
  }

  var purchases = List<Int>()
  for shortfall in shortfalls {
    bought_earlier = purchases.last_items(life - 1).sum()
    purchases.push(max(shortfall - bought_earlier, 0))
  }

  purchases
}

// How many of the purchased laptops are supported in `year`, which is a position in `purchases`.
spec fn in_service(purchases: [Int], year: Int, life: Int) -> Int {
  purchases[max(year + 1 - life, 0)..year + 1].sum()
}
