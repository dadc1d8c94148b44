// The school years that laptops can be assigned and planned for, which are this one and the next.
import time { Date }
import ./calendar { Year }
import ./refusals
import ./state { State }

// Returns the year that a query's `school_year` names, or this one if it's left out.
pub fn choose(state: State, school_year: Year?, today: Date) -> Year {
  claim succeeds == is_open(state, asked_for(state, school_year, today), today)
  claim if succeeds { result == asked_for(state, school_year, today) }

  this_year = state.school_year_of(today)
  year = school_year else this_year
  if year < this_year or year > this_year + 1 {
    fail refusals.bad_field("school_year", "must be {this_year} or {this_year + 1}")
  }

  year
}

pub spec fn asked_for(state: State, school_year: Year?, today: Date) -> Int {
  school_year else state.school_year_of(today)
}

// The year isn't over, and the one two before it is.
pub spec fn is_open(state: State, year: Int, today: Date) -> Bool {
  year_end = state.policy.year_end
  year_end.ends_before(year - 2, today) and not year_end.ends_before(year, today)
}
