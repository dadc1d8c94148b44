// Works out who needs a laptop for a school year, and which one the district's handout will give
// them once the summer's laptops are back and reinstalled.
import ./matching { Spare }
import ./readiness
import ./state { Laptop, State, Student }

// `laptops[i]` is for `queue[i]`. In a shortage it's the shorter list, and the rest wait.
pub data Changeover { queue: List<(Text, Student)>, laptops: List<Spare> }

pub fn work_out(state: State, year: Int, this_year: Int) -> Changeover {
  queue = queue_of(state, year)
  pool = pool_of(state, year, this_year)
  positions = share_out(
    pool.map(spare => state.policy.year_end.last_full_year(spare.support_ends)),
    queue.map(((_, student)) => Int(student.graduation_year)),
  )
  Changeover { queue, laptops: positions.map(at => pool[at]) }
}

// Returns the students who need a laptop, in a handout's order.
fn queue_of(state: State, year: Int) -> List<(Text, Student)> {
  var queue = state.students.all().to_list()
  queue.retain(
    ((number, student)) => student.attends(year) and not keeps_laptop(state, number, year)
  )
  queue.sort_by_int(((_, student)) => student.graduation_year)
  queue
}

fn keeps_laptop(state: State, number: Str, year: Int) -> Bool {
  (_, laptop) = state.laptop_of(number) else return false
  state.last_full_year(laptop) >= year and not state.is_worn(laptop)
}

// Returns the laptops to share out, in a shelf's order.
fn pool_of(state: State, year: Int, this_year: Int) -> List<Spare> {
  rows = state.laptops.all().to_list()
  var pool = List<Spare>()
  for (tag, laptop) in rows {
    if is_available(state, laptop, year, this_year) {
      pool.push(matching.as_spare(state, tag, laptop))
    }
  }

  matching.sort_shelf(edit pool)
  pool
}

fn is_available(state: State, laptop: Laptop, year: Int, this_year: Int) -> Bool {
  holder = state.holder_of(laptop)
  (laptop.status is :spare or (holder is some(student) and student.graduation_year < year))
    and state.last_full_year(laptop) >= year
    and not readiness.is_doubtful(state, laptop, holder, this_year)
}

// Returns the position of each student's laptop, given both lists in order. It chooses as
// `matching.issue` does, but in one pass, since taking each laptop off a shelf would be too slow
// for a whole district.
//
// A laptop that's too short for one student is too short for all who follow, so it's only used once
// the others have run out.
fn share_out(last_years: [Int], graduation_years: [Int]) -> List<Int> {
  var lasting = List<Int>(), too_short = List<Int>()
  for at, last_year in last_years {
    graduation_year = graduation_years.get(lasting.size) else return lasting
    if last_year >= graduation_year { lasting.push(at) } else { too_short.push(at) }
  }

  lasting + too_short.first_items(graduation_years.size - lasting.size)
}
