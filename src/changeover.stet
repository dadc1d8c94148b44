// Works out who needs a laptop for a school year, and which one the district's handout will give
// them once the summer's laptops are back and reinstalled.
part proofs/changeover

import time { Date }
import ./matching { Spare }
import ./purchases
import ./readiness
import ./state { Laptop, State, Student }

// `laptops[i]` is for `queue[i]`. In a shortage it's the shorter list, and the rest wait.
pub data Changeover { queue: List<(Text, Student)>, laptops: List<Spare> }

pub fn work_out(state: State, year: Int, this_year: Int) -> Changeover {
  claim is_queue_for(result.queue, state, year)
  claim result.laptops.size == min(needed_in(state, year), available_in(state, year, this_year))
  claim every spare in result.laptops { is_on_offer(state, spare, year, this_year) }
  claim matching.has_no_repeats(result.laptops)

  // Each student gets the usual choice, out of all that those ahead of them have left.
  claim every i in 0..min(result.laptops.size, result.queue.size) {
    every tag: Text {
      if state.laptops.row(tag) is some(laptop)
          and may_draw_on(state, laptop, year, this_year)
          and state.models.row(laptop.model) is some(model)
          and every j in 0..i { result.laptops[j].tag != tag } {
        is_no_worse(
          state,
          result.laptops[i].support_ends,
          model.support_ends,
          result.queue[i].1.graduation_year,
        )
      }
    }
  }

  queue = plan_queue(state, year)
  pool = pool_of(state, year, this_year)
  positions = share_out(
    pool.map(spare => state.policy.year_end.last_full_year(spare.support_ends)),
    queue.map(((_, student)) => Int(student.graduation_year)),
  )
  prove every i in 0..positions.size {
    every other in 0..pool.size {
      if every j in 0..i { positions[j] != other } {
        is_no_worse(
          state,
          pool[positions[i]].support_ends,
          pool[other].support_ends,
          queue[i].1.graduation_year,
        )
      }
    }
  }

  Changeover { queue, laptops: positions.map(at => pool[at]) }
}

// With no school, this stands for the whole district.
pub fn is_at(student: Student, school: Text?) -> Bool { school is none or school == student.school }

pub fn count_at(queue: [(Text, Student)], school: Text?) -> Int {
  queue.count(((_, student)) => is_at(student, school))
}

// Returns the attending students who hold no laptop, or one that's worn or won't last the year.
// Once those are returned, it's the same as `handout_queue` in assignments.stet.
fn plan_queue(state: State, year: Int) -> List<(Text, Student)> {
  claim is_queue_for(result, state, year)

  var queue = state.students.all().to_list()
  queue.retain(
    ((number, student)) => student.attends(year) and not keeps_laptop(state, number, year)
  )
  queue.sort_by_int(((_, student)) => student.graduation_year)
  queue
}

fn keeps_laptop(state: State, number: Str, year: Int) -> Bool {
  claim result == has_sound_laptop(state, number, year)

  (_, laptop) = state.laptop_of(number) else return false
  state.last_full_year(laptop) >= year and not state.is_worn(laptop)
}

// Returns the laptops to share out, in a shelf's order.
fn pool_of(state: State, year: Int, this_year: Int) -> List<Spare> {
  claim result.size == available_in(state, year, this_year)
  claim every spare in result { is_on_offer(state, spare, year, this_year) }
  claim matching.has_no_repeats(result)
  claim every tag: Text {
    if state.laptops.row(tag) is some(laptop) and may_draw_on(state, laptop, year, this_year) {
      any spare in result { spare.tag == tag }
    }
  }

  claim every i in 0..result.size {
    every j in 0..i { result[j].support_ends <= result[i].support_ends }
  }

  rows = state.laptops.all().to_list()
  var pool = List<Spare>()
  for at, (tag, laptop) in rows {
    invariant pool.size
      == rows[..at].count(((_, seen)) => may_draw_on(state, seen, year, this_year))
    invariant every spare in pool { is_on_offer(state, spare, year, this_year) }
    invariant every spare in pool {
      every i in at..rows.size { spare.tag != rows[i].0 }
    }

    invariant every i in 0..at {
      if may_draw_on(state, rows[i].1, year, this_year) {
        any spare in pool { spare.tag == rows[i].0 }
      }
    }

    if is_available(state, laptop, year, this_year) {
      pool.push(matching.as_spare(state, tag, laptop))
    }
  }

  matching.sort_shelf(edit pool)
  pool
}

fn is_available(state: State, laptop: Laptop, year: Int, this_year: Int) -> Bool {
  claim result == may_draw_on(state, laptop, year, this_year)

  holder = state.holder_of(laptop)
  (laptop.status is :spare or (holder is some(student) and student.graduation_year < year))
    and state.last_full_year(laptop) >= year
    and not readiness.is_doubtful(state, laptop, holder, this_year)
}

// Returns the position of each student's laptop, given both lists in order. It chooses as
// `matching.issue` does, but in one pass, since taking each laptop off a shelf would be too slow
// for a whole district.
//
// A laptop that's too short for one student is too short for all who follow, so it's only used once
// the others have run out.
fn share_out(last_years: [Int], graduation_years: [Int]) -> List<Int> {
  proved require every i in 0..graduation_years.size {
    every j in 0..i { graduation_years[j] <= graduation_years[i] }
  }

  claim result.size == min(last_years.size, graduation_years.size)
  claim every at in result { 0 <= at < last_years.size }
  claim every i in 0..result.size {
    every j in 0..i { result[j] != result[i] }
  }

  // Of those that are left, it's the first that lasts until graduation, or else the very first.
  claim every i, at in result {
    every other, last_year in last_years {
      if every j in 0..i { result[j] != other } {
        if last_years[at] >= graduation_years[i] {
          last_year < graduation_years[i] or at <= other
        } else {
          last_year < graduation_years[i] and at <= other
        }
      }
    }
  }

  var lasting = List<Int>(), too_short = List<Int>()
  for at, last_year in last_years {
    invariant every used in lasting { 0 <= used < at }
    invariant every passed in too_short { 0 <= passed < at and not lasting.has(passed) }

    invariant every i in 0..too_short.size {
      every j in 0..i { too_short[j] < too_short[i] }
    }

    invariant every seen in 0..at { lasting.has(seen) or too_short.has(seen) }

    // Each student so far has a laptop that lasts, and none that was passed over would have.
    invariant every i, used in lasting { last_years[used] >= graduation_years[i] }
    invariant every passed in too_short {
      every i in 0..graduation_years.size {
        if i >= lasting.size or passed < lasting[i] { last_years[passed] < graduation_years[i] }
      }
    }

    graduation_year = graduation_years.get(lasting.size) else return lasting
    if last_year >= graduation_year { lasting.push(at) } else { too_short.push(at) }
  }

  lasting + too_short.first_items(graduation_years.size - lasting.size)
}

spec fn is_sound(state: State, laptop: Laptop, year: Int) -> Bool {
  state.supports(laptop, year) and laptop.battery_wear <= state.policy.max_battery_wear
}

spec fn has_sound_laptop(state: State, number: Str, year: Int) -> Bool {
  any tag: Text {
    state.holds(number, tag)
      and state.laptops.row(tag) is some(laptop)
      and is_sound(state, laptop, year)
  }
}

pub spec fn is_in_need(state: State, number: Str, student: Student, year: Int) -> Bool {
  student.is_present_in(year) and not has_sound_laptop(state, number, year)
}

spec fn needed_in(state: State, year: Int) -> Int {
  state.students.entries().count(((number, student)) => is_in_need(state, number, student, year))
}

// The queue has each student in need once, and nobody else, with the soonest to graduate first.
spec fn is_queue_for(queue: [(Text, Student)], state: State, year: Int) -> Bool {
  in_need =
    state.students.entries().filter(((number, student)) => is_in_need(state, number, student, year))
  is_permutation(queue, in_need) and every i in 0..queue.size {
    every j in 0..i { queue[j].1.graduation_year <= queue[i].1.graduation_year }
  }
}

pub spec fn needed_at(state: State, school: Text?, year: Int) -> Int {
  state.students.entries().count(((number, student)) => {
    is_in_need(state, number, student, year) and (school is none or school == student.school)
  })
}

pub proof fn queue_has_each_schools_need(
  queue: [(Text, Student)],
  state: State,
  school: Text?,
  year: Int,
) {
  require is_queue_for(queue, state, year)

  claim queue.count(((_, student)) => is_at(student, school)) == needed_at(state, school, year)
}

spec fn may_draw_on(state: State, laptop: Laptop, year: Int, this_year: Int) -> Bool {
  comes_back = laptop.loan is some(loan)
    and state.students.row(loan.student) is some(holder)
    and holder.graduation_year < year
  (laptop.status is :spare or comes_back)
    and state.supports(laptop, year)
    and not readiness.is_in_doubt(state, laptop, this_year)
}

spec fn is_on_offer(state: State, spare: Spare, year: Int, this_year: Int) -> Bool {
  state.laptops.row(spare.tag) is some(laptop)
    and may_draw_on(state, laptop, year, this_year)
    and state.models.row(laptop.model)?.support_ends == spare.support_ends
}

// Compares two ends of support. One that lasts until graduation is better, and then the sooner one.
spec fn is_no_worse(state: State, chosen: Date, other: Date, graduation_year: Int) -> Bool {
  year_end = state.policy.year_end
  lasts = year_end.ends_by(graduation_year, chosen)
  if lasts == year_end.ends_by(graduation_year, other) { chosen <= other } else { lasts }
}

spec fn available_in(state: State, year: Int, this_year: Int) -> Int {
  state.laptops.entries().count(((_, laptop)) => may_draw_on(state, laptop, year, this_year))
}
