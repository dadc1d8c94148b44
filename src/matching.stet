// Chooses a laptop for a student, and issues it.
import time { Date }
import ./calendar { Year, YearEnd }
import ./readiness
import ./state { Laptop, Loan, State, Status }

pub data SpareDetails { tag: Text, support_ends: Date, battery_wear: Int }

// Taking a spare off the shelf shifts all the later ones, so each is only a pointer.
pub type Spare = Frozen<SpareDetails>

// Returns the ready spares, with those that expire soonest first. Finding them is the slow part, so
// a change that serves many students does it once, and passes the shelf to each `issue`.
pub fn ready_shelf(state: State, today: Date) -> List<Spare> {
  claim is_shelf_of(result, state, today)

  var shelf = ready_spares(state, today)
  sort_shelf(edit shelf)
  shelf
}

// The spares have to be in the order of their tags, which then settles any tie.
pub inline fn sort_shelf(edit shelf: List<Spare>) {
  shelf.sort_by(spare => (spare.support_ends, spare.battery_wear))
}

pub fn as_spare(state: State, tag: Str, laptop: Laptop) -> Spare {
  Frozen.of(SpareDetails {
    tag,
    support_ends: state.support_ends(laptop),
    battery_wear: laptop.battery_wear,
  })
}

fn ready_spares(state: State, today: Date) -> List<Spare> {
  claim lists_the_ready(result, state, today)

  rows = state.laptops.all_with_key(it => it.status, Status.spare.name).to_list()
  var spares = List<Spare>()
  for at, (tag, laptop) in rows {
    invariant every spare in spares {
      ready_until(state, spare.tag, today) == some(spare.support_ends)
    }

    invariant every i in 0..at {
      if ready_until(state, rows[i].0, today) is not none {
        any spare in spares { spare.tag == rows[i].0 }
      }
    }

    invariant every spare in spares {
      every i in at..rows.size { spare.tag != rows[i].0 }
    }

    invariant has_no_repeats(spares)

    if readiness.is_ready(state, laptop, today) { spares.push(as_spare(state, tag, laptop)) }
  }

  spares
}

// Returns the position of the first spare that lasts through `year`.
fn first_lasting(shelf: [Spare], year_end: YearEnd, year: Int) -> Int? {
  at = shelf.partition_point(spare => year_end.last_full_year(spare.support_ends) < year)
  if at < shelf.size { at } else { none }
}

pub type Outcome = issued(Text) | not_attending | has_laptop | none_ready

// Gives a student a laptop from school year `year` on, and takes it off the shelf.
pub fn issue(
  edit state: State,
  edit shelf: List<Spare>,
  number: Str,
  year: Year,
  today: Date,
) -> Outcome {
  proved require is_shelf_of(shelf, state, today)
  claim is_shelf_of(shelf, state, today)

  // The laptop was ready, and its support covers the school year.
  claim if result is :issued(tag) { can_serve(old state, tag, year, today) }

  // If any ready laptop lasts until graduation, this is the one of those that expires soonest.
  claim if result is :issued(tag) and (old state).students.row(number) is some(student) {
    every other: Text {
      if can_serve(old state, other, student.graduation_year, today) {
        can_serve(old state, tag, student.graduation_year, today)
          and expires_no_later(old state, tag, other, today)
      }
    }
  }

  // If none does, it's the one that expires soonest of those that last the school year.
  claim if result is :issued(tag) and (old state).students.row(number) is some(student) {
    can_serve(old state, tag, student.graduation_year, today) or every other: Text {
      if can_serve(old state, other, year, today) { expires_no_later(old state, tag, other, today) }
    }
  }

  // Each refusal is true, so a student who needs a laptop gets one if any would do.
  claim (result is :not_attending) == not (old state).is_attending(number, year)
  claim (result is :has_laptop)
    == ((old state).is_attending(number, year) and (old state).has_laptop(number))
  claim if result is :none_ready {
    every tag: Text { not can_serve(old state, tag, year, today) }
  }

  // That laptop is now the student's, and nothing else has changed.
  claim if result is :issued(tag) {
    is_lent(old state, state, tag, year)
      and state.holds(number, tag)
      and state.laptops.differs_only_at((old state).laptops, tag)
      and identical(state, State { ..old state, laptops: state.laptops })
  } else {
    identical(state, old state)
  }

  student = state.students.get(number) else return :not_attending
  if not student.attends(year) { return :not_attending }
  if state.laptop_of(number) is not none { return :has_laptop }

  year_end = state.policy.year_end
  best = first_lasting(shelf, year_end, student.graduation_year)
    else first_lasting(shelf, year_end, year)
  at = best else return :none_ready
  tag = shelf.remove(at).tag
  laptop = state.laptops.get(tag) else panic("a shelved laptop is recorded")
  state.laptops.put(tag, Laptop {
    ..laptop,
    status: :issued,
    loan: Loan { student: number, first_year: year },
  })

  :issued(tag)
}

// The last day of a ready laptop's support, or none if it isn't ready.
spec fn ready_until(state: State, tag: Str, today: Date) -> Date? {
  laptop = try state.laptops.row(tag)
  if readiness.meets_standard(state, laptop, today) {
    state.models.row(laptop.model)?.support_ends
  } else {
    none
  }
}

pub spec fn can_serve(state: State, tag: Str, year: Int, today: Date) -> Bool {
  ready_until(state, tag, today) is some(date) and state.policy.year_end.ends_by(year, date)
}

spec fn expires_no_later(state: State, tag: Str, other: Str, today: Date) -> Bool {
  ready_until(state, tag, today) is some(date)
    and ready_until(state, other, today) is some(other_date)
    and date <= other_date
}

// For each laptop that's newly lent, no ready spare that's left would have been a better choice.
pub spec fn new_loans_are_best(before: State, after: State, today: Date) -> Bool {
  every tag: Text {
    if after.laptops.row(tag)?.loan is some(loan)
        and before.laptops.row(tag)?.loan != loan
        and after.students.row(loan.student) is some(student) {
      every other: Text {
        if can_serve(before, other, student.graduation_year, today)
            and after.laptops.row(other)?.loan is none {
          can_serve(before, tag, student.graduation_year, today)
            and expires_no_later(before, tag, other, today)
        }
      }
    }
  }
}

pub spec fn nobody_gets_a_second(before: State, after: State) -> Bool {
  every tag: Text {
    if after.laptops.row(tag)?.loan is some(loan) and not before.holds(loan.student, tag) {
      every other: Text { other == tag or not after.holds(loan.student, other) }
    }
  }
}

// The only difference is that some laptops that could serve `year` are now lent for it.
pub spec fn only_lends(before: State, after: State, year: Int, today: Date) -> Bool {
  identical(after, State { ..before, laptops: after.laptops }) and every tag: Text {
    identical(after.laptops.row(tag), before.laptops.row(tag))
      or (can_serve(before, tag, year, today) and is_lent(before, after, tag, year))
  }
}

spec fn is_lent(before: State, after: State, tag: Str, year: Int) -> Bool {
  before.laptops.row(tag) is some(spare)
    and after.laptops.row(tag) is some(lent)
    and lent.loan is some(loan)
    and loan.first_year == year
    and before.is_attending(loan.student, year)
    and lent == Laptop { ..spare, status: :issued, loan }
}

pub spec fn has_no_repeats(spares: [Spare]) -> Bool {
  every i in 0..spares.size {
    every j in 0..i { spares[j].tag != spares[i].tag }
  }
}

// The list has each ready laptop once, and nothing else.
spec fn lists_the_ready(spares: [Spare], state: State, today: Date) -> Bool {
  has_no_repeats(spares)
    and every spare in spares {
      ready_until(state, spare.tag, today) == some(spare.support_ends)
    }
    and every tag: Text {
      if ready_until(state, tag, today) is not none {
        any spare in spares { spare.tag == tag }
      }
    }
}

pub spec fn is_shelf_of(shelf: [Spare], state: State, today: Date) -> Bool {
  lists_the_ready(shelf, state, today) and every i in 0..shelf.size {
    every j in 0..i { shelf[j].support_ends <= shelf[i].support_ends }
  }
}
