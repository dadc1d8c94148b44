// Why the plan is short of exactly as many laptops as the forecast with `doubtful=left_out`.
part of changeover

// The forecast also counts the students who keep their laptops, and those laptops, which cancel
// out.
pub proof fn is_as_short_as_the_forecast(state: State, year: Int, this_year: Int) {
  require year >= this_year and state.nobody_holds_two()

  claim needed_in(state, year) - available_in(state, year, this_year)
    == purchases.left_out_shortfall(state, year, this_year)

  prove purchases.students_in(state, year) == needed_in(state, year) + keepers_in(state, year).size
  prove every (_, laptop) in state.laptops.entries() {
    (purchases.is_usable(state, laptop, year)
        and not readiness.is_in_doubt(state, laptop, this_year))
      == (may_draw_on(state, laptop, year, this_year) or is_kept(state, laptop, year))
  }

  prove purchases.laptops_in(state, year) - purchases.doubtful_in(state, year, this_year)
    == available_in(state, year, this_year) + kept_in(state, year).size

  each_keeper_keeps_one(state, year)
}

spec fn keepers_in(state: State, year: Int) -> [(Text, Student)] {
  state.students.entries().filter(
    ((number, student)) => student.is_present_in(year) and has_sound_laptop(state, number, year)
  )
}

spec fn is_kept(state: State, laptop: Laptop, year: Int) -> Bool {
  laptop.loan is some(loan)
    and state.is_attending(loan.student, year)
    and is_sound(state, laptop, year)
}

spec fn kept_in(state: State, year: Int) -> [(Text, Laptop)] {
  state.laptops.entries().filter(((_, laptop)) => is_kept(state, laptop, year))
}

proof fn each_keeper_keeps_one(state: State, year: Int) {
  require state.nobody_holds_two()

  claim keepers_in(state, year).size == kept_in(state, year).size

  (keepers, kept) = (keepers_in(state, year), kept_in(state, year))
  numbers = keepers.map(((number, _)) => some(number))
  holders = kept.map(((_, laptop)) => laptop.loan?.student)
  prove kept.size <= keepers.size by {
    // No two of these laptops have the same holder, and each holder is a keeper.
    prove kept.all_distinct(((_, laptop)) => laptop.loan?.student)
    prove every (_, laptop) in kept {
      any (number, _) in keepers { laptop.loan?.student == number }
    }

    pigeonhole(kept, ((_, laptop)) => laptop.loan?.student, numbers)
  }

  prove every tag: Text {
    if state.laptops.row(tag) is some(laptop) and is_kept(state, laptop, year) {
      kept.has((tag, laptop))
    }
  }

  prove every (number, _) in keepers {
    state.is_attending(number, year) and has_sound_laptop(state, number, year)
  }

  prove every (number, _) in keepers {
    any (_, laptop) in kept { laptop.loan?.student == number }
  }

  prove every (number, _) in keepers { holders.has(some(number)) }
  prove keepers.all_distinct(((number, _)) => some(number))
  pigeonhole(keepers, ((number, _)) => some(number), holders)
}
