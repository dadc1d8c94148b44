import ./samples { district, today }
import ./state { Student }

// Issues a laptop for `year` to one new student for each of the graduation years, in turn.
fn outcomes(take state: State, year: Year, graduation_years: [Year]) -> List<Outcome> {
  var shelf = ready_shelf(state, today), found = List<Outcome>()
  for number, graduation_year in graduation_years {
    state.students.put("{number}", Student { school: "north", graduation_year })
    found.push(issue(edit state, edit shelf, "{number}", year, today))
  }

  found
}

test "the laptop that lasts until graduation and expires soonest is chosen, to the day" {
  state =
    district([("A", "9999-12-31"), ("B", "2029-07-01"), ("C", "2029-06-30"), ("D", "2029-06-29")])
  expect outcomes(state, 2027, [2029, 2029, 2029]) == [:issued("C"), :issued("B"), :issued("A")]
}

test "if none lasts until graduation, it's the soonest to expire that lasts the year" {
  state = district([("A", "2029-06-30"), ("B", "2027-06-30"), ("C", "2027-06-29")])
  expect outcomes(copy state, 2027, [9999, 9999, 9999]) == [:issued("B"), :issued("A"), :none_ready]
  expect outcomes(state, 2028, [2031, 2031]) == [:issued("A"), :none_ready]
}

test "a tie goes to the better battery, and then to the first tag" {
  var state =
    district([("A", "2030-06-30"), ("B", "2030-06-30"), ("C", "2030-06-30"), ("D", "2030-06-30")])
  expect state.laptops.update("A", laptop => { laptop.battery_wear = 31 })
  expect state.laptops.update("B", laptop => { laptop.battery_wear = 30 })
  expect outcomes(state, 2027, [2028, 2028, 2028, 2028])
    == [:issued("C"), :issued("D"), :issued("B"), :none_ready]
}

expect outcomes(district([]), 2027, [2028]) == [:none_ready]
expect outcomes(district([("A", "2030-06-30")]), 2028, [2027]) == [:not_attending]
