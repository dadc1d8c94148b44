import ./samples { date, district, today }
import ./state { Installation, Model }

test share_out {
  [], [2028]                             => []
  [2028], []                             => []
  [2028, 2029, 2029, 2031], [2029, 2030] => [1, 3]
  [2028, 2029, 2029, 2031], [2029, 2030, 2030, 2030, 2030] => [1, 3, 0, 2]
  [2028, 2029], [9999]                   => [0]
}

// The values are few, so that there are many ties.
type NearYear = Int where 2026 <= it <= 2030
type NearLimit = Int where 29 <= it <= 31

test "fresh spares are shared out just as issuing them one by one would" (
  spares: List<(NearYear, Bool, NearLimit)>,
  graduation_years: List<NearYear>,
  is_for_next_year: Bool,
) {
  var state = district([])
  for i, (last_year, is_a_day_short, battery_wear) in spares {
    model = "{last_year}-06-{if is_a_day_short { 29 } else { 30 }}"
    state.models.put(model, Model { support_ends: date(model) })
    software = Installation { image: "fresh", date: today }
    state.laptops.put("L{i}", Laptop { model, battery_wear, software })
  }

  for i, graduation_year in graduation_years {
    state.students.put("{i}", Student { school: "north", graduation_year })
  }

  year = if is_for_next_year { 2028 } else { 2027 }
  planned = work_out(state, year, 2027)
  expect planned.queue.size == graduation_years.count(last => last >= year)

  var shelf = matching.ready_shelf(state, today)
  for at, (number, _) in planned.queue {
    expected: matching.Outcome = if planned.laptops.get(at) is some(spare) {
      :issued(spare.tag)
    } else {
      :none_ready
    }

    expect matching.issue(edit state, edit shelf, number, year, today) == expected
  }
}
