// These tests break each rule in `State.rules` on purpose. The routes never do, so nothing else
// would notice if a rule were weakened or removed.
import ./access
import ./samples { date, district, today }

// Returns the name of the rule that this edit breaks.
fn broken_by(make_edit: fn(edit State)) -> Text? { broken_as("ada", access.admin_rank, make_edit) }

fn broken_as(user_id: Str, rank: Int, make_edit: fn(edit State)) -> Text? {
  broken_from(sample_district(), user_id, rank, make_edit)
}

fn sample_district() -> State {
  var before = district([("READY", "2029-01-31"), ("HELD", "2029-01-31")])
  before.models.put("long", Model { support_ends: date("2031-06-30") })
  before.laptops.put("A", Laptop { model: "long", battery_wear: 0 })
  before.images.put("bad", Image { released: date("2027-01-01"), is_withdrawn: true })
  before.schools.put("south", School { title: "South" })
  before.schools.put("east", School { title: "East" })
  before.offices.put("olga", "south")
  before.offices.put("nora", "north")
  before.offices.put("emma", "east")
  before.students.put("1", Student { school: "north", graduation_year: 2028 })
  before.students.put("2", Student { school: "north", graduation_year: 2028 })
  before.students.put("NEW", Student { school: "north", entry_year: 2028, graduation_year: 2030 })
  lend(edit before, "HELD", "2", 2027)
  before
}

fn broken_from(before: State, user_id: Str, rank: Int, make_edit: fn(edit State)) -> Text? {
  var after = copy before
  var tx = saved_state.fake_tx(user_id, today.start_of_day(), rank)
  make_edit(edit after)
  saved_state.run_rules(before, after, edit tx)
  tx.broken_rule.map(rule => "{rule.text()}")
}

expect broken_by(state => state.models.remove("long")) == "a model is never removed"
expect broken_by(state => state.schools.remove("north")) == "a school is never removed"

expect broken_by(state => state.offices.put("bo", "west"))
  == "an office belongs to a recorded school"

expect broken_by(state => state.laptops.remove("A")) == "a laptop is never removed"

expect broken_by(state => state.laptops.put("B", Laptop { model: "unknown", battery_wear: 0 }))
  == "a laptop's model is recorded"

test "an image is never removed, and a withdrawal is final" {
  rule = "an image is never removed, and a withdrawal is final"
  expect broken_by(state => state.images.remove("bad")) == rule
  expect broken_by(state => state.images.put("bad", Image { released: date("2027-01-01") })) == rule
}

test "an installed image is recorded" {
  software = Installation { image: "unknown", date: date("2027-01-01") }
  laptop = Laptop { model: "long", battery_wear: 0, software }
  expect broken_by(state => state.laptops.put("A", laptop)) == "an installed image is recorded"
}

expect broken_by(state => state.students.put("9", Student {
  school: "west",
  graduation_year: 2028,
})) == "a student belongs to a recorded school"

test "an office changes nothing but students" {
  kind = each("policy", "model", "school", "office", "laptop", "image")
  broken = broken_as("olga", access.office_rank, state => match kind {
    "policy" => state.policy.max_battery_wear = 99
    "model" => state.models.put("long", Model { support_ends: today })
    "school" => state.schools.put("west", School { title: "West" })
    "office" => state.offices.put("olga", "north")
    "laptop" => state.laptops.put("B", Laptop { model: "long", battery_wear: 0 })
    else => state.images.put("new", Image { released: today })
  })

  expect broken == "an office changes nothing but students"
}

test "an office changes only its own students" {
  rule = "an office changes only its own students"
  (user_id, rank) = each(("olga", access.office_rank), ("tess", access.technician_rank))
  at_north = Student { school: "north", graduation_year: 2030 }
  at_south = Student { school: "south", graduation_year: 2030 }
  expect broken_as(user_id, rank, state => state.students.remove("1")) == rule
  expect broken_as(user_id, rank, state => state.students.put("1", at_north)) == rule
  expect broken_as(user_id, rank, state => state.students.put("1", at_south)) == rule
  expect broken_as(user_id, rank, state => state.students.put("9", at_north)) == rule
  expect broken_as(user_id, rank, state => state.students.put("NEW", at_south)) == rule
}

test "an office sends on only its own students, and only as they are" {
  rule = "an office changes only its own students"
  sent = Student { school: "south", graduation_year: 2028, sent_by: "north" }
  expect broken_as("nora", access.office_rank, state => state.students.put("1", sent)) is none
  expect broken_as("olga", access.office_rank, state => state.students.put("1", sent)) == rule
  expect broken_as("emma", access.office_rank, state => state.students.put("1", sent)) == rule
  expect broken_as("nora", access.office_rank, state => state.students.put("9", sent)) == rule

  altered = each(
    Student { ..sent, graduation_year: 2029 },
    Student { ..sent, entry_year: 2027 },
    Student { ..sent, has_left: true },
  )
  expect broken_as("nora", access.office_rank, state => state.students.put("1", altered)) == rule
}

test "an office uses up no other school's limit, except by sending its students back" {
  at_south = Student { school: "south", graduation_year: 2028 }
  var before = sample_district()
  before.students.put("SENT", Student { ..at_south, school: "north", sent_by: "south" })
  expect broken_from(before, "nora", access.office_rank, state => state.students.put("1", at_south))
    == "an office uses up no other school's limit"
  sent_back =
    broken_from(before, "nora", access.office_rank, state => state.students.put("SENT", at_south))
  expect sent_back is none
}

test "an office enrolls only so many students" {
  (count, rule) =
    each((50_000, none), (50_001, some("an office adds nobody past its limit on enrolling")))
  broken = broken_as("olga", access.office_rank, state => {
    for i in 0..count {
      state.students.put("S{i}", Student { school: "south", graduation_year: 2030 })
    }
  })

  expect (broken else "") == (rule else "")
}

test "an office can't hide the students that it adds from its limits" {
  (number, student) = each(
    ("1", Student { school: "south", graduation_year: 2028, sent_by: "east" }),
    ("9", Student { school: "north", graduation_year: 2028, sent_by: "east" }),
  )
  expect broken_as("nora", access.office_rank, state => state.students.put(number, student))
    == "an office hides no student from its limits"
}

test "an office that's at its limit may post a student who was sent to it, but add nobody" {
  rule = "an office adds nobody past its limit on enrolling"
  own = Student { school: "south", graduation_year: 2030 }
  var before = sample_district()
  for i in 0..50_000 { before.students.put("S{i}", own) }
  before.students.put("SENT", Student { ..own, sent_by: "north" })
  expect broken_from(before, "olga", access.office_rank, state => state.students.put("SENT", own))
    is none
  expect broken_from(before, "olga", access.office_rank, state => {
    state.students.remove("SENT")
    state.students.put("9", own)
  }) == rule
}

test "an office sends on only so many students" {
  (count, rule) =
    each((49_999, none), (50_000, some("an office sends nobody past its limit on sending")))
  sent = Student { school: "south", graduation_year: 2028, sent_by: "north" }
  var before = sample_district()
  for i in 0..count { before.students.put("S{i}", sent) }
  broken = broken_from(before, "nora", access.office_rank, state => state.students.put("1", sent))
  expect (broken else "") == (rule else "")
}

test "a laptop moves only to a school that its holder attends" {
  rule = "a laptop moves only to a school that its holder attends"
  attending = Student { school: "south", graduation_year: 2027 }
  absent = each(
    Student { ..attending, has_left: true },
    Student { ..attending, graduation_year: 2026 },
    Student { ..attending, entry_year: 2028, graduation_year: 2028 },
  )
  expect broken_by(state => state.students.put("2", absent)) == rule
  expect broken_by(state => state.students.put("2", attending)) is none
  expect broken_by(state => state.students.put("1", absent)) is none
}

fn lend(edit state: State, tag: Str, student: Str, first_year: Year) {
  laptop = state.laptops.get(tag) else panic("the test's laptop is recorded")
  state.laptops.put(tag, Laptop { ..laptop, status: :issued, loan: Loan { student, first_year } })
}

test "a laptop is issued only for a school year that it lasts" {
  rule = "a laptop is issued only for a school year that it lasts"
  expect broken_by(state => lend(edit state, "READY", "1", 2028)) is none
  expect broken_by(state => lend(edit state, "READY", "1", 2029)) == rule
  expect broken_by(state => lend(edit state, "READY", "1", 2026)) == rule
}

test "a laptop is issued only for a year that its student attends" {
  rule = "a laptop is issued only for a year that its student attends"
  expect broken_by(state => lend(edit state, "READY", "NEW", 2028)) is none
  expect broken_by(state => lend(edit state, "READY", "NEW", 2027)) == rule
}

test "only a ready spare is issued" {
  tag = each("A", "HELD")
  expect broken_by(state => lend(edit state, tag, "1", 2027)) == "only a ready spare is issued"
}

test "a laptop's holder is on a roll" {
  rule = "a laptop's holder is on a roll"
  expect broken_by(state => lend(edit state, "READY", "9", 2027)) == rule
  expect broken_by(state => state.students.remove("2")) == rule
}
