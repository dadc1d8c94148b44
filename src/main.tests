// Tests of the whole server, across its routes.
import json
import time { Date }
import server/scenarios { move_clock, served_routes, TestClient }
import ./plain_district { Machine, PlainDistrict, Pupil }
import ./replies { bodies_at, line_of, lines_at, status_and_field }
import ./samples
import ./scenes {
  add_laptops, assign, enroll, enroll_from, hand_in, install, logged_in, post_roll, put_image,
  put_model, RollEntry, send, set_year_end, shelve, with_district,
}

// The values are few, so that generated steps often meet, and lie on both sides of each limit.
type Slot = Int where 0 <= it <= 4
const expiries: [Str; 5] = ["2027-06-29", "2027-06-30", "2029-01-31", "2029-06-30", "2035-06-30"]
const wears: [Int; 5] = [0, 10, 30, 31, 100]
const image_names: [Str; 5] = ["old", "a", "a", "b", "b"]
const schools_named: [Str; 5] = ["north", "north", "south", "north", "south"]
const year_ends: [(Int, Int); 5] = [(1, 31), (3, 1), (6, 29), (7, 1), (12, 31)]
const entries: [Int; 5] = [-1, 0, 1, 1, 2]
const ages: [Int; 5] = [0, 179, 181, 302, 2000]

// From the first day, these lead to the next day, to the last day of the school year, to the first
// of the next, to New Year's Day and to the same date in 2028.
const pauses: [Int; 5] = [1, 121, 122, 306, 366]

type Step =
  | assign(student: Slot, is_for_next_year: Bool)
  | hand_out(school: Slot, is_for_next_year: Bool)
  | hand_out_to_all(is_for_next_year: Bool)
  | enroll(student: Slot, school: Slot, years: Slot)
  | enroll_from(student: Slot, school: Slot, entry: Slot, years: Slot)
  | put_off(student: Slot, years: Slot)
  | leave(student: Slot)
  | come_back(student: Slot, school: Slot)
  | post_roll_again(school: Slot)
  | remove(student: Slot, school: Slot)
  | send(student: Slot, second: Slot?, school: Slot, to: Slot)
  | send_roll(school: Slot)
  | shelve(laptop: Slot, status: Shelved)
  | wear(laptop: Slot, wear: Slot)
  | install(laptop: Slot, image: Slot)
  | change_model(laptop: Slot, model: Slot)
  | change_support(model: Slot, expiry: Slot)
  | redate(image: Slot, age: Slot)
  | install_new_release(last_laptop: Slot)
  | withdraw_b
  | move_year_end(year_end: Slot)
  | change_limits(age: Slot, wear: Slot)
  | pause(days: Slot)

type Shelved = spare | in_repair | retired

const loan_fields: [Str; 5] = [
  "student", "tag", "first_year", "last_year", "lasts_until_graduation",
]

// Returns a school year, and the query that asks for it.
fn term(plain: PlainDistrict, is_next_year: Bool) -> (Int, Text) {
  year = plain.this_year()
  if is_next_year { (year + 1, "?school_year={year + 1}") } else { (year, "") }
}

fn save_pupil(ada: TestClient, edit plain: PlainDistrict, school: Str, entry: RollEntry) {
  expect post_roll(ada, school, [entry]).status() == plain.enroll(school, entry)
}

fn entry_for(pupil: Pupil, has_left: Bool?) -> RollEntry {
  RollEntry {
    number: pupil.number,
    graduation_year: pupil.graduation_year,
    entry_year: pupil.entry_year,
    has_left,
  }
}

fn send_pupils(
  ada: TestClient,
  edit plain: PlainDistrict,
  school: Str,
  to: Str,
  numbers: List<Text>,
) {
  reply = send(ada, school, to, numbers)
  answer: Text = if reply.status() == 204 { "204" } else { status_and_field(reply) }
  expect answer == plain.send(school, to, numbers)
}

fn other_than(school: Str) -> Text {
  if school == "north" { "south" } else { "north" }
}

fn release(ada: TestClient, edit plain: PlainDistrict, image: Str, days_ago: Int = 0) {
  released = plain.today.plus_days(-days_ago) else panic("a test's dates are recent")
  expect put_image(ada, image, "{released}").status() == plain.release(image, released)
}

fn install_on(ada: TestClient, edit plain: PlainDistrict, laptop: Slot, image: Str) {
  _ = install(ada, image, ["L{laptop}"])
  plain.machines[laptop].image = image
}

fn take_step(edit ada: TestClient, edit plain: PlainDistrict, step: Step) {
  match step {
    :assign(student, is_for_next_year) => {
      (year, query) = term(plain, is_for_next_year)
      reply = ada.post("/students/{student}/assignment{query}", "")
      answer = line_of(reply, if reply.status() == 201 { loan_fields } else { ["error"] })
      expect answer == plain.assign("{student}", year)
    }
    :hand_out(school, is_for_next_year) => {
      (year, query) = term(plain, is_for_next_year)
      reply = ada.post("/schools/{schools_named[school]}/assignments{query}", "")
      expect (lines_at(reply, "assigned", loan_fields), reply.int_at("waiting"))
        == plain.hand_out(schools_named[school], year)
    }
    :hand_out_to_all(is_for_next_year) => {
      (year, query) = term(plain, is_for_next_year)
      reply = ada.post("/assignments{query}", "")
      expect (lines_at(reply, "assigned", loan_fields + ["school"]), reply.int_at("waiting"))
        == plain.hand_out(none, year)
    }
    :enroll(student, school, years) => save_pupil(
      ada,
      edit plain,
      schools_named[school],
      RollEntry { number: "{student}", graduation_year: plain.this_year() - 1 + years },
    )
    :enroll_from(student, school, entry, years) => {
      save_pupil(ada, edit plain, schools_named[school], RollEntry {
        number: "{student}",
        entry_year: plain.this_year() + entries[entry],
        graduation_year: plain.this_year() + years,
      })
    }
    :put_off(student, years) => if plain.pupils.get("{student}") is some(pupil) {
      entry_year = plain.this_year() + years
      graduation_year = max(pupil.graduation_year, entry_year)
      save_pupil(ada, edit plain, pupil.school, RollEntry {
        number: pupil.number,
        entry_year,
        graduation_year,
      })
    }
    :leave(student) => if plain.pupils.get("{student}") is some(pupil) {
      save_pupil(ada, edit plain, pupil.school, entry_for(pupil, has_left: true))
    }
    :come_back(student, school) => if plain.pupils.get("{student}") is some(pupil) {
      save_pupil(ada, edit plain, schools_named[school], entry_for(pupil, has_left: false))
    }
    :post_roll_again(school) => for pupil in plain.roll(schools_named[school]) {
      save_pupil(ada, edit plain, pupil.school, entry_for(pupil, has_left: none))
    }
    :remove(student, school) => {
      reply = ada.delete("/schools/{schools_named[school]}/students/{student}")
      expect reply.status() == plain.remove(schools_named[school], "{student}")
    }
    :send(student, second, school, to) => {
      var numbers: List<Text> = ["{student}"]
      if second is some(other) { numbers.push("{other}") }
      send_pupils(ada, edit plain, schools_named[school], schools_named[to], numbers)
    }
    :send_roll(school) => {
      numbers = plain.roll(schools_named[school]).map(pupil => pupil.number)
      if numbers.is_empty() { return }
      send_pupils(
        ada,
        edit plain,
        schools_named[school],
        other_than(schools_named[school]),
        numbers,
      )
    }
    :shelve(laptop, status) => {
      edit machine = plain.machines[laptop]
      _ = if machine.status == "issued" {
        hand_in(ada, machine.tag, machine.holder, status.name)
      } else {
        ada.patch("/laptops/{machine.tag}", json.object().put("status", status.name).finish())
      }

      machine = Machine { ..machine, status: status.name, holder: "" }
    }
    :wear(laptop, wear) => {
      _ = ada.patch("/laptops/L{laptop}", json.object().put("battery_wear", wears[wear]).finish())
      plain.machines[laptop].wear = wears[wear]
    }
    :install(laptop, image) => install_on(ada, edit plain, laptop, image_names[image])
    :change_model(laptop, model) => {
      _ = ada.patch("/laptops/L{laptop}", json.object().put("model", "m{model}").finish())
      plain.machines[laptop].model = model
    }
    :change_support(model, expiry) => {
      _ = put_model(ada, "m{model}", expiries[expiry])
      plain.support_ends[model] = expiries[expiry]
    }
    :redate(image, age) => release(ada, edit plain, image_names[image], ages[age])
    :install_new_release(last_laptop) => {
      image = "{plain.today}"
      release(ada, edit plain, image)
      for laptop in 0..=last_laptop { install_on(ada, edit plain, laptop, image) }
    }
    :withdraw_b => {
      _ = ada.post("/images/b/withdrawal", "")
      plain.withdrawn = ["b"]
    }
    :move_year_end(year_end) => {
      (month, day) = year_ends[year_end]
      set_year_end(ada, month, day)
      plain.year_end = "{month.zero_pad(2)}-{day.zero_pad(2)}"
    }
    :change_limits(age, wear) => {
      form =
        json.object().put("max_software_age_days", ages[age]).put("max_battery_wear", wears[wear])
      _ = ada.patch("/policy", form.finish())
      plain.max_age = ages[age]
      plain.max_wear = wears[wear]
    }
    :pause(days) => {
      if plain.today.year > 2260 { return }  // The simulated disk's dates overflow in April 2262.
      move_clock(24h * pauses[days])
      ada = logged_in("ada")  // The session may have run out.
      plain.today = plain.today.plus_days(pauses[days]) else panic("a test ends before 9999")
    }
  }
}

data PlanLine {
  student: Text,
  school: Text,
  returns: Text?,
  tag: Text?,
  lasts_until_graduation: Bool?,
  reinstall: Bool?,
  collect_from: Text?,
}

data Plan is json.Json { students: List<PlanLine>, needed: Int, waiting: Int }

fn or_dash<T: Shown>(field: T?) -> Text {
  if field is some(value) { "{value}" } else { "-" }
}

fn PlanLine.as_in_model(self) -> Text {
  gets = [
    or_dash(@tag),
    or_dash(@lasts_until_graduation),
    or_dash(@reinstall),
    or_dash(@collect_from),
  ]
  "{@student} {@school} {or_dash(@returns)} {gets.join(" ")}"
}

fn expect_same_plans(ada: TestClient, plain: PlainDistrict) {
  views: List<(Text, Text?, Date)> = [
    ("", none, plain.today),
    ("&school=south&by=2027-12-28", "south", samples.date("2027-12-28")),
  ]

  for year in plain.this_year()..=plain.this_year() + 1 {
    for (query, school, by) in views {
      plan = json.decode<Plan>(ada.get("/plan?school_year={year}{query}").body)
      expect plan.students.map(line => line.as_in_model()) == plain.plan(school, year, by)
      expect plan.needed == plan.students.size
      expect plan.waiting == plan.students.count(line => line.tag is none)
    }
  }
}

fn expect_same_reports(ada: TestClient, plain: PlainDistrict) {
  expect_same_plans(ada, plain)
  counts = ada.get("/counts")
  for status in ["issued", "spare", "in_repair", "retired"] {
    expect counts.int_at(status) == plain.machines.count(machine => machine.status == status)
  }

  for (query, day) in [("", plain.today), ("?by=2027-12-28", samples.date("2027-12-28"))] {
    expect lines_at(ada.get("/reinstalls{query}"), "spares", ["tag", "stale"])
      == plain.to_reinstall(day)
  }

  expect lines_at(ada.get("/reinstalls/issued"), "laptops", ["tag", "image", "student", "school"])
    == plain.issued_to_reinstall()

  for school in ["north", "south"] {
    roll = ada.get("/schools/{school}/students")
    expect lines_at(roll, "students", ["number", "graduation_year", "has_left"])
      == plain.roll(school).map(pupil => "{pupil.number} {pupil.graduation_year} {pupil.has_left}")
    for summer in plain.this_year() - 1..=plain.this_year() + 2 {
      collection = ada.get("/schools/{school}/collections/{summer}")
      expect lines_at(collection, "laptops", ["student", "tag", "reason", "is_overdue"])
        == plain.to_collect(school, summer)
    }
  }

  for enrollment in ["recorded", "steady"] {
    for doubtful in ["counted", "left_out"] {
      forecast = ada.get("/purchases?life=2&enrollment={enrollment}&doubtful={doubtful}")
      expect lines_at(forecast, "years", [
        "school_year", "students", "laptops", "doubtful", "purchases",
      ]) == plain.to_buy(enrollment, doubtful)
    }
  }
}

// Runs a scene as the admin of a district with five laptops and five students, and with its model.
fn with_plain_district(scene: fn(edit TestClient, edit PlainDistrict)) {
  with_district([], admin => {
    var ada = admin, plain = PlainDistrict { today: samples.today }
    _ = ada.put("/schools/south", `{"title":"South"}`)
    for (image, released) in [("old", "2026-09-01"), ("a", "2026-09-02"), ("b", "2026-09-02")] {
      _ = put_image(ada, image, released)
      plain.releases[image] = samples.date(released)
    }

    for i in 0..5 {
      take_step(edit ada, edit plain, :change_support(i, 4 - i))
      _ = add_laptops(ada, "m{i}", ["L{i}"])
      plain.machines.push(Machine { tag: "L{i}", model: i })
      take_step(edit ada, edit plain, :install(i, max(i, 1)))
      take_step(edit ada, edit plain, :enroll(i, i, 4 - i))
    }

    scene(edit ada, edit plain)
  })
}

// Takes the steps in both the server and the model, and compares their reports after every ten.
fn expect_agreement(steps: [Step]) {
  with_plain_district((ada, plain) => {
    for chunk in steps.chunks(10) {
      for step in chunk { take_step(edit ada, edit plain, step) }
      expect_same_reports(ada, plain)
    }

    for student in 0..5 { take_step(edit ada, edit plain, :assign(student, false)) }
    expect_same_reports(ada, plain)
  })
}

test "the server agrees with a plain model" (steps: List<Step>) with scenarios {
  set_time_limit(5m)
  expect_agreement(steps)
}

// Most generated lists are too short for a loan to be made, outlive a change and be made again.
type LongRun = List<Step> where 60 <= it.size <= 80

test "the server agrees with a plain model over many steps" (steps: LongRun) with scenarios {
  set_time_limit(5m)
  expect_agreement(steps)
}

// This goes by what the handouts do, and doesn't look at what makes a laptop doubtful.
test "no more students are left waiting than the forecast with left_out says to buy for" (
  steps: List<Step>,
) with scenarios {
  set_time_limit(5m)
  with_plain_district((ada, plain) => {
    for step in steps { take_step(edit ada, edit plain, step) }
    to_buy = ada.get("/purchases?doubtful=left_out").int_at("years.0.purchases")

    _ = put_image(ada, "newest", "{plain.today}")
    for tag in lines_at(ada.get("/reinstalls"), "spares", ["tag"]) {
      _ = install(ada, "newest", [tag])
    }

    handouts = ["north", "south"].map(school => ada.post("/schools/{school}/assignments", ""))
    expect handouts.sum(handout => handout.int_at("waiting")) <= to_buy
  })
}

// This goes by the server's inventory, and doesn't look at the model's lists.
test "each laptop in service whose image is withdrawn is on one list for reinstalling" (
  steps: List<Step>,
) with scenarios {
  set_time_limit(5m)
  with_plain_district((ada, plain) => {
    for step in steps + [:withdraw_b] { take_step(edit ada, edit plain, step) }
    var listed = List<Text>()
    for (_, path) in served_routes() {
      if not path.starts_with("/reinstalls") { continue }
      listed += lines_at(ada.get(path), if path == "/reinstalls" { "spares" } else { "laptops" }, [
        "tag",
      ])
    }

    for laptop in lines_at(ada.get("/laptops"), "laptops", ["tag", "image", "status"]) {
      if laptop.words().list() is [tag, "b", "spare" | "issued"] {
        expect listed.count(other => other == tag) == 1
      }
    }
  })
}

// Returns what the district's reports say, with no word of any student's school.
fn apart_from_schools(ada: TestClient, this_year: Int) -> List<Text> {
  var lines = List<Text>()
  for school in ["north", "south"] {
    for (path, list) in [("students", "students"), ("collections/{this_year + 1}", "laptops")] {
      lines += bodies_at(ada.get("/schools/{school}/{path}"), list)
    }
  }

  reports = ["/counts", "/laptops", "/purchases", "/purchases?doubtful=left_out&enrollment=steady"]
  plan = ada.get("/plan?school_year={this_year + 1}").body.replace("south", "north")
  lines.sorted() + reports.map(path => ada.get(path).body) + [plan]
}

// This compares the server's replies before and after, and doesn't look at the model's.
test "a transfer changes nothing but its students' school" (steps: LongRun) with scenarios {
  set_time_limit(5m)
  with_plain_district((ada, plain) => {
    for chunk in steps.chunks(16) {
      for step in chunk { take_step(edit ada, edit plain, step) }
      before = apart_from_schools(ada, plain.this_year())
      for pupil in plain.pupils.values() {
        send_pupils(ada, edit plain, pupil.school, other_than(pupil.school), [pupil.number])
      }

      expect apart_from_schools(ada, plain.this_year()) == before
    }
  })
}

fn slot_of(tag: Str) -> Slot {
  Slot.of(tag[1..].to_int() else -1) else panic("the tags are L0 to L4")
}

// Takes back and reinstalls just the laptops that the plan says to.
fn prepare_for(edit ada: TestClient, edit plain: PlainDistrict, plan: Plan) {
  image = "{plain.today}"
  release(ada, edit plain, image)
  for line in plan.students {
    if line.returns is some(held) {
      take_step(edit ada, edit plain, :shelve(slot_of(held), :spare))
    }

    laptop = slot_of(line.tag else continue)
    if line.collect_from is not none { take_step(edit ada, edit plain, :shelve(laptop, :spare)) }
    if line.reinstall == true { install_on(ada, edit plain, laptop, image) }
  }
}

// This compares the server's routes with each other, and doesn't look at the model's plan.
test "the plan is as short as the forecast with left_out, and the handout then follows it" (
  steps: LongRun,
) with scenarios {
  set_time_limit(5m)
  with_plain_district((ada, plain) => {
    var is_for_next_year = false
    for chunk in steps.chunks(8) {
      for step in chunk { take_step(edit ada, edit plain, step) }
      (year, query) = term(plain, is_for_next_year)
      plan = json.decode<Plan>(ada.get("/plan{query}").body)

      forecast = ada.get("/purchases?doubtful=left_out")
      ahead = year - plain.this_year()
      shortfall =
        forecast.int_at("years.{ahead}.students") - forecast.int_at("years.{ahead}.laptops")
      expect plan.waiting == max(shortfall, 0)

      prepare_for(edit ada, edit plain, plan)
      handout = ada.post("/assignments{query}", "")
      expect lines_at(handout, "assigned", ["student", "tag"]).sorted()
        == plan.students.filter_map(line => line.tag.map(tag => "{line.student} {tag}"))
      expect handout.int_at("waiting") == plan.waiting

      _ = plain.hand_out(none, year)
      is_for_next_year = not is_for_next_year
    }
  })
}

// The path of each paged list, and the fields that hold its items and their names.
const paged_lists: [(Str, Str, Str); 6] = [
  ("/laptops?", "laptops", "tag"),
  ("/laptops?status=spare&", "laptops", "tag"),
  ("/reinstalls?by=2040-01-01&", "spares", "tag"),
  ("/reinstalls/issued?", "laptops", "tag"),
  ("/schools/north/students?", "students", "number"),
  ("/plan?", "students", "student"),
]

test "whatever changes between pages, an item that stays in a list is on exactly one" (
  steps: List<Step>,
  first_page_size: Slot,
) with scenarios {
  set_time_limit(5m)
  with_plain_district((ada, plain) => {
    first_pages = paged_lists.map(((path, _, _)) => ada.get("{path}limit={first_page_size + 1}"))
    var stayed = paged_lists.map(((path, items, name)) => lines_at(ada.get(path), items, [name]))
    for step in steps {
      take_step(edit ada, edit plain, step)
      for i, (path, items, name) in paged_lists {
        still_listed = lines_at(ada.get(path), items, [name])
        stayed[i].retain(item => still_listed.has(item))
      }
    }

    for i, (path, items, name) in paged_lists {
      var listed = lines_at(first_pages[i], items, [name])
      if json.parse(first_pages[i].body).at("next").opt_text() is some(cursor) {
        listed += lines_at(ada.get("{path}from={cursor}"), items, [name])
      }

      for item in stayed[i] { expect listed.count(other => other == item) == 1 }
    }
  })
}
