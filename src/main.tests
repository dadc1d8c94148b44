// Tests of the whole server, across its routes.
import json
import time { Date }
import server/scenarios { served_routes, TestClient }
import ./plain_district { PlainDistrict }
import ./replies { bodies_at, lines_at }
import ./samples
import ./scenes { install, put_image }
import ./steps {
  install_on, LongRun, other_than, release, send_pupils, Slot, Step, take_step, term,
  with_plain_district,
}

data PlanLine {
  student: Text,
  school: Text,
  returns: Text?,
  tag: Text?,
  lasts_until_graduation: Bool?,
  reinstall: Bool?,
  collect_from: Text?,
}

data Plan is json.Json { students: List<PlanLine>, needed: Int, waiting: Int }

fn or_dash<T: Shown>(field: T?) -> Text {
  if field is some(value) { "{value}" } else { "-" }
}

fn PlanLine.as_in_model(self) -> Text {
  gets = [
    or_dash(@tag),
    or_dash(@lasts_until_graduation),
    or_dash(@reinstall),
    or_dash(@collect_from),
  ]
  "{@student} {@school} {or_dash(@returns)} {gets.join(" ")}"
}

fn expect_same_plans(ada: TestClient, plain: PlainDistrict) {
  views: List<(Text, Text?, Date)> = [
    ("", none, plain.today),
    ("&school=south&by=2027-12-28", "south", samples.date("2027-12-28")),
  ]

  for year in plain.this_year()..=plain.this_year() + 1 {
    for (query, school, by) in views {
      plan = json.decode<Plan>(ada.get("/plan?school_year={year}{query}").body)
      expect plan.students.map(line => line.as_in_model()) == plain.plan(school, year, by)
      expect plan.needed == plan.students.size
      expect plan.waiting == plan.students.count(line => line.tag is none)
    }
  }
}

fn expect_same_reports(ada: TestClient, plain: PlainDistrict) {
  expect_same_plans(ada, plain)
  counts = ada.get("/counts")
  for status in ["issued", "spare", "in_repair", "retired"] {
    expect counts.int_at(status) == plain.machines.count(machine => machine.status == status)
  }

  for (query, day) in [("", plain.today), ("?by=2027-12-28", samples.date("2027-12-28"))] {
    expect lines_at(ada.get("/reinstalls{query}"), "spares", ["tag", "stale"])
      == plain.to_reinstall(day)
  }

  expect lines_at(ada.get("/reinstalls/issued"), "laptops", ["tag", "image", "student", "school"])
    == plain.issued_to_reinstall()

  for school in ["north", "south"] {
    roll = ada.get("/schools/{school}/students")
    expect lines_at(roll, "students", ["number", "graduation_year", "has_left"])
      == plain.roll(school).map(pupil => "{pupil.number} {pupil.graduation_year} {pupil.has_left}")
    for summer in plain.this_year() - 1..=plain.this_year() + 2 {
      collection = ada.get("/schools/{school}/collections/{summer}")
      expect lines_at(collection, "laptops", ["student", "tag", "reason", "is_overdue"])
        == plain.to_collect(school, summer)
    }
  }

  for enrollment in ["recorded", "steady"] {
    for doubtful in ["counted", "left_out"] {
      forecast = ada.get("/purchases?life=2&enrollment={enrollment}&doubtful={doubtful}")
      expect lines_at(forecast, "years", [
        "school_year", "students", "laptops", "doubtful", "purchases",
      ]) == plain.to_buy(enrollment, doubtful)
    }
  }
}

// Takes the steps in both the server and the model, and compares their reports after every ten.
fn expect_agreement(steps: [Step]) {
  with_plain_district((ada, plain) => {
    for chunk in steps.chunks(10) {
      for step in chunk { take_step(edit ada, edit plain, step) }
      expect_same_reports(ada, plain)
    }

    for student in 0..5 { take_step(edit ada, edit plain, :assign(student, false)) }
    expect_same_reports(ada, plain)
  })
}

test "the server agrees with a plain model" (steps: List<Step>) with scenarios {
  set_time_limit(5m)
  expect_agreement(steps)
}

test "the server agrees with a plain model over many steps" (steps: LongRun) with scenarios {
  set_time_limit(5m)
  expect_agreement(steps)
}

// This goes by what the handouts do, and doesn't look at what makes a laptop doubtful.
test "no more students are left waiting than the forecast with left_out says to buy for" (
  steps: List<Step>,
) with scenarios {
  set_time_limit(5m)
  with_plain_district((ada, plain) => {
    for step in steps { take_step(edit ada, edit plain, step) }
    to_buy = ada.get("/purchases?doubtful=left_out").int_at("years.0.purchases")

    _ = put_image(ada, "newest", "{plain.today}")
    for tag in lines_at(ada.get("/reinstalls"), "spares", ["tag"]) {
      _ = install(ada, "newest", [tag])
    }

    handouts = ["north", "south"].map(school => ada.post("/schools/{school}/assignments", ""))
    expect handouts.sum(handout => handout.int_at("waiting")) <= to_buy
  })
}

// This goes by the server's inventory, and doesn't look at the model's lists.
test "each laptop in service whose image is withdrawn is on one list for reinstalling" (
  steps: List<Step>,
) with scenarios {
  set_time_limit(5m)
  with_plain_district((ada, plain) => {
    for step in steps + [:withdraw_b] { take_step(edit ada, edit plain, step) }
    var listed = List<Text>()
    for (_, path) in served_routes() {
      if not path.starts_with("/reinstalls") { continue }
      listed += lines_at(ada.get(path), if path == "/reinstalls" { "spares" } else { "laptops" }, [
        "tag",
      ])
    }

    for laptop in lines_at(ada.get("/laptops"), "laptops", ["tag", "image", "status"]) {
      if laptop.words().list() is [tag, "b", "spare" | "issued"] {
        expect listed.count(other => other == tag) == 1
      }
    }
  })
}

// Returns what the district's reports say, with no word of any student's school.
fn apart_from_schools(ada: TestClient, this_year: Int) -> List<Text> {
  var lines = List<Text>()
  for school in ["north", "south"] {
    for (path, list) in [("students", "students"), ("collections/{this_year + 1}", "laptops")] {
      lines += bodies_at(ada.get("/schools/{school}/{path}"), list)
    }
  }

  reports = ["/counts", "/laptops", "/purchases", "/purchases?doubtful=left_out&enrollment=steady"]
  plan = ada.get("/plan?school_year={this_year + 1}").body.replace("south", "north")
  lines.sorted() + reports.map(path => ada.get(path).body) + [plan]
}

// This compares the server's replies before and after, and doesn't look at the model's.
test "a transfer changes nothing but its students' school" (steps: LongRun) with scenarios {
  set_time_limit(5m)
  with_plain_district((ada, plain) => {
    for chunk in steps.chunks(16) {
      for step in chunk { take_step(edit ada, edit plain, step) }
      before = apart_from_schools(ada, plain.this_year())
      for pupil in plain.pupils.values() {
        send_pupils(ada, edit plain, pupil.school, other_than(pupil.school), [pupil.number])
      }

      expect apart_from_schools(ada, plain.this_year()) == before
    }
  })
}

fn slot_of(tag: Str) -> Slot {
  Slot.of(tag[1..].to_int() else -1) else panic("the tags are L0 to L4")
}

// Takes back and reinstalls just the laptops that the plan says to.
fn prepare_for(edit ada: TestClient, edit plain: PlainDistrict, plan: Plan) {
  image = "{plain.today}"
  release(ada, edit plain, image)
  for line in plan.students {
    if line.returns is some(held) {
      take_step(edit ada, edit plain, :shelve(slot_of(held), :spare))
    }

    laptop = slot_of(line.tag else continue)
    if line.collect_from is not none { take_step(edit ada, edit plain, :shelve(laptop, :spare)) }
    if line.reinstall == true { install_on(ada, edit plain, laptop, image) }
  }
}

// This compares the server's routes with each other, and doesn't look at the model's plan.
test "the plan is as short as the forecast with left_out, and the handout then follows it" (
  steps: LongRun,
) with scenarios {
  set_time_limit(5m)
  with_plain_district((ada, plain) => {
    var is_for_next_year = false
    for chunk in steps.chunks(8) {
      for step in chunk { take_step(edit ada, edit plain, step) }
      (year, query) = term(plain, is_for_next_year)
      plan = json.decode<Plan>(ada.get("/plan{query}").body)

      forecast = ada.get("/purchases?doubtful=left_out")
      ahead = year - plain.this_year()
      shortfall =
        forecast.int_at("years.{ahead}.students") - forecast.int_at("years.{ahead}.laptops")
      expect plan.waiting == max(shortfall, 0)

      prepare_for(edit ada, edit plain, plan)
      handout = ada.post("/assignments{query}", "")
      expect lines_at(handout, "assigned", ["student", "tag"]).sorted()
        == plan.students.filter_map(line => line.tag.map(tag => "{line.student} {tag}"))
      expect handout.int_at("waiting") == plan.waiting

      _ = plain.hand_out(none, year)
      is_for_next_year = not is_for_next_year
    }
  })
}

// The path of each paged list, and the fields that hold its items and their names.
const paged_lists: [(Str, Str, Str); 6] = [
  ("/laptops?", "laptops", "tag"),
  ("/laptops?status=spare&", "laptops", "tag"),
  ("/reinstalls?by=2040-01-01&", "spares", "tag"),
  ("/reinstalls/issued?", "laptops", "tag"),
  ("/schools/north/students?", "students", "number"),
  ("/plan?", "students", "student"),
]

test "whatever changes between pages, an item that stays in a list is on exactly one" (
  steps: List<Step>,
  first_page_size: Slot,
) with scenarios {
  set_time_limit(5m)
  with_plain_district((ada, plain) => {
    first_pages = paged_lists.map(((path, _, _)) => ada.get("{path}limit={first_page_size + 1}"))
    var stayed = paged_lists.map(((path, items, name)) => lines_at(ada.get(path), items, [name]))
    for step in steps {
      take_step(edit ada, edit plain, step)
      for i, (path, items, name) in paged_lists {
        still_listed = lines_at(ada.get(path), items, [name])
        stayed[i].retain(item => still_listed.has(item))
      }
    }

    for i, (path, items, name) in paged_lists {
      var listed = lines_at(first_pages[i], items, [name])
      if json.parse(first_pages[i].body).at("next").opt_text() is some(cursor) {
        listed += lines_at(ada.get("{path}from={cursor}"), items, [name])
      }

      for item in stayed[i] { expect listed.count(other => other == item) == 1 }
    }
  })
}
