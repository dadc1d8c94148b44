// Compares the whole server with the model in plain_district.tests, after generated steps.
import json
import time { Date }
import server/scenarios { TestClient }
import ./plain_district { PlainDistrict }
import ./replies { lines_at }
import ./samples
import ./steps { LongRun, Step, take_step, with_plain_district }

data PlanLine {
  student: Text,
  school: Text,
  returns: Text?,
  tag: Text?,
  lasts_until_graduation: Bool?,
  reinstall: Bool?,
  collect_from: Text?,
}

data Plan is json.Json { students: List<PlanLine>, needed: Int, waiting: Int }

fn or_dash<T: Shown>(field: T?) -> Text {
  if field is some(value) { "{value}" } else { "-" }
}

fn PlanLine.as_in_model(self) -> Text {
  gets = [
    or_dash(@tag),
    or_dash(@lasts_until_graduation),
    or_dash(@reinstall),
    or_dash(@collect_from),
  ]
  "{@student} {@school} {or_dash(@returns)} {gets.join(" ")}"
}

fn expect_same_plans(ada: TestClient, plain: PlainDistrict) {
  views: List<(Text, Text?, Date)> = [
    ("", none, plain.today),
    ("&school=south&by=2027-12-28", "south", samples.date("2027-12-28")),
  ]

  for year in plain.this_year()..=plain.this_year() + 1 {
    for (query, school, by) in views {
      plan = json.decode<Plan>(ada.get("/plan?school_year={year}{query}").body)
      expect plan.students.map(line => line.as_in_model()) == plain.plan(school, year, by)
      expect plan.needed == plan.students.size
      expect plan.waiting == plan.students.count(line => line.tag is none)
    }
  }
}

fn expect_same_reports(ada: TestClient, plain: PlainDistrict) {
  expect_same_plans(ada, plain)
  counts = ada.get("/counts")
  for status in ["issued", "spare", "in_repair", "retired"] {
    expect counts.int_at(status) == plain.machines.count(machine => machine.status == status)
  }

  for (query, day) in [("", plain.today), ("?by=2027-12-28", samples.date("2027-12-28"))] {
    expect lines_at(ada.get("/reinstalls{query}"), "spares", ["tag", "stale"])
      == plain.to_reinstall(day)
  }

  expect lines_at(ada.get("/reinstalls/issued"), "laptops", ["tag", "image", "student", "school"])
    == plain.issued_to_reinstall()

  for school in ["north", "south"] {
    roll = ada.get("/schools/{school}/students")
    expect lines_at(roll, "students", ["number", "graduation_year", "has_left"])
      == plain.roll(school).map(pupil => "{pupil.number} {pupil.graduation_year} {pupil.has_left}")
    for summer in plain.this_year() - 1..=plain.this_year() + 2 {
      collection = ada.get("/schools/{school}/collections/{summer}")
      expect lines_at(collection, "laptops", ["student", "tag", "reason", "is_overdue"])
        == plain.to_collect(school, summer)
    }
  }

  for enrollment in ["recorded", "steady"] {
    for doubtful in ["counted", "left_out"] {
      forecast = ada.get("/purchases?life=2&enrollment={enrollment}&doubtful={doubtful}")
      expect lines_at(forecast, "years", [
        "school_year", "students", "laptops", "doubtful", "purchases",
      ]) == plain.to_buy(enrollment, doubtful)
    }
  }
}

// Takes the steps in both the server and the model, and compares their reports after every ten.
fn expect_agreement(steps: [Step]) {
  with_plain_district((ada, plain) => {
    for chunk in steps.chunks(10) {
      for step in chunk { take_step(edit ada, edit plain, step) }
      expect_same_reports(ada, plain)
    }

    for student in 0..5 { take_step(edit ada, edit plain, :assign(student, false)) }
    expect_same_reports(ada, plain)
  })
}

test "the server agrees with a plain model" (steps: List<Step>) with scenarios {
  set_time_limit(5m)
  expect_agreement(steps)
}

test "the server agrees with a plain model over many steps" (steps: LongRun) with scenarios {
  set_time_limit(5m)
  expect_agreement(steps)
}
