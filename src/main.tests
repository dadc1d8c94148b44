// Tests of the whole server, across its routes.
import json
import tasks
import server/access_test { Customer }
import server/request_search
import server/scenarios { Reply, TestClient }
import ./plain_district { Machine, PlainDistrict }
import ./scenes {
  add_laptops, install, put_image, put_model, add_school, add_technician, assign, enroll, hand_in,
  logged_in, shelve, staff_form, with_district, with_server,
}

fn assign_with_key(client: TestClient, number: Int) -> Reply {
  assign(client.with_header("idempotency-key", "key-{number}"), "{number}")
}

// Each run has a different fault inside `simulate`, such as a crash, a power loss or a full disk.
test "whatever fails, an acknowledged loan is kept and a retry doesn't make another"
    with scenarios {
  with_district([("A", "2030-06-30"), ("B", "2031-06-30"), ("C", "2032-06-30")], ada => {
    _ = enroll(ada, "north", [("0", 2030), ("1", 2030)])
    replies = simulate(() => tasks.map_index(2, number => assign_with_key(ada, number)))
    for number, reply in replies {
      if reply.end is :status(201) {
        expect ada.get("/laptops/{reply.text_at("tag")}").text_at("student") == "{number}"
      }
    }

    for number in 0..2 { expect assign_with_key(ada, number).status() == 201 }
    expect ada.get("/counts").body == `{"issued":2,"spare":1,"in_repair":0,"retired":0,"total":3}`
  })
}

// Here a customer is a school's office. The next two tests find each route by themselves. If one of
// them can't make a request work, send that route one here.
fn set_up_school(name: Str) -> Customer {
  ada = logged_in("ada")
  office = add_school(ada, name)
  technician = add_technician(ada, "{name}-technician")

  // Spares are the district's, so their tags don't have the school's name in them.
  owned = technician.get("/counts").int_at("total")
  for i in 1..=3 { shelve(technician, "L{owned + i}", "{2027 + i}-01-31") }

  code = name.upper_ascii()
  _ = enroll(office, name, [("{code}-S1", 2027), ("{code}-S2", 2031)])
  tag = assign(technician, "{code}-S1").text_at("tag")
  _ = technician.post("/schools/{name}/assignments", "")
  _ = hand_in(technician, tag, "{code}-S1", "spare")
  _ = technician.patch("/laptops/{tag}", `{"model":"2030-01-31","battery_wear":5}`)
  for status in ["in_repair", "retired", "spare"] {
    _ = technician.patch("/laptops/{tag}", json.object().put("status", status).finish())
  }

  _ = office.get("/schools/{name}/collections/2031")

  spare_id = ada.post("/staff", staff_form("{name}-spare", "office", name)).text_at("id")
  password = "{name}-spare password"
  form = json.object().put("old_password", password).put("new_password", password).finish()
  _ = logged_in("{name}-spare").post("/password", form)

  Customer {
    people: [office],
    staff: [ada, technician],
    staff_only: [
      "/staff/*",
      "PUT /schools/:school",
      "PATCH /policy",
      "/models/*",
      "/images/*",
      "/laptops/*",
      "/students/*",
      "/schools/:school/assignments",
      "/counts",
      "/reinstalls",
      "/purchases",
    ],
    refused: [
      (technician, "/staff/*"),
      (technician, "PUT /schools/:school"),
      (technician, "PATCH /policy"),
      (technician, "POST DELETE /schools/:school/students/*"),
    ],
    leavers: [(logged_in("{name}-spare"), ada.new_request("DELETE", "/staff/{spare_id}", ""))],
  }
}

test "each route keeps schools apart" with scenarios {
  set_time_limit(5m)
  access_test.run(with_server, set_up_school, [:shared_reply("GET /schools")])
}

// This fails if a generated request breaks a rule in state.stet, causes a panic or gets a 500.
test "no sequence of requests breaks a rule" (seed: request_search.Seed) with scenarios {
  request_search.run(with_server, seed, set_up_school)
}

// The values are few, so that generated steps often meet, and lie on both sides of each limit.
type Slot = Int where 0 <= it <= 4
const expiries: [Str; 5] = ["2027-06-29", "2027-06-30", "2029-01-31", "2029-06-30", "2035-06-30"]
const wears: [Int; 5] = [0, 10, 30, 31, 100]
const image_names: [Str; 5] = ["old", "a", "a", "b", "b"]

type Step =
  | assign(student: Slot)
  | enroll(student: Slot, years: Slot)
  | shelve(laptop: Slot, status: Shelved)
  | wear(laptop: Slot, wear: Slot)
  | install(laptop: Slot, image: Slot)
  | change_support(model: Slot, expiry: Slot)
  | withdraw_b

type Shelved = spare | in_repair | retired

fn take_step(ada: TestClient, edit plain: PlainDistrict, step: Step) {
  match step {
    :assign(student) => {
      reply = assign(ada, "{student}")
      expected = plain.assign("{student}")
      expect reply.text_at(if reply.status() == 201 { "tag" } else { "error" }) == expected
    }
    :enroll(student, years) => {
      _ = enroll(ada, "north", [("{student}", 2026 + years)])
      plain.graduation_years["{student}"] = 2026 + years
    }
    :shelve(laptop, status) => {
      edit machine = plain.machines[laptop]
      _ = if machine.status == "issued" {
        hand_in(ada, machine.tag, machine.holder, status.name)
      } else {
        ada.patch("/laptops/{machine.tag}", json.object().put("status", status.name).finish())
      }

      machine = Machine { ..machine, status: status.name, holder: "" }
    }
    :wear(laptop, wear) => {
      _ = ada.patch("/laptops/L{laptop}", json.object().put("battery_wear", wears[wear]).finish())
      plain.machines[laptop].wear = wears[wear]
    }
    :install(laptop, image) => {
      _ = install(ada, image_names[image], ["L{laptop}"])
      plain.machines[laptop].image = image_names[image]
    }
    :change_support(model, expiry) => {
      _ = put_model(ada, "m{model}", expiries[expiry])
      plain.support_ends[model] = expiries[expiry]
    }
    :withdraw_b => {
      _ = ada.post("/images/b/withdrawal", "")
      plain.fresh_images = ["a"]
    }
  }
}

fn tags_in(reply: Reply, list: Str) -> List<Text> {
  List.filled_by(reply.int_at("{list}.size"), i => reply.text_at("{list}.{i}.tag")).sorted()
}

fn expect_same_reports(ada: TestClient, plain: PlainDistrict) {
  counts = ada.get("/counts")
  for status in ["issued", "spare", "in_repair", "retired"] {
    expect counts.int_at(status) == plain.machines.count(machine => machine.status == status)
  }

  expect tags_in(ada.get("/reinstalls"), "spares") == plain.to_reinstall()
  for summer in 2027..=2029 {
    expect tags_in(ada.get("/schools/north/collections/{summer}"), "laptops")
      == plain.to_collect(summer)
  }

  forecast = ada.get("/purchases?life=2")
  expect List.filled_by(5, i => forecast.int_at("years.{i}.purchases")) == plain.to_buy()
}

test "the server agrees with a plain model" (steps: List<Step>) with scenarios {
  set_time_limit(5m)
  with_district([], ada => {
    var plain = PlainDistrict { fresh_images: ["a", "b"] }
    _ = put_image(ada, "old", "2026-09-01")
    for image in plain.fresh_images { _ = put_image(ada, image, "2026-09-02") }
    for i in 0..5 {
      take_step(ada, edit plain, :change_support(i, 4 - i))
      _ = add_laptops(ada, "m{i}", ["L{i}"])
      plain.machines.push(Machine { tag: "L{i}", model: i })
      take_step(ada, edit plain, :install(i, max(i, 1)))
      take_step(ada, edit plain, :enroll(i, 4 - i))
    }

    for step in steps { take_step(ada, edit plain, step) }
    expect_same_reports(ada, plain)
    for student in 0..5 { take_step(ada, edit plain, :assign(student)) }
    expect_same_reports(ada, plain)
  })
}
