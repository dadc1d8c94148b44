// Tests of the whole server, across its routes.
import json
import tasks
import server/access_test { Customer }
import server/request_search
import server/scenarios { Reply, TestClient }
import ./scenes {
  add_school, add_technician, assign, enroll, hand_in, logged_in, shelve, staff_form, with_district,
  with_server,
}

fn assign_with_key(client: TestClient, number: Int) -> Reply {
  assign(client.with_header("idempotency-key", "key-{number}"), "{number}")
}

// Each run has a different fault inside `simulate`, such as a crash, a power loss or a full disk.
test "whatever fails, an acknowledged loan is kept and a retry doesn't make another"
    with scenarios {
  with_district([("A", "2030-06-30"), ("B", "2031-06-30"), ("C", "2032-06-30")], ada => {
    _ = enroll(ada, "north", [("0", 2030), ("1", 2030)])
    replies = simulate(() => tasks.map_index(2, number => assign_with_key(ada, number)))
    for number, reply in replies {
      if reply.end is :status(201) {
        expect ada.get("/laptops/{reply.text_at("tag")}").text_at("student") == "{number}"
      }
    }

    for number in 0..2 { expect assign_with_key(ada, number).status() == 201 }
    expect ada.get("/counts").body == `{"issued":2,"spare":1,"in_repair":0,"retired":0,"total":3}`
  })
}

// Here a customer is a school's office. The next two tests find each route by themselves. If one of
// them can't make a request work, send that route one here.
fn set_up_school(name: Str) -> Customer {
  ada = logged_in("ada")
  office = add_school(ada, name)
  technician = add_technician(ada, "{name}-technician")

  // Spares are the district's, so their tags don't have the school's name in them.
  owned = technician.get("/counts").int_at("total")
  for i in 1..=3 { shelve(technician, "L{owned + i}", "{2027 + i}-01-31") }

  code = name.upper_ascii()
  _ = enroll(office, name, [("{code}-S1", 2027), ("{code}-S2", 2031)])
  tag = assign(technician, "{code}-S1").text_at("tag")
  _ = technician.post("/schools/{name}/assignments", "")
  _ = hand_in(technician, tag, "{code}-S1", "spare")
  for status in ["in_repair", "retired", "spare"] {
    _ = technician.patch("/laptops/{tag}", json.object().put("status", status).finish())
  }

  _ = office.get("/schools/{name}/collections/2031")

  spare_id = ada.post("/staff", staff_form("{name}-spare", "office", name)).text_at("id")
  password = "{name}-spare password"
  form = json.object().put("old_password", password).put("new_password", password).finish()
  _ = logged_in("{name}-spare").post("/password", form)

  Customer {
    people: [office],
    staff: [ada, technician],
    staff_only: [
      "/staff/*",
      "PUT /schools/:school",
      "PATCH /policy",
      "/models/*",
      "/images/*",
      "/laptops/*",
      "/students/*",
      "/schools/:school/assignments",
      "/counts",
      "/reinstalls",
      "/purchases",
    ],
    refused: [
      (technician, "/staff/*"),
      (technician, "PUT /schools/:school"),
      (technician, "PATCH /policy"),
      (technician, "POST DELETE /schools/:school/students/*"),
    ],
    leavers: [(logged_in("{name}-spare"), ada.new_request("DELETE", "/staff/{spare_id}", ""))],
  }
}

test "each route keeps schools apart" with scenarios {
  set_time_limit(5m)
  access_test.run(with_server, set_up_school, [:shared_reply("GET /schools")])
}

// This fails if a generated request breaks a rule in state.stet, causes a panic or gets a 500.
test "no sequence of requests breaks a rule" (seed: request_search.Seed) with scenarios {
  request_search.run(with_server, seed, set_up_school)
}
