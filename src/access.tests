// Tests that find every route by themselves, and call it as each kind of caller.
import json
import server/access_test { Customer }
import server/request_search
import server/scenarios
import ./scenes {
  add_school, add_technician, assign_for, enroll, enroll_from, hand_in, logged_in, send, shelve,
  staff_form, with_server,
}

// The accounts come before the set-up, so that they can be used to try POST /staff too.
fn with_staff(scene: fn()) {
  with_server(() => {
    ada = logged_in("ada")
    for name in access_test.names {
      _ = add_school(ada, name)
      _ = add_technician(ada, "{name}-technician")
    }

    scene()
  })
}

// Here a customer is a school's office. The next two tests find each route by themselves. If one of
// them can't make a request work, send that route one here.
fn set_up_school(name: Str) -> Customer {
  (ada, office, technician) = (logged_in("ada"), logged_in(name), logged_in("{name}-technician"))
  _ = ada.put("/schools/{name}", `{"title":"A renamed school"}`)

  // Spares are the district's, so their tags don't have the school's name in them.
  owned = technician.get("/counts").int_at("total")
  for i in 1..=3 { shelve(technician, "L{owned + i}", "{2027 + i}-01-31") }

  code = name.upper_ascii()
  _ = enroll(office, name, [("{code}-S1", 2027), ("{code}-S2", 2031)])
  _ = enroll_from(office, name, "{code}-S3", 2028, 2031)
  tag = assign_for(technician, "{code}-S1", 2027).text_at("tag")
  _ = technician.post("/schools/{name}/assignments", "")
  _ = hand_in(technician, tag, "{code}-S1", "spare")
  _ = technician.patch("/laptops/{tag}", `{"model":"2030-01-31","battery_wear":5}`)
  for status in ["in_repair", "retired", "spare"] {
    _ = technician.patch("/laptops/{tag}", json.object().put("status", status).finish())
  }

  _ = office.get("/schools/{name}/collections/2031")

  // This school has no office, so no customer is shown the students that are sent to it.
  _ = ada.put("/schools/annex", `{"title":"Annex"}`)
  _ = enroll(office, name, [("{code}-S4", 2031)])
  _ = send(office, name, "annex", ["{code}-S4"])

  spare_id = ada.post("/staff", staff_form("{name}-spare", "office", name)).text_at("id")
  password = "{name}-spare password"
  form = json.object().put("old_password", password).put("new_password", password).finish()
  _ = logged_in("{name}-spare").post("/password", form)

  Customer {
    people: [office],
    staff: [ada, technician],
    staff_only: [
      "/staff/*",
      "PUT /schools/:school",
      "PATCH /policy",
      "/models/*",
      "/images/*",
      "/laptops/*",
      "/students/*",
      "/schools/:school/assignments",
      "/assignments",
      "/plan",
      "/counts",
      "/reinstalls/*",
      "/purchases",
    ],
    refused: [
      (technician, "/staff/*"),
      (technician, "PUT /schools/:school"),
      (technician, "PATCH /policy"),
      (technician, "POST DELETE /schools/:school/students/*"),
      (technician, "POST /schools/:school/transfers"),
    ],
    leavers: [(logged_in("{name}-spare"), ada.new_request("DELETE", "/staff/{spare_id}", ""))],
  }
}

test "each route keeps schools apart" with scenarios {
  set_time_limit(5m)
  access_test.run(with_staff, set_up_school, [:shared_reply("GET /schools")])
}

// This fails if a generated request breaks a rule in state.stet, causes a panic or gets a 500.
test "no sequence of requests breaks a rule" (seed: request_search.Seed) with scenarios {
  request_search.run(with_staff, seed, set_up_school)
}
