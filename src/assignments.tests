import tasks
import server/scenarios { Reply, TestClient }
import ./samples
import ./scenes {
  add_school, assign, assign_for, enroll, enroll_from, hand_in, logged_in, mark_left, move_clock_to,
  with_district, with_one_loan,
}

test "a laptop is issued, stays its student's, and is returned" with scenarios {
  with_district([("A", "2033-06-30"), ("B", "2030-01-31")], ada => {
    _ = enroll(ada, "north", [("1", 2029), ("2", 2031)])
    expect assign(ada, "1").body
      == `{"student":"1","tag":"B","first_year":2027,"last_year":2029,"lasts_until_graduation":true}`
    expect ada.get("/laptops/B").text_at("student") == "1"
    expect ada.get("/schools/north/students").text_at("students.0.laptop") == "B"

    expect assign(ada, "1").text_at("error") == "has_laptop"
    expect ada.patch("/laptops/B", `{"status":"spare"}`).status() == 409
    expect ada.patch("/laptops/B", `{"status":"issued"}`).status() == 409
    expect ada.delete("/schools/north/students/1").text_at("error") == "has_laptop"
    expect hand_in(ada, "B", "2", "spare").text_at("error") == "not_holder"
    expect hand_in(ada, "B", "1", "issued").status() == 400

    expect hand_in(ada, "B", "1", "in_repair").status() == 204
    expect assign(ada, "1").text_at("tag") == "A"
    expect ada.get("/counts").body == `{"issued":1,"spare":0,"in_repair":1,"retired":0,"total":2}`
  })
}

test "a repeated return ends a later loan, unless it has the first one's key" with scenarios {
  with_one_loan((ada, _, _) => {
    keyed = ada.with_header("idempotency-key", "k1")
    expect hand_in(keyed, "A", "1", "spare").status() == 204
    expect assign(ada, "1").text_at("tag") == "A"

    expect hand_in(keyed, "A", "1", "spare").status() == 204
    expect ada.get("/laptops/A").text_at("status") == "issued"
    expect hand_in(ada, "A", "1", "spare").status() == 204
    expect ada.get("/laptops/A").text_at("status") == "spare"
  })
}

test "a loan ends with the last school year that's supported in full" with scenarios {
  with_district([("A", "2030-01-31")], ada => {
    _ = enroll(ada, "north", [("1", 2031)])
    expect assign(ada, "1").body
      == `{"student":"1","tag":"A","first_year":2027,"last_year":2029,"lasts_until_graduation":false}`
  })
}

test "nothing is issued to a student who has gone, or for a year that's over" with scenarios {
  with_district([("A", "2033-06-30")], ada => {
    _ = enroll(ada, "north", [("1", 2026), ("2", 2030), ("3", 2030)])
    mark_left(ada, "north", "2")
    for number in ["1", "2"] {
      expect assign(ada, number).text_at("error") == "not_attending"
    }

    expect assign(ada, "9").status() == 404
    expect assign_for(ada, "3", 2026).status() == 400
    expect assign_for(ada, "3", 2029).status() == 400
    expect assign_for(ada, "3", 2028).int_at("first_year") == 2028
  })
}

test "in July, a laptop that expires in the winter is no longer issued" with scenarios {
  with_district([("A", "2028-01-31")], ada => {
    _ = enroll(ada, "north", [("1", 2028)])
    move_clock_to("2027-07-01")
    expect assign(logged_in("ada"), "1").text_at("error") == "none_ready"
  })
}

test "requests at the same time never share a laptop or give a student two" with scenarios {
  with_district([("A", "2033-06-30"), ("B", "2033-06-30")], ada => {
    _ = enroll(ada, "north", [("0", 2030), ("1", 2030), ("2", 2030)])
    replies = simulate(only: [], () => tasks.map_index(6, i => assign(ada, "{i / 2}")))
    issued = replies.filter(reply => reply.status() == 201)
    expect issued.size == 2 and replies.count(reply => reply.status() == 409) == 4
    expect issued[0].text_at("tag") != issued[1].text_at("tag")
    expect issued[0].text_at("student") != issued[1].text_at("student")
  })
}

fn assign_with_key(client: TestClient, number: Int) -> Reply {
  assign(client.with_header("idempotency-key", "key-{number}"), "{number}")
}

// Each run has a different fault inside `simulate`, such as a crash, a power loss or a full disk.
test "whatever fails, an acknowledged loan is kept and a retry doesn't make another"
    with scenarios {
  with_district([("A", "2030-06-30"), ("B", "2031-06-30"), ("C", "2032-06-30")], ada => {
    _ = enroll(ada, "north", [("0", 2030), ("1", 2030)])
    replies = simulate(() => tasks.map_index(2, number => assign_with_key(ada, number)))
    for number, reply in replies {
      if reply.end is :status(201) {
        expect ada.get("/laptops/{reply.text_at("tag")}").text_at("student") == "{number}"
      }
    }

    for number in 0..2 { expect assign_with_key(ada, number).status() == 201 }
    expect ada.get("/counts").body == `{"issued":2,"spare":1,"in_repair":0,"retired":0,"total":3}`
  })
}

test "a whole school is served, oldest students first" with scenarios {
  with_district([("A", "2028-06-30"), ("B", "2029-06-30"), ("C", "2027-06-01")], ada => {
    _ = enroll(add_school(ada, "south"), "south", [("9", 2027)])
    _ = enroll(ada, "north", [("1", 2032), ("2", 2031), ("3", 2028), ("4", 2026)])
    handout = ada.post("/schools/north/assignments", "")
    expect handout.text_at("assigned.0.student") == "3" and handout.text_at("assigned.0.tag") == "A"
    expect handout.text_at("assigned.1.student") == "2" and handout.text_at("assigned.1.tag") == "B"
    expect ada.post("/schools/north/assignments", "").body
      == `{"assigned":[],"waiting":1,"has_more":false}`
    expect ada.post("/schools/nowhere/assignments", "").status() == 404
  })
}

test "the district's handout has one queue, by graduation and then by number" with scenarios {
  with_district([("A", "2028-06-30"), ("B", "2029-06-30")], ada => {
    south = add_school(ada, "south")
    _ = enroll(ada, "north", [("1", 2031), ("9", 2030), ("91", 2028)])
    _ = enroll(south, "south", [("10", 2030)])
    _ = enroll_from(south, "south", "0", 2028, 2028)
    expect south.post("/assignments", "").status() == 403

    handout = ada.post("/assignments", "")
    expect handout.json_at("assigned.0")
      == `{"student":"91","school":"north","tag":"A","first_year":2027,"last_year":2028,"lasts_until_graduation":true}`
    expect handout.json_at("assigned.1")
      == `{"student":"10","school":"south","tag":"B","first_year":2027,"last_year":2029,"lasts_until_graduation":false}`
    expect ada.post("/assignments", `{}`).body == `{"assigned":[],"waiting":2,"has_more":false}`
  })
}

test "handouts at the same time serve each student once" with scenarios {
  with_district(["A", "B", "C"].map(tag => (tag, "2033-06-30")), ada => {
    _ = enroll(ada, "north", [("1", 2030)])
    _ = enroll(add_school(ada, "south"), "south", [("2", 2030)])
    paths = ["/assignments", "/schools/south/assignments", "/assignments"]
    replies = simulate(only: [], () => tasks.map(paths, path => ada.post(path, "")))
    assigned = replies.flat_map(reply => json.decode<Handout>(reply.body).assigned)
    expect assigned.map(item => item.student).sorted() == ["1", "2"]
    expect assigned.map(item => item.tag).sorted() == ["A", "B"]
  })
}

test "a full batch says that there's more to do" {
  school: Text? = if each(true, false) { "north" } else { none }
  var state = samples.district([("A", "2030-06-30"), ("B", "2030-06-30")])
  for number in ["1", "2"] {
    state.students.put(number, Student { school: "north", graduation_year: 2030 })
  }

  expect hand_out(edit state, school, 2027, samples.today, 1)
    is Handout { waiting: 1, has_more: true, .. }
  expect hand_out(edit state, school, 2027, samples.today, 1)
    is Handout { waiting: 0, has_more: false, .. }
}
