import server/scenarios { TestClient }
import ./scenes {
  add_school, add_technician, assign, enroll, enroll_from, hand_in, logged_in, mark_left, pickups,
  post_roll, RollEntry, send, with_one_loan, with_server, with_two_loans, with_two_newcomers,
}

test "an office adds, corrects and removes its students" with scenarios {
  with_server(() => {
    north = add_school(logged_in("ada"), "north")
    expect enroll(north, "north", [("1", 2028), ("2", 2029)]).status() == 204
    expect enroll(north, "north", [("1", 2030)]).status() == 204
    expect enroll(north, "north", [("3", 28)]).status() == 400
    expect enroll(north, "north", [("3", 2028), ("3", 2029)]).text_at("field") == "students[1]"
    expect north.delete("/schools/north/students/2").status() == 204
    expect north.get("/schools/north/students").json_at("students")
      == `[{"number":"1","graduation_year":2030,"has_left":false}]`
  })
}

test "a roll is closed to other offices, and technicians can only read it" with scenarios {
  with_server(() => {
    ada = logged_in("ada")
    (north, south) = (add_school(ada, "north"), add_school(ada, "south"))
    tess = add_technician(ada, "tess")
    _ = enroll(north, "north", [("1", 2028)])

    expect south.get("/schools/north/students").status() == 403
    expect south.delete("/schools/south/students/1").status() == 404
    for client in [south, tess] {
      expect enroll(client, "north", [("1", 2035)]).status() == 403
      expect client.delete("/schools/north/students/1").status() == 403
    }

    expect tess.get("/schools/north/students").int_at("students.0.graduation_year") == 2028
    expect enroll(ada, "nowhere", [("2", 2028)]).status() == 404
  })
}

test "a student can move to another school once they've left or graduated" with scenarios {
  with_server(() => {
    ada = logged_in("ada")
    (north, south) = (add_school(ada, "north"), add_school(ada, "south"))
    _ = enroll(north, "north", [("1", 2027), ("2", 2026)])
    expect enroll(south, "south", [("2", 2030), ("1", 2027)]).text_at("error")
      == "enrolled_elsewhere"
    expect north.get("/schools/north/students").int_at("students.size") == 2

    mark_left(north, "north", "1")
    expect enroll(south, "south", [("2", 2030), ("1", 2027)]).status() == 204
    expect north.get("/schools/north/students").int_at("students.size") == 0
  })
}

test "a batch gets the refusal of its first bad entry" with scenarios {
  with_one_loan((_, middle, _) => {
    elsewhere = RollEntry { number: "3", graduation_year: 2030 }
    too_late = RollEntry { number: "4", entry_year: 2032, graduation_year: 2031 }
    conflict = post_roll(middle, "middle", [elsewhere, too_late])
    expect conflict.status() == 409 and conflict.text_at("error") == "enrolled_elsewhere"
    expect conflict.text_at("field") == "students[0]"

    invalid = post_roll(middle, "middle", [too_late, elsewhere])
    expect invalid.status() == 400 and invalid.text_at("field") == "students[0].entry_year"
  })
}

test "an entry with no has_left doesn't bring back a student who has left" with scenarios {
  with_two_loans((_, middle, _) => {
    mark_left(middle, "middle", "1")
    roll = each(
      `{"students":[{"number":"1","graduation_year":2032}]}`,
      `{"students":[{"number":"1","graduation_year":2032,"has_left":null}]}`,
    )
    expect middle.post("/schools/middle/students", roll).status() == 204
    expect pickups(middle, "middle", 2027) == "1 A left overdue"
    expect middle.get("/schools/middle/students").json_at("students.0")
      == `{"number":"1","graduation_year":2032,"has_left":true,"laptop":"A"}`

    is_back = RollEntry { number: "1", graduation_year: 2032, has_left: false }
    expect post_roll(middle, "middle", [is_back]).status() == 204
    expect pickups(middle, "middle", 2027) == ""
  })
}

test "a leaver who is taken over with no has_left attends the new school" with scenarios {
  with_two_loans((_, middle, high) => {
    mark_left(middle, "middle", "1")
    expect enroll(high, "high", [("1", 2032)]).status() == 204
    expect high.get("/schools/high/students").json_at("students.0")
      == `{"number":"1","graduation_year":2032,"has_left":false,"laptop":"A"}`
  })
}

test "a leaver who was sent to a school is already on its roll, and stays a leaver" with scenarios {
  with_two_loans((_, middle, high) => {
    mark_left(high, "high", "3")
    expect send(high, "high", "middle", ["3"]).status() == 204
    expect enroll(middle, "middle", [("3", 2032)]).status() == 204
    expect middle.get("/schools/middle/students").json_at("students.2")
      == `{"number":"3","graduation_year":2032,"has_left":true}`
  })
}

test "a roll shows an entry year until it's posted without one" with scenarios {
  with_two_newcomers(ada => {
    too_late = enroll_from(ada, "north", "4", 2032, 2031)
    expect too_late.status() == 400 and too_late.text_at("field") == "students[0].entry_year"
    expect entry_years(ada) == [none, none, 2028, 2028]

    _ = enroll(ada, "north", [("3", 2031)])
    _ = enroll_from(ada, "north", "4", 2031, 2031)
    expect entry_years(ada) == [none, none, none, 2031]
  })
}

fn entry_years(client: TestClient) -> List<Year?> {
  page = json.decode<StudentPage>(client.get("/schools/north/students").body)
  page.students.map(student => student.entry_year)
}

test "another school can't take a newcomer, or list as one a student who owes a laptop"
    with scenarios {
  with_two_newcomers(ada => {
    south = add_school(ada, "south")
    for client in [south, ada] {
      refusal = enroll(client, "south", [("3", 2031)])
      expect refusal.status() == 409 and refusal.text_at("error") == "enrolled_elsewhere"
    }

    expect assign(ada, "2").text_at("tag") == "A"
    mark_left(ada, "north", "2")
    expect enroll_from(south, "south", "2", 2028, 2030).text_at("error") == "has_laptop"
    _ = hand_in(ada, "A", "2", "spare")
    expect enroll_from(south, "south", "2", 2028, 2030).status() == 204
  })
}
