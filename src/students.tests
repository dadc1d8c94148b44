import server/scenarios { anonymous, TestClient }
import server/two_worlds
import ./scenes {
  add_school, add_technician, assign, enroll, enroll_from, hand_in, logged_in, mark_left, pickups,
  post_roll, RollEntry, send, shelve, with_one_loan, with_server, with_two_loans,
  with_two_newcomers,
}

test "an office adds, corrects and removes its students" with scenarios {
  with_server(() => {
    north = add_school(logged_in("ada"), "north")
    expect enroll(north, "north", [("1", 2028), ("2", 2029)]).status() == 204
    expect enroll(north, "north", [("1", 2030)]).status() == 204
    expect enroll(north, "north", [("3", 28)]).status() == 400
    expect enroll(north, "north", [("3", 2028), ("3", 2029)]).text_at("field") == "students[1]"
    expect north.delete("/schools/north/students/2").status() == 204
    expect north.get("/schools/north/students").json_at("students")
      == `[{"number":"1","graduation_year":2030,"has_left":false}]`
  })
}

test "a roll is closed to other offices, and technicians can only read it" with scenarios {
  with_server(() => {
    ada = logged_in("ada")
    (north, south) = (add_school(ada, "north"), add_school(ada, "south"))
    tess = add_technician(ada, "tess")
    _ = enroll(north, "north", [("1", 2028)])

    expect south.get("/schools/north/students").status() == 403
    expect south.delete("/schools/south/students/1").status() == 404
    for client in [south, tess] {
      expect enroll(client, "north", [("1", 2035)]).status() == 403
      expect client.delete("/schools/north/students/1").status() == 403
    }

    expect tess.get("/schools/north/students").int_at("students.0.graduation_year") == 2028
    expect enroll(ada, "nowhere", [("2", 2028)]).status() == 404
  })
}

test "a student can move to another school once they've left or graduated" with scenarios {
  with_server(() => {
    ada = logged_in("ada")
    (north, south) = (add_school(ada, "north"), add_school(ada, "south"))
    _ = enroll(north, "north", [("1", 2027), ("2", 2026)])
    expect enroll(south, "south", [("2", 2030), ("1", 2027)]).text_at("error")
      == "enrolled_elsewhere"
    expect north.get("/schools/north/students").int_at("students.size") == 2

    mark_left(north, "north", "1")
    expect enroll(south, "south", [("2", 2030), ("1", 2027)]).status() == 204
    expect north.get("/schools/north/students").int_at("students.size") == 0
  })
}

test "a batch gets the refusal of its first bad entry" with scenarios {
  with_one_loan((_, middle, _) => {
    elsewhere = RollEntry { number: "3", graduation_year: 2030 }
    too_late = RollEntry { number: "4", entry_year: 2032, graduation_year: 2031 }
    conflict = post_roll(middle, "middle", [elsewhere, too_late])
    expect conflict.status() == 409 and conflict.text_at("error") == "enrolled_elsewhere"
    expect conflict.text_at("field") == "students[0]"

    invalid = post_roll(middle, "middle", [too_late, elsewhere])
    expect invalid.status() == 400 and invalid.text_at("field") == "students[0].entry_year"
  })
}

test "an entry with no has_left doesn't bring back a student who has left" with scenarios {
  with_two_loans((_, middle, _) => {
    mark_left(middle, "middle", "1")
    roll = each(
      `{"students":[{"number":"1","graduation_year":2032}]}`,
      `{"students":[{"number":"1","graduation_year":2032,"has_left":null}]}`,
    )
    expect middle.post("/schools/middle/students", roll).status() == 204
    expect pickups(middle, "middle", 2027) == "1 A left overdue"
    expect middle.get("/schools/middle/students").json_at("students.0")
      == `{"number":"1","graduation_year":2032,"has_left":true,"laptop":"A"}`

    is_back = RollEntry { number: "1", graduation_year: 2032, has_left: false }
    expect post_roll(middle, "middle", [is_back]).status() == 204
    expect pickups(middle, "middle", 2027) == ""
  })
}

test "a leaver who is taken over with no has_left attends the new school" with scenarios {
  with_two_loans((_, middle, high) => {
    mark_left(middle, "middle", "1")
    expect enroll(high, "high", [("1", 2032)]).status() == 204
    expect high.get("/schools/high/students").json_at("students.0")
      == `{"number":"1","graduation_year":2032,"has_left":false,"laptop":"A"}`
  })
}

test "a leaver who was sent to a school is already on its roll, and stays a leaver" with scenarios {
  with_two_loans((_, middle, high) => {
    mark_left(high, "high", "3")
    expect send(high, "high", "middle", ["3"]).status() == 204
    expect enroll(middle, "middle", [("3", 2032)]).status() == 204
    expect middle.get("/schools/middle/students").json_at("students.2")
      == `{"number":"3","graduation_year":2032,"has_left":true}`
  })
}

test "a roll shows an entry year until it's posted without one" with scenarios {
  with_two_newcomers(ada => {
    too_late = enroll_from(ada, "north", "4", 2032, 2031)
    expect too_late.status() == 400 and too_late.text_at("field") == "students[0].entry_year"
    expect entry_years(ada) == [none, none, 2028, 2028]

    _ = enroll(ada, "north", [("3", 2031)])
    _ = enroll_from(ada, "north", "4", 2031, 2031)
    expect entry_years(ada) == [none, none, none, 2031]
  })
}

fn entry_years(client: TestClient) -> List<Year?> {
  page = json.decode<StudentPage>(client.get("/schools/north/students").body)
  page.students.map(student => student.entry_year)
}

test "another school can't take a newcomer, or list as one a student who owes a laptop"
    with scenarios {
  with_two_newcomers(ada => {
    south = add_school(ada, "south")
    for client in [south, ada] {
      refusal = enroll(client, "south", [("3", 2031)])
      expect refusal.status() == 409 and refusal.text_at("error") == "enrolled_elsewhere"
    }

    expect assign(ada, "2").text_at("tag") == "A"
    mark_left(ada, "north", "2")
    expect enroll_from(south, "south", "2", 2028, 2030).text_at("error") == "has_laptop"
    _ = hand_in(ada, "A", "2", "spare")
    expect enroll_from(south, "south", "2", 2028, 2030).status() == 204
  })
}

// Returns the admin and the offices of north and south. South has students on both sides of "2",
// which is the secret in the tests below, and one of them holds a laptop.
fn neighbors() -> (TestClient, TestClient, TestClient) {
  ada = logged_in("ada")
  (north, south) = (add_school(ada, "north"), add_school(ada, "south"))
  for tag in ["A", "B"] { shelve(ada, tag, "2028-06-30") }
  _ = enroll(south, "south", [("1", 2027), ("3", 2030)])
  expect assign(ada, "1").status() == 201
  (ada, north, south)
}

const south_asks: List<Text> = [
  "/schools/south/students?limit=1",
  "/schools/south/students?limit=2",
  "/schools/south/collections/2035",
  "/schools/north/collections/2035",
]

// South tries to send the secret student on, from each school's roll.
fn try_to_send(south: TestClient) {
  expect send(south, "south", "north", ["2"]).status() == 400
  expect send(south, "north", "south", ["2"]).status() == 403
}

test "only enrolling a number tells an office that another school has it" with scenarios {
  set_time_limit(2m)
  two_worlds.run(
    with_server,
    worlds => {
      (ada, north, south) = neighbors()
      _ = worlds.secretly(owner: north, outsiders: [south, anonymous()], () => {
        _ = enroll(north, "north", [("2", 2029), ("4", 2029)])
        assign(ada, "2")
      })

      for school in ["north", "south"] { _ = south.delete("/schools/{school}/students/2") }
      _ = enroll(south, "north", [("2", 2029)])
      _ = enroll(south, "south", [("5", 2029)])
      try_to_send(south)
      expect send(south, "south", "north", ["5"]).status() == 204
      worlds.also_get(south_asks)
    },
    except: ["POST /schools/:school/students"],
  )
}

test "that refusal hides the student's school, graduation year and laptop" with scenarios {
  set_time_limit(2m)
  is_newcomer = each(false, true)
  two_worlds.run(with_server, worlds => {
    (ada, north, south) = neighbors()
    west = add_school(ada, "west")
    _ = worlds.secretly_either(
      owner: north,
      outsiders: [south],
      () => {
        _ = enroll(north, "north", [("2", 2027)])
        assign(ada, "2")
      },
      () => if is_newcomer {
        enroll_from(west, "west", "2", 2029, 2033)
      } else {
        enroll(west, "west", [("2", 2033)])
      },
    )

    for year in [2026, 2027, 2030, 2033] {
      expect enroll(south, "south", [("2", year)]).text_at("error") == "enrolled_elsewhere"
    }

    for school in ["north", "south", "west"] { _ = south.delete("/schools/{school}/students/2") }
    try_to_send(south)
    worlds.also_get(south_asks)
  })
}

test "a former student of another school looks like a new one, if they hold no laptop"
    with scenarios {
  set_time_limit(2m)
  two_worlds.run(with_server, worlds => {
    (_, north, south) = neighbors()
    _ = worlds.secretly(owner: north, outsiders: [south], () => {
      _ = post_roll(north, "north", [
        RollEntry { number: "2", graduation_year: 2030, has_left: true },
      ])
      enroll(north, "north", [("4", 2026), ("6", 2026)])
    })

    try_to_send(south)
    expect enroll(south, "south", [("2", 2031), ("4", 2031)]).status() == 204
    worlds.also_get(south_asks)
  })
}

test "another school's cursor opens none of its roll" with scenarios {
  with_server(() => {
    (_, north, south) = neighbors()
    _ = enroll(north, "north", [("2", 2029), ("4", 2029)])
    cursor = north.get("/schools/north/students?limit=1").text_at("next")
    expect south.get("/schools/south/students?from={cursor}").body
      == south.get("/schools/south/students").body
  })
}
