// Tests that an office learns no more about other schools than README.md lists.
import server/scenarios { anonymous, TestClient }
import server/two_worlds
import ./scenes {
  add_school, assign, enroll, enroll_from, logged_in, post_roll, RollEntry, send, shelve,
  with_server,
}

// Returns the admin and the offices of north and south. South has students on both sides of "2",
// which is the secret in the tests below, and one of them holds a laptop.
fn neighbors() -> (TestClient, TestClient, TestClient) {
  ada = logged_in("ada")
  (north, south) = (add_school(ada, "north"), add_school(ada, "south"))
  for tag in ["A", "B"] { shelve(ada, tag, "2028-06-30") }
  _ = enroll(south, "south", [("1", 2027), ("3", 2030)])
  expect assign(ada, "1").status() == 201
  (ada, north, south)
}

const south_asks: List<Text> = [
  "/schools/south/students?limit=1",
  "/schools/south/students?limit=2",
  "/schools/south/collections/2035",
  "/schools/north/collections/2035",
]

// South tries to send the secret student on, from each school's roll.
fn try_to_send(south: TestClient) {
  expect send(south, "south", "north", ["2"]).status() == 400
  expect send(south, "north", "south", ["2"]).status() == 403
}

test "only enrolling a number tells an office that another school has it" with scenarios {
  set_time_limit(2m)
  two_worlds.run(
    with_server,
    worlds => {
      (ada, north, south) = neighbors()
      _ = worlds.secretly(owner: north, outsiders: [south, anonymous()], () => {
        _ = enroll(north, "north", [("2", 2029), ("4", 2029)])
        assign(ada, "2")
      })

      for school in ["north", "south"] { _ = south.delete("/schools/{school}/students/2") }
      _ = enroll(south, "north", [("2", 2029)])
      _ = enroll(south, "south", [("5", 2029)])
      try_to_send(south)
      expect send(south, "south", "north", ["5"]).status() == 204
      worlds.also_get(south_asks)
    },
    except: ["POST /schools/:school/students"],
  )
}

test "that refusal hides the student's school, graduation year and laptop" with scenarios {
  set_time_limit(2m)
  is_newcomer = each(false, true)
  two_worlds.run(with_server, worlds => {
    (ada, north, south) = neighbors()
    west = add_school(ada, "west")
    _ = worlds.secretly_either(
      owner: north,
      outsiders: [south],
      () => {
        _ = enroll(north, "north", [("2", 2027)])
        assign(ada, "2")
      },
      () => if is_newcomer {
        enroll_from(west, "west", "2", 2029, 2033)
      } else {
        enroll(west, "west", [("2", 2033)])
      },
    )

    for year in [2026, 2027, 2030, 2033] {
      expect enroll(south, "south", [("2", year)]).text_at("error") == "enrolled_elsewhere"
    }

    for school in ["north", "south", "west"] { _ = south.delete("/schools/{school}/students/2") }
    try_to_send(south)
    worlds.also_get(south_asks)
  })
}

test "a former student of another school looks like a new one, if they hold no laptop"
    with scenarios {
  set_time_limit(2m)
  two_worlds.run(with_server, worlds => {
    (_, north, south) = neighbors()
    _ = worlds.secretly(owner: north, outsiders: [south], () => {
      _ = post_roll(north, "north", [
        RollEntry { number: "2", graduation_year: 2030, has_left: true },
      ])
      enroll(north, "north", [("4", 2026), ("6", 2026)])
    })

    try_to_send(south)
    expect enroll(south, "south", [("2", 2031), ("4", 2031)]).status() == 204
    worlds.also_get(south_asks)
  })
}

test "another school's cursor opens none of its roll" with scenarios {
  with_server(() => {
    (_, north, south) = neighbors()
    _ = enroll(north, "north", [("2", 2029), ("4", 2029)])
    cursor = north.get("/schools/north/students?limit=1").text_at("next")
    expect south.get("/schools/south/students?from={cursor}").body
      == south.get("/schools/south/students").body
  })
}
