import server/scenarios
import ./scenes { add_school, add_technician, enroll, logged_in, mark_left, with_server }

test "an office adds, corrects and removes its students" with scenarios {
  with_server(() => {
    north = add_school(logged_in("ada"), "north")
    expect enroll(north, "north", [("1", 2028), ("2", 2029)]).status() == 204
    expect enroll(north, "north", [("1", 2030)]).status() == 204
    expect enroll(north, "north", [("3", 28)]).status() == 400
    expect enroll(north, "north", [("3", 2028), ("3", 2029)]).text_at("field") == "students[1]"
    expect north.delete("/schools/north/students/2").status() == 204
    expect north.get("/schools/north/students").json_at("students")
      == `[{"number":"1","graduation_year":2030,"has_left":false}]`
  })
}

test "a roll is closed to other offices, and technicians can only read it" with scenarios {
  with_server(() => {
    ada = logged_in("ada")
    (north, south) = (add_school(ada, "north"), add_school(ada, "south"))
    tess = add_technician(ada, "tess")
    _ = enroll(north, "north", [("1", 2028)])

    expect south.get("/schools/north/students").status() == 403
    expect south.delete("/schools/south/students/1").status() == 404
    for client in [south, tess] {
      expect enroll(client, "north", [("1", 2035)]).status() == 403
      expect client.delete("/schools/north/students/1").status() == 403
    }

    expect tess.get("/schools/north/students").int_at("students.0.graduation_year") == 2028
    expect enroll(ada, "nowhere", [("2", 2028)]).status() == 404
  })
}

test "a student can move to another school once they've left or graduated" with scenarios {
  with_server(() => {
    ada = logged_in("ada")
    (north, south) = (add_school(ada, "north"), add_school(ada, "south"))
    _ = enroll(north, "north", [("1", 2027), ("2", 2026)])
    expect enroll(south, "south", [("2", 2030), ("1", 2027)]).text_at("error")
      == "enrolled_elsewhere"
    expect north.get("/schools/north/students").int_at("students.size") == 2

    mark_left(north, "north", "1")
    expect enroll(south, "south", [("2", 2030), ("1", 2027)]).status() == 204
    expect north.get("/schools/north/students").int_at("students.size") == 0
  })
}
