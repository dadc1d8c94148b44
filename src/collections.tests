import server/scenarios { TestClient }
import ./scenes {
  add_school, assign, assign_for, enroll, enroll_from, hand_in, logged_in, mark_left, move_clock_to,
  pickups, post_roll, put_model, RollEntry, set_year_end, with_changeover, with_district,
  with_two_loans,
}

// Student 1 graduates in 2027 with A. The others graduate in 2030: 2 has C, which lasts, and 3 has
// B, which expires in the middle of school year 2029.
fn with_three_loans(scene: fn(TestClient)) {
  with_district([("A", "2027-08-31"), ("B", "2029-01-31"), ("C", "2033-06-30")], ada => {
    _ = enroll(ada, "north", [("1", 2027), ("2", 2030), ("3", 2030)])
    for number in ["1", "2", "3"] { expect assign(ada, number).status() == 201 }
    scene(ada)
  })
}

test "a laptop is collected at graduation, or the summer before its support ends" with scenarios {
  with_three_loans(ada => {
    expect pickups(ada, "north", 2026) == ""
    expect pickups(ada, "north", 2027) == "1 A graduation"
    expect pickups(ada, "north", 2028) == "1 A graduation, 3 B support_ends"
  })
}

test "a laptop that wasn't collected is overdue until it's returned" with scenarios {
  with_three_loans(_ => {
    move_clock_to("2027-07-01")
    ada = logged_in("ada")
    expect pickups(ada, "north", 2027) == "1 A graduation overdue"
    _ = hand_in(ada, "A", "1", "retired")
    expect pickups(ada, "north", 2027) == ""
  })
}

test "the list follows corrections to support dates and to the roll" with scenarios {
  with_three_loans(ada => {
    _ = enroll(ada, "north", [("1", 2028)])
    _ = put_model(ada, "2033-06-30", "2027-05-01")
    mark_left(ada, "north", "3")
    expect pickups(ada, "north", 2027)
      == "1 A support_ends, 2 C support_ends overdue, 3 B left overdue"
  })
}

test "the list follows a change to an issued laptop's model" with scenarios {
  with_three_loans(ada => {
    expect ada.patch("/laptops/C", `{"model":"2029-01-31"}`).text_at("student") == "2"
    expect ada.patch("/laptops/B", `{"model":"2033-06-30"}`).text_at("student") == "3"
    expect pickups(ada, "north", 2027) == "1 A graduation"
    expect pickups(ada, "north", 2028) == "1 A graduation, 2 C support_ends"
    expect pickups(ada, "north", 2030) == "1 A graduation, 2 C support_ends, 3 B graduation"

    _ = put_model(ada, "a-day-short", "2027-06-29")
    expect ada.patch("/laptops/C", `{"model":"a-day-short"}`).status() == 200
    expect pickups(ada, "north", 2026) == "2 C support_ends overdue"
    expect pickups(ada, "north", 2027) == "1 A graduation, 2 C support_ends overdue"
  })
}

test "the list follows the year's end when it moves past a support date" with scenarios {
  with_three_loans(ada => {
    set_year_end(ada, 8, 31)
    expect pickups(ada, "north", 2026) == ""
    expect pickups(ada, "north", 2027) == "1 A graduation"

    set_year_end(ada, 9, 1)
    expect pickups(ada, "north", 2026) == "1 A support_ends overdue"
    expect pickups(ada, "north", 2027) == "1 A support_ends overdue"
  })
}

test "the list follows the year's end when it moves to before today" with scenarios {
  with_three_loans(ada => {
    // Student 1 has now graduated, and B lasts one more school year.
    set_year_end(ada, 1, 31)
    expect pickups(ada, "north", 2028) == "1 A graduation overdue"
    expect pickups(ada, "north", 2029) == "1 A graduation overdue, 3 B support_ends"
  })
}

test "a loan for next year is collected this summer if its support is cut" with scenarios {
  with_district([("A", "2028-06-30")], ada => {
    _ = enroll(ada, "north", [("1", 2028)])
    expect assign_for(ada, "1", 2028).status() == 201
    expect pickups(ada, "north", 2027) == ""
    _ = put_model(ada, "2028-06-30", "2028-06-29")
    expect pickups(ada, "north", 2027) == "1 A support_ends"
  })
}

test "a laptop moves to its student's new school, whose list only its office sees" with scenarios {
  with_three_loans(ada => {
    south = add_school(ada, "south")
    mark_left(ada, "north", "3")
    _ = enroll(south, "south", [("3", 2030)])
    expect pickups(south, "south", 2028) == "3 B support_ends"
    expect pickups(ada, "north", 2028) == "1 A graduation"
    expect south.get("/schools/north/collections/2028").status() == 403
  })
}

test "a school that posts its leavers again doesn't take a laptop off another's list"
    with scenarios {
  with_three_loans(ada => {
    (south, west) = (add_school(ada, "south"), add_school(ada, "west"))

    // Student 3 goes on to south and then to west, and leaves that too with laptop B.
    mark_left(ada, "north", "3")
    for (office, school) in [(south, "south"), (west, "west")] {
      expect enroll(office, school, [("3", 2030)]).status() == 204
      mark_left(office, school, "3")
    }

    (graduation_year, has_left) = each((2030, true), (2026, false))
    reply = post_roll(south, "south", [RollEntry { number: "3", graduation_year, has_left }])
    expect pickups(west, "west", 2027) == "3 B left overdue"
    expect pickups(south, "south", 2027) == ""
    expect reply.status() == 409 and reply.text_at("error") == "has_laptop"
  })
}

test "a worn laptop is collected from this summer on, and any other reason comes first"
    with scenarios {
  with_changeover((ada, north) => {
    expect pickups(north, "north", 2026) == "4 D left overdue"
    for summer in [2027, 2029] {
      expect pickups(north, "north", summer)
        == "1 A graduation, 2 B support_ends, 3 C battery_worn, 4 D left overdue"
    }

    expect pickups(north, "north", 2030)
      == "1 A graduation, 2 B support_ends, 3 C graduation, 4 D left overdue"
    expect pickups(ada, "south", 2027) == ""
  })
}

test "a laptop is collected if its holder enters after next year, and any other reason comes first"
    with scenarios {
  with_two_loans((ada, middle, _) => {
    _ = enroll_from(middle, "middle", "2", 2029, 2034)
    for summer in [2026, 2027, 2030] {
      expect pickups(middle, "middle", summer) == "2 B enters_later"
    }

    expect pickups(middle, "middle", 2034) == "1 A graduation, 2 B graduation"
    expect ada.get("/laptops/B").text_at("student") == "2"

    _ = ada.patch("/laptops/B", `{"battery_wear":31}`)
    expect pickups(middle, "middle", 2027) == "2 B battery_worn"
    expect pickups(middle, "middle", 2026) == "2 B enters_later"

    _ = ada.patch("/laptops/B", `{"battery_wear":0}`)
    _ = enroll_from(middle, "middle", "2", 2028, 2034)
    expect pickups(middle, "middle", 2027) == ""
  })
}

test "whether a holder enters after next year is judged today" with scenarios {
  with_two_loans((_, middle, _) => {
    _ = enroll_from(middle, "middle", "2", 2029, 2034)
    move_clock_to("2027-06-30")  // the last day of the school year
    expect pickups(logged_in("middle"), "middle", 2027) == "2 B enters_later"
    move_clock_to("2027-07-01")
    expect pickups(logged_in("middle"), "middle", 2027) == ""
  })
}
