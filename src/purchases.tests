import server/scenarios { TestClient }
import ./replies { items_at, lines_at }
import ./scenes {
  assign, assign_for, enroll, hand_in, install, logged_in, mark_left, move_clock_to, put_image,
  shelve, with_district, with_two_newcomers,
}
import ./steps { Step, take_step, with_plain_district }

expect cover([], 5) == []
expect cover([-3, 2, 2, 5, 1], 5) == [0, 2, 0, 3, 0]
expect cover([2, 3, 3, 3, 3], 2) == [2, 1, 2, 1, 2]
expect cover([2, 3], 1) == [2, 3]

fn to_buy(client: TestClient, query: Str) -> List<Int> {
  json.decode<Forecast>(client.get("/purchases{query}").body).years.map(year => year.purchases)
}

test "purchases replace laptops in the year that their support would run out" with scenarios {
  with_district([("A", "2028-06-29"), ("B", "2028-06-30"), ("C", "2035-06-30")], ada => {
    _ = ada.patch("/laptops/B", `{"status":"in_repair"}`)
    _ = ada.patch("/laptops/C", `{"status":"retired"}`)
    _ = enroll(ada, "north", [("1", 2026), ("2", 2027), ("3", 2030), ("4", 2030), ("5", 2030)])
    mark_left(ada, "north", "5")

    expect ada.get("/purchases").json_at("years.1")
      == `{"school_year":2028,"students":2,"laptops":1,"doubtful":1,"purchases":0}`
    expect to_buy(ada, "") == [1, 0, 1, 0, 0]
    expect to_buy(ada, "?enrollment=steady") == [1, 1, 1, 0, 0]
    expect to_buy(ada, "?years=3&life=1") == [1, 1, 2]
  })
}

// Returns each year's students, laptops, doubtful laptops and purchases.
fn figures(client: TestClient, query: Str) -> List<(Int, Int, Int, Int)> {
  items_at(client.get("/purchases{query}"), "years").map(
    year => (
      year.int_at("students"),
      year.int_at("laptops"),
      year.int_at("doubtful"),
      year.int_at("purchases"),
    )
  )
}

// Runs a scene with four students and four laptops. A leaver has kept A, B is worn, C is in repair
// and worn, and D is just within the limit and held by student 1.
fn with_three_waiting(scene: fn(TestClient)) {
  with_district(["A", "B", "C", "D"].map(tag => (tag, "2031-06-30")), ada => {
    _ = enroll(ada, "north", [("1", 2027), ("2", 2030), ("3", 2030), ("4", 2030), ("5", 2030)])
    expect assign(ada, "5").text_at("tag") == "A"
    mark_left(ada, "north", "5")
    _ = ada.patch("/laptops/B", `{"battery_wear":31}`)
    _ = ada.patch("/laptops/C", `{"battery_wear":90,"status":"in_repair"}`)
    _ = ada.patch("/laptops/D", `{"battery_wear":30}`)
    expect assign(ada, "1").text_at("tag") == "D"
    expect ada.post("/schools/north/assignments", "").int_at("waiting") == 3
    scene(ada)
  })
}

test "the forecast shows the laptops that can't be handed out, and can leave them out"
    with scenarios {
  with_three_waiting(ada => {
    expect figures(ada, "?years=2") == [(4, 4, 3, 0), (3, 4, 3, 0)]
    expect figures(ada, "?years=2&doubtful=counted") == [(4, 4, 3, 0), (3, 4, 3, 0)]

    left_out = "?years=2&doubtful=left_out"
    expect figures(ada, left_out) == [(4, 1, 3, 3), (3, 1, 3, 0)]
    expect figures(ada, "{left_out}&life=1") == [(4, 1, 3, 3), (3, 1, 3, 2)]
    expect figures(ada, "{left_out}&life=1&enrollment=steady") == [(4, 1, 3, 3), (4, 1, 3, 3)]
  })
}

test "what's doubtful follows returns, retirements, wear and the policy, but not software"
    with scenarios {
  with_three_waiting(ada => {
    _ = hand_in(ada, "A", "5", "spare")
    _ = ada.post("/images/fresh/withdrawal", "")
    _ = ada.patch("/laptops/C", `{"status":"retired"}`)
    expect figures(ada, "?years=1") == [(4, 3, 1, 1)]
    expect figures(ada, "?years=1&doubtful=left_out") == [(4, 2, 1, 2)]

    _ = ada.patch("/laptops/D", `{"battery_wear":31}`)
    shelve(ada, "E", "2027-06-30")
    _ = ada.patch("/laptops/E", `{"status":"in_repair"}`)
    expect figures(ada, "?years=2") == [(4, 4, 3, 0), (3, 3, 2, 0)]

    _ = ada.patch("/policy", `{"max_battery_wear":31}`)
    expect figures(ada, "?years=2") == [(4, 4, 1, 0), (3, 3, 0, 0)]
  })
}

test "a laptop is doubtful from the day after its holder's last school year" with scenarios {
  with_district([("A", "2031-06-30")], ada => {
    _ = enroll(ada, "north", [("1", 2027), ("2", 2030)])
    expect assign(ada, "1").status() == 201
    move_clock_to("2027-06-30")  // the last day of the school year
    expect figures(logged_in("ada"), "?years=1&doubtful=left_out") == [(2, 1, 0, 1)]
    move_clock_to("2027-07-01")
    expect figures(logged_in("ada"), "?years=1&doubtful=left_out") == [(1, 0, 1, 1)]
  })
}

test "a newcomer is counted from their entry year" with scenarios {
  with_two_newcomers(ada => {
    expect figures(ada, "?years=3") == [(2, 2, 0, 0), (3, 2, 0, 1), (2, 2, 0, 0)]
    expect figures(ada, "?years=3&enrollment=steady") == [(2, 2, 0, 0), (3, 2, 0, 1), (3, 2, 0, 0)]
  })
}

test "a newcomer's laptop is for their entry year, and isn't due or counted before it"
    with scenarios {
  with_two_newcomers(ada => {
    too_early = assign(ada, "3")
    expect too_early.status() == 409 and too_early.text_at("error") == "not_attending"
    expect assign_for(ada, "3", 2028).text_at("tag") == "A"
    expect ada.get("/schools/north/collections/2027").int_at("laptops.size") == 0
    expect figures(ada, "?years=2") == [(2, 1, 0, 1), (3, 2, 0, 0)]

    _ = enroll(ada, "north", [("3", 2031)])
    expect figures(ada, "?years=1") == [(3, 2, 0, 1)]
  })
}

test "a newcomer's worn laptop is doubtful once they start, and a leaver's at once" with scenarios {
  with_two_newcomers(ada => {
    for number in ["3", "4"] { _ = assign_for(ada, number, 2028) }

    _ = ada.patch("/laptops/A", `{"battery_wear":31}`)
    expect figures(ada, "?years=2") == [(2, 0, 0, 2), (3, 2, 1, 0)]

    mark_left(ada, "north", "4")
    expect figures(ada, "?years=2") == [(2, 1, 1, 1), (2, 2, 2, 0)]
  })
}

// This goes by what the handouts do, and doesn't look at what makes a laptop doubtful.
test "no more students are left waiting than the forecast with left_out says to buy for" (
  steps: List<Step>,
) with scenarios {
  set_time_limit(5m)
  with_plain_district((ada, plain) => {
    for step in steps { take_step(edit ada, edit plain, step) }
    to_buy = ada.get("/purchases?doubtful=left_out").int_at("years.0.purchases")

    _ = put_image(ada, "newest", "{plain.today}")
    for tag in lines_at(ada.get("/reinstalls"), "spares", ["tag"]) {
      _ = install(ada, "newest", [tag])
    }

    handouts = ["north", "south"].map(school => ada.post("/schools/{school}/assignments", ""))
    expect handouts.sum(handout => handout.int_at("waiting")) <= to_buy
  })
}
