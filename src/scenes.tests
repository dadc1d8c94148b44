// Helpers for the tests that run the real server on a simulated network, disk and clock. Each scene
// starts on 2027-03-01.
import json
import time
import server/scenarios { anonymous, as_user, move_clock, Reply, TestClient }
import ./main
import ./replies { items_at, line_of, lines_at }
import ./samples

pub fn with_server(scene: fn()) {
  scenarios.run(main.main, settings: ["ADMIN_NAME=ada", "ADMIN_PASSWORD=ada password"], scene)
}

// Moves the clock on to this date. That may end a session, so sign in again afterward.
pub fn move_clock_to(day: Str) {
  move_clock(24h * time.days_between(time.date(Clock.now()), samples.date(day)))
}

pub fn logged_in(name: Str) -> TestClient {
  as_user(name)
    .with_login(anonymous().post("/login", "name={name}&password={name}+password", :form))
}

pub fn put_model(client: TestClient, model: Str, support_ends: Str) -> Reply {
  client.put("/models/{model}", json.object().put("support_ends", support_ends).finish())
}

pub fn add_technician(admin: TestClient, name: Str) -> TestClient {
  expect admin.post("/staff", staff_form(name, "technician", none)).status() == 201
  logged_in(name)
}

// Adds a school, and returns its office, whose account has the same name.
pub fn add_school(admin: TestClient, school: Str) -> TestClient {
  expect admin.put("/schools/{school}", `{"title":"A school"}`).status() == 201
  expect admin.post("/staff", staff_form(school, "office", school)).status() == 201
  logged_in(school)
}

pub fn staff_form(name: Str, role: Str, school: Text?) -> Text {
  json.object()
    .put("name", name)
    .put("password", "{name} password")
    .put("role", role)
    .put("school", school)
    .finish()
}

pub fn add_laptops(client: TestClient, model: Str, tags: List<Text>) -> Reply {
  client.post("/laptops", json.object().put("model", model).put("tags", tags).finish())
}

pub fn put_image(client: TestClient, image: Str, released: Str) -> Reply {
  client.put("/images/{image}", json.object().put("released", released).finish())
}

pub fn install(client: TestClient, image: Str, tags: List<Text>) -> Reply {
  client.post("/images/{image}/installations", json.object().put("tags", tags).finish())
}

pub data RollEntry is json.Json {
  number: Text,
  graduation_year: Int,
  has_left: Bool? = none,
  entry_year: Int? = none,
}

pub fn post_roll(client: TestClient, school: Str, entries: List<RollEntry>) -> Reply {
  client.post("/schools/{school}/students", json.object().put("students", entries).finish())
}

pub fn enroll(client: TestClient, school: Str, students: [(Str, Int)]) -> Reply {
  entries = students.map(((number, graduation_year)) => RollEntry { number, graduation_year })
  post_roll(client, school, entries)
}

pub fn enroll_from(
  client: TestClient,
  school: Str,
  number: Str,
  entry_year: Int,
  graduation_year: Int,
) -> Reply {
  post_roll(client, school, [RollEntry { number, entry_year, graduation_year }])
}

// Marks a student on the roll's first page as having left, and keeps their years as they are.
pub fn mark_left(client: TestClient, school: Str, number: Str) {
  listed =
    json.decode<List<RollEntry>>(client.get("/schools/{school}/students").json_at("students"))
  entry = listed.first_where(it => it.number == number) else panic("the student is on the roll")
  expect post_roll(client, school, [RollEntry { ..entry, has_left: true }]).status() == 204
}

pub fn send(client: TestClient, school: Str, to: Str, numbers: List<Text>) -> Reply {
  form = json.object().put("to", to).put("students", numbers).finish()
  client.post("/schools/{school}/transfers", form)
}

// Returns the numbers on the first page of a school's roll.
pub fn roll(client: TestClient, school: Str) -> List<Text> {
  lines_at(client.get("/schools/{school}/students"), "students", ["number"])
}

// Returns a school's collection list for a summer, as one line.
pub fn pickups(client: TestClient, school: Str, year: Int) -> Text {
  lines = items_at(client.get("/schools/{school}/collections/{year}"), "laptops").map(pickup => {
    line = line_of(pickup, ["student", "tag", "reason"])
    if json.decode<Bool>(pickup.json_at("is_overdue")) { "{line} overdue" } else { line }
  })

  lines.join(", ")
}

// Adds a ready spare, of a model that's named for the end of its support.
pub fn shelve(client: TestClient, tag: Str, support_ends: Str) {
  _ = put_model(client, support_ends, support_ends)
  _ = put_image(client, "fresh", "2027-03-01")
  expect add_laptops(client, support_ends, [tag]).status() == 201
  expect install(client, "fresh", [tag]).status() == 200
}

// Adds the spare C to a `with_two_loans` scene, and installs the two-year-old image "old" on it.
pub fn shelve_with_old_image(client: TestClient) {
  expect add_laptops(client, "c736", ["C"]).status() == 201
  expect put_image(client, "old", "2025-01-01").status() == 201
  expect install(client, "old", ["C"]).status() == 200
}

// Runs a scene as the admin of a district that has the school "north", and these spares.
pub fn with_district(spares: [(Str, Str)], scene: fn(TestClient)) {
  with_server(() => {
    ada = logged_in("ada")
    expect ada.put("/schools/north", `{"title":"North"}`).status() == 201
    for (tag, support_ends) in spares { shelve(ada, tag, support_ends) }
    scene(ada)
  })
}

// Shelves A and B, with software that's 180 days old today.
pub fn with_two_spares(scene: fn(TestClient)) {
  with_server(() => {
    ada = logged_in("ada")
    _ = put_model(ada, "c734", "2030-06-30")
    _ = add_laptops(ada, "c734", ["A", "B"])
    expect put_image(ada, "fall", "2026-09-02").status() == 201
    expect install(ada, "fall", ["A", "B"]).status() == 200
    scene(ada)
  })
}

// Students 1 and 2 graduate in 2027 and 2028, and 3 and 4 enter in 2028. A and B are spares.
pub fn with_two_newcomers(scene: fn(TestClient)) {
  with_district([("A", "2031-06-30"), ("B", "2031-06-30")], ada => {
    _ = enroll(ada, "north", [("1", 2027), ("2", 2028)])
    for number in ["3", "4"] {
      expect enroll_from(ada, "north", number, 2028, 2031).status() == 204
    }

    scene(ada)
  })
}

// Runs a scene as the admin and north's office, in a district that has each kind of change to make
// in the summer. Student 4 has left, 6 enters in 2028, E has no software and H is in repair.
pub fn with_changeover(scene: fn(TestClient, TestClient)) {
  with_server(() => {
    ada = logged_in("ada")
    north = add_school(ada, "north")
    _ = add_school(ada, "south")
    _ = enroll(ada, "north", [("1", 2027), ("2", 2029), ("3", 2030), ("4", 2030)])
    _ = enroll(ada, "south", [("5", 2028), ("7", 2029)])
    _ = enroll_from(ada, "south", "6", 2028, 2033)
    for (number, tag, last_year) in [
      ("1", "A", 2031),
      ("2", "B", 2027),
      ("3", "C", 2032),
      ("4", "D", 2032),
      ("7", "G", 2029),
    ] {
      shelve(ada, tag, "{last_year}-06-30")
      expect assign(ada, number).text_at("tag") == tag
    }

    mark_left(ada, "north", "4")
    _ = ada.patch("/laptops/C", `{"battery_wear":31}`)
    _ = ada.patch("/laptops/G", `{"battery_wear":30}`)

    _ = add_laptops(ada, "2029-06-30", ["E"])
    shelve(ada, "F", "2028-06-29")
    shelve(ada, "J", "2029-06-30")
    shelve(ada, "H", "2030-06-30")
    _ = ada.patch("/laptops/H", `{"status":"in_repair"}`)
    scene(ada, north)
  })
}

// Runs a scene as the admin and the offices of middle and high. Students 1 and 2 are at middle, and
// 3 is at high. Student 1 holds A, and B is a spare. Both have today's image "v1".
pub fn with_one_loan(scene: fn(TestClient, TestClient, TestClient)) {
  with_server(() => {
    ada = logged_in("ada")
    (middle, high) = (add_school(ada, "middle"), add_school(ada, "high"))
    _ = enroll(middle, "middle", [("1", 2031), ("2", 2031)])
    _ = enroll(high, "high", [("3", 2030)])

    _ = put_model(ada, "c736", "2035-06-30")
    _ = add_laptops(ada, "c736", ["A", "B"])
    _ = put_image(ada, "v1", "2027-03-01")
    _ = install(ada, "v1", ["A", "B"])
    expect assign(ada, "1").text_at("tag") == "A"
    scene(ada, middle, high)
  })
}

// The same, once student 2 has become a newcomer who enters in 2028, and holds B for that year.
pub fn with_two_loans(scene: fn(TestClient, TestClient, TestClient)) {
  with_one_loan((ada, middle, high) => {
    _ = enroll_from(middle, "middle", "2", 2028, 2034)
    expect assign_for(ada, "2", 2028).text_at("tag") == "B"
    scene(ada, middle, high)
  })
}

// Runs a scene as the admin and the offices of middle and high. Students 1 to 4 are at middle,
// where 4 enters in 2028, and 5 is at high. Students 1 and 2 hold A and B, and C is a spare.
pub fn with_two_schools(scene: fn(TestClient, TestClient, TestClient)) {
  with_server(() => {
    ada = logged_in("ada")
    (middle, high) = (add_school(ada, "middle"), add_school(ada, "high"))
    _ = enroll(middle, "middle", [("1", 2031), ("2", 2031), ("3", 2032)])
    _ = enroll_from(middle, "middle", "4", 2028, 2034)
    _ = enroll(high, "high", [("5", 2028)])
    for (number, tag, last_year) in [("1", "A", 2029), ("2", "B", 2031)] {
      shelve(ada, tag, "{last_year}-06-30")
      expect assign(ada, number).text_at("tag") == tag
    }

    shelve(ada, "C", "2032-06-30")
    scene(ada, middle, high)
  })
}

pub fn assign(client: TestClient, number: Str) -> Reply {
  client.post("/students/{number}/assignment", "")
}

pub fn assign_for(client: TestClient, number: Str, school_year: Int) -> Reply {
  client.post("/students/{number}/assignment?school_year={school_year}", "")
}

pub fn hand_in(client: TestClient, tag: Str, student: Str, status: Str) -> Reply {
  form = json.object().put("student", student).put("status", status).finish()
  client.post("/laptops/{tag}/return", form)
}

pub fn set_year_end(admin: TestClient, month: Int, day: Int) {
  form = json.object().object("year_end", json.object().put("month", month).put("day", day))
  expect admin.patch("/policy", form.finish()).status() == 200
}
