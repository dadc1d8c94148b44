// The steps that generated tests take. Each is taken in both the server and the plain model, and
// a loan or a change to a roll or an image has to get the same answer from both.
import json
import server/scenarios { move_clock, TestClient }
import ./plain_district { Machine, PlainDistrict, Pupil }
import ./replies { line_of, lines_at, status_and_field }
import ./samples
import ./scenes {
  add_laptops, hand_in, install, logged_in, post_roll, put_image, put_model, RollEntry, send,
  set_year_end, with_district,
}

// The values are few, so that generated steps often meet, and lie on both sides of each limit.
pub type Slot = Int where 0 <= it <= 4
const expiries: [Str; 5] = ["2027-06-29", "2027-06-30", "2029-01-31", "2029-06-30", "2035-06-30"]
const wears: [Int; 5] = [0, 10, 30, 31, 100]
const image_names: [Str; 5] = ["old", "a", "a", "b", "b"]
const schools_named: [Str; 5] = ["north", "north", "south", "north", "south"]
const year_ends: [(Int, Int); 5] = [(1, 31), (3, 1), (6, 29), (7, 1), (12, 31)]
const entries: [Int; 5] = [-1, 0, 1, 1, 2]
const ages: [Int; 5] = [0, 179, 181, 302, 2000]

// From the first day, these lead to the next day, to the last day of the school year, to the first
// of the next, to New Year's Day and to the same date in 2028.
const pauses: [Int; 5] = [1, 121, 122, 306, 366]

pub type Step =
  | assign(student: Slot, is_for_next_year: Bool)
  | hand_out(school: Slot, is_for_next_year: Bool)
  | hand_out_to_all(is_for_next_year: Bool)
  | enroll(student: Slot, school: Slot, years: Slot)
  | enroll_from(student: Slot, school: Slot, entry: Slot, years: Slot)
  | put_off(student: Slot, years: Slot)
  | leave(student: Slot)
  | come_back(student: Slot, school: Slot)
  | post_roll_again(school: Slot)
  | remove(student: Slot, school: Slot)
  | send(student: Slot, second: Slot?, school: Slot, to: Slot)
  | send_roll(school: Slot)
  | shelve(laptop: Slot, status: Shelved)
  | wear(laptop: Slot, wear: Slot)
  | install(laptop: Slot, image: Slot)
  | change_model(laptop: Slot, model: Slot)
  | change_support(model: Slot, expiry: Slot)
  | redate(image: Slot, age: Slot)
  | install_new_release(last_laptop: Slot)
  | withdraw_b
  | move_year_end(year_end: Slot)
  | change_limits(age: Slot, wear: Slot)
  | pause(days: Slot)

pub type Shelved = spare | in_repair | retired

const loan_fields: [Str; 5] = [
  "student", "tag", "first_year", "last_year", "lasts_until_graduation",
]

// Returns a school year, and the query that asks for it.
pub fn term(plain: PlainDistrict, is_next_year: Bool) -> (Int, Text) {
  year = plain.this_year()
  if is_next_year { (year + 1, "?school_year={year + 1}") } else { (year, "") }
}

fn save_pupil(ada: TestClient, edit plain: PlainDistrict, school: Str, entry: RollEntry) {
  expect post_roll(ada, school, [entry]).status() == plain.enroll(school, entry)
}

fn entry_for(pupil: Pupil, has_left: Bool?) -> RollEntry {
  RollEntry {
    number: pupil.number,
    graduation_year: pupil.graduation_year,
    entry_year: pupil.entry_year,
    has_left,
  }
}

pub fn send_pupils(
  ada: TestClient,
  edit plain: PlainDistrict,
  school: Str,
  to: Str,
  numbers: List<Text>,
) {
  reply = send(ada, school, to, numbers)
  answer: Text = if reply.status() == 204 { "204" } else { status_and_field(reply) }
  expect answer == plain.send(school, to, numbers)
}

pub fn other_than(school: Str) -> Text {
  if school == "north" { "south" } else { "north" }
}

pub fn release(ada: TestClient, edit plain: PlainDistrict, image: Str, days_ago: Int = 0) {
  released = plain.today.plus_days(-days_ago) else panic("a test's dates are recent")
  expect put_image(ada, image, "{released}").status() == plain.release(image, released)
}

pub fn install_on(ada: TestClient, edit plain: PlainDistrict, laptop: Slot, image: Str) {
  _ = install(ada, image, ["L{laptop}"])
  plain.machines[laptop].image = image
}

pub fn take_step(edit ada: TestClient, edit plain: PlainDistrict, step: Step) {
  match step {
    :assign(student, is_for_next_year) => {
      (year, query) = term(plain, is_for_next_year)
      reply = ada.post("/students/{student}/assignment{query}", "")
      answer = line_of(reply, if reply.status() == 201 { loan_fields } else { ["error"] })
      expect answer == plain.assign("{student}", year)
    }
    :hand_out(school, is_for_next_year) => {
      (year, query) = term(plain, is_for_next_year)
      reply = ada.post("/schools/{schools_named[school]}/assignments{query}", "")
      expect (lines_at(reply, "assigned", loan_fields), reply.int_at("waiting"))
        == plain.hand_out(schools_named[school], year)
    }
    :hand_out_to_all(is_for_next_year) => {
      (year, query) = term(plain, is_for_next_year)
      reply = ada.post("/assignments{query}", "")
      expect (lines_at(reply, "assigned", loan_fields + ["school"]), reply.int_at("waiting"))
        == plain.hand_out(none, year)
    }
    :enroll(student, school, years) => save_pupil(
      ada,
      edit plain,
      schools_named[school],
      RollEntry { number: "{student}", graduation_year: plain.this_year() - 1 + years },
    )
    :enroll_from(student, school, entry, years) => {
      save_pupil(ada, edit plain, schools_named[school], RollEntry {
        number: "{student}",
        entry_year: plain.this_year() + entries[entry],
        graduation_year: plain.this_year() + years,
      })
    }
    :put_off(student, years) => if plain.pupils.get("{student}") is some(pupil) {
      entry_year = plain.this_year() + years
      graduation_year = max(pupil.graduation_year, entry_year)
      save_pupil(ada, edit plain, pupil.school, RollEntry {
        number: pupil.number,
        entry_year,
        graduation_year,
      })
    }
    :leave(student) => if plain.pupils.get("{student}") is some(pupil) {
      save_pupil(ada, edit plain, pupil.school, entry_for(pupil, has_left: true))
    }
    :come_back(student, school) => if plain.pupils.get("{student}") is some(pupil) {
      save_pupil(ada, edit plain, schools_named[school], entry_for(pupil, has_left: false))
    }
    :post_roll_again(school) => for pupil in plain.roll(schools_named[school]) {
      save_pupil(ada, edit plain, pupil.school, entry_for(pupil, has_left: none))
    }
    :remove(student, school) => {
      reply = ada.delete("/schools/{schools_named[school]}/students/{student}")
      expect reply.status() == plain.remove(schools_named[school], "{student}")
    }
    :send(student, second, school, to) => {
      var numbers: List<Text> = ["{student}"]
      if second is some(other) { numbers.push("{other}") }
      send_pupils(ada, edit plain, schools_named[school], schools_named[to], numbers)
    }
    :send_roll(school) => {
      numbers = plain.roll(schools_named[school]).map(pupil => pupil.number)
      if numbers.is_empty() { return }
      send_pupils(
        ada,
        edit plain,
        schools_named[school],
        other_than(schools_named[school]),
        numbers,
      )
    }
    :shelve(laptop, status) => {
      edit machine = plain.machines[laptop]
      _ = if machine.status == "issued" {
        hand_in(ada, machine.tag, machine.holder, status.name)
      } else {
        ada.patch("/laptops/{machine.tag}", json.object().put("status", status.name).finish())
      }

      machine = Machine { ..machine, status: status.name, holder: "" }
    }
    :wear(laptop, wear) => {
      _ = ada.patch("/laptops/L{laptop}", json.object().put("battery_wear", wears[wear]).finish())
      plain.machines[laptop].wear = wears[wear]
    }
    :install(laptop, image) => install_on(ada, edit plain, laptop, image_names[image])
    :change_model(laptop, model) => {
      _ = ada.patch("/laptops/L{laptop}", json.object().put("model", "m{model}").finish())
      plain.machines[laptop].model = model
    }
    :change_support(model, expiry) => {
      _ = put_model(ada, "m{model}", expiries[expiry])
      plain.support_ends[model] = expiries[expiry]
    }
    :redate(image, age) => release(ada, edit plain, image_names[image], ages[age])
    :install_new_release(last_laptop) => {
      image = "{plain.today}"
      release(ada, edit plain, image)
      for laptop in 0..=last_laptop { install_on(ada, edit plain, laptop, image) }
    }
    :withdraw_b => {
      _ = ada.post("/images/b/withdrawal", "")
      plain.withdrawn = ["b"]
    }
    :move_year_end(year_end) => {
      (month, day) = year_ends[year_end]
      set_year_end(ada, month, day)
      plain.year_end = "{month.zero_pad(2)}-{day.zero_pad(2)}"
    }
    :change_limits(age, wear) => {
      form =
        json.object().put("max_software_age_days", ages[age]).put("max_battery_wear", wears[wear])
      _ = ada.patch("/policy", form.finish())
      plain.max_age = ages[age]
      plain.max_wear = wears[wear]
    }
    :pause(days) => {
      if plain.today.year > 2260 { return }  // The simulated disk's dates overflow in April 2262.
      move_clock(24h * pauses[days])
      ada = logged_in("ada")  // The session may have run out.
      plain.today = plain.today.plus_days(pauses[days]) else panic("a test ends before 9999")
    }
  }
}

// Runs a scene as the admin of a district with five laptops and five students, and with its model.
pub fn with_plain_district(scene: fn(edit TestClient, edit PlainDistrict)) {
  with_district([], admin => {
    var ada = admin, plain = PlainDistrict { today: samples.today }
    _ = ada.put("/schools/south", `{"title":"South"}`)
    for (image, released) in [("old", "2026-09-01"), ("a", "2026-09-02"), ("b", "2026-09-02")] {
      _ = put_image(ada, image, released)
      plain.releases[image] = samples.date(released)
    }

    for i in 0..5 {
      take_step(edit ada, edit plain, :change_support(i, 4 - i))
      _ = add_laptops(ada, "m{i}", ["L{i}"])
      plain.machines.push(Machine { tag: "L{i}", model: i })
      take_step(edit ada, edit plain, :install(i, max(i, 1)))
      take_step(edit ada, edit plain, :enroll(i, i, 4 - i))
    }

    scene(edit ada, edit plain)
  })
}

// Most generated lists are too short for a loan to be made, outlive a change and be made again.
pub type LongRun = List<Step> where 60 <= it.size <= 80
