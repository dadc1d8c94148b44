// A slow, plain model of the rules, which main.tests compares with the server. It calls none of the
// server's code, and compares dates as text, which sorts as they do. An item of a reply is a line
// of its fields, and a refusal is its code.
import time { Date }
import ./scenes { RollEntry }

pub data Machine {
  tag: Text,
  model: Int,
  wear: Int = 0,
  image: Text = "",
  status: Text = "spare",
  holder: Text = "",
}

pub data Pupil {
  number: Text,
  school: Text,
  graduation_year: Int,
  has_left: Bool,
  entry_year: Int? = none,
}

pub data PlainDistrict {
  today: Date,
  year_end: Text = "06-30",
  max_age: Int = 180,
  max_wear: Int = 30,
  support_ends: Map<Int, Text> = Map(),
  releases: Map<Text, Date> = Map(),
  withdrawn: List<Text> = [],
  machines: List<Machine> = [],
  pupils: Map<Text, Pupil> = Map(),
}

pub fn PlainDistrict.this_year(self) -> Int {
  var year = 2020
  while "{year}-{@year_end}" < "{@today}" { year += 1 }
  year
}

fn Pupil.has_gone(self, year: Int) -> Bool { @has_left or @graduation_year < year }
fn Pupil.is_newcomer(self, year: Int) -> Bool { not @has_left and (@entry_year else 0) > year }
fn Pupil.is_in_school(self, year: Int) -> Bool { not @has_gone(year) and not @is_newcomer(year) }

fn PlainDistrict.expiry(self, machine: Machine) -> Text {
  @support_ends.get(machine.model) else panic("the test recorded every model")
}

fn PlainDistrict.lasts(self, machine: Machine, year: Int) -> Bool {
  @expiry(machine) >= "{year}-{@year_end}"
}

fn PlainDistrict.software(self, machine: Machine, day: Date) -> Text {
  released = @releases.get(machine.image) else return "no_software"
  if @withdrawn.has(machine.image) { return "withdrawn" }
  if released.day_number() + @max_age < day.day_number() { "aged" } else { "fresh" }
}

fn PlainDistrict.held_by(self, number: Str) -> Machine? {
  @machines.first_where(machine => machine.holder == number)
}

pub fn PlainDistrict.roll(self, school: Str) -> List<Pupil> {
  @pupils.values().filter(pupil => pupil.school == school).sorted_by(pupil => pupil.number)
}

// Returns the reply's status, as `enroll` and `remove` do.
pub fn PlainDistrict.release(edit self, image: Str, released: Date) -> Int {
  is_later = @releases.get(image) is some(known) and "{known}" < "{released}"
  if is_later and @machines.any(machine => machine.image == image) { return 409 }

  status = if @releases.has(image) { 200 } else { 201 }
  @releases[image] = released
  status
}

pub fn PlainDistrict.enroll(edit self, school: Str, entry: RollEntry) -> Int {
  RollEntry { number, graduation_year, has_left, entry_year } = entry
  had_left = @roll(school).any(listed => listed.number == number and listed.has_left)
  pupil = Pupil { number, school, graduation_year, has_left: has_left else had_left, entry_year }
  if (pupil.entry_year else 0) > pupil.graduation_year { return 400 }
  if @pupils.get(pupil.number) is some(known) and known.school != pupil.school {
    if not known.has_gone(@this_year()) { return 409 }
    if @held_by(pupil.number) is not none and not pupil.is_in_school(@this_year()) { return 409 }
  }

  @pupils[pupil.number] = pupil
  204
}

pub fn PlainDistrict.remove(edit self, school: Str, number: Str) -> Int {
  if @pupils.get(number)?.school != school { return 404 }
  if @held_by(number) is not none { return 409 }
  _ = @pupils.swap_remove(number)
  204
}

// Returns the reply's status, and the field of a refusal.
pub fn PlainDistrict.send(edit self, school: Str, to: Str, numbers: [Text]) -> Text {
  if to == school { return "400 to" }
  for at, number in numbers {
    if @pupils.get(number)?.school != school or numbers[..at].has(number) {
      return "400 students[{at}]"
    }
  }

  for at, number in numbers {
    is_in_school = @pupils.get(number) is some(pupil) and pupil.is_in_school(@this_year())
    if @held_by(number) is not none and not is_in_school { return "409 students[{at}]" }
  }

  for pupil in @roll(school) {
    if numbers.has(pupil.number) { @pupils[pupil.number] = Pupil { ..pupil, school: to } }
  }

  "204"
}

fn PlainDistrict.choose(self, machines: [Machine], pupil: Pupil, year: Int) -> Machine? {
  var fitting = machines.filter(machine => @lasts(machine, pupil.graduation_year))
  if fitting.is_empty() { fitting = machines.filter(machine => @lasts(machine, year)) }
  fitting.min_by(machine => (@expiry(machine), machine.wear, machine.tag))
}

pub fn PlainDistrict.assign(edit self, number: Str, year: Int) -> Text {
  pupil = @pupils.get(number) else return "not_found"
  if not pupil.is_in_school(year) { return "not_attending" }
  if @held_by(number) is not none { return "has_laptop" }

  ready = @machines.filter(machine => {
    machine.status == "spare"
      and machine.wear <= @max_wear
      and @software(machine, @today) == "fresh"
  })

  chosen = @choose(ready, pupil, year) else return "none_ready"
  lasts_until_graduation = @lasts(chosen, pupil.graduation_year)
  for edit machine in @machines {
    if machine.tag == chosen.tag {
      machine = Machine { ..machine, status: "issued", holder: number }
    }
  }

  var last_year = year
  while pupil.is_in_school(last_year + 1) and @lasts(chosen, last_year + 1) { last_year += 1 }
  "{number} {chosen.tag} {year} {last_year} {lasts_until_graduation}"
}

fn PlainDistrict.queue(self) -> List<Pupil> {
  @pupils.values().sorted_by(pupil => (pupil.graduation_year, pupil.number))
}

// Returns the loans, and how many students are left waiting. With no school, it serves them all.
pub fn PlainDistrict.hand_out(edit self, school: Text?, year: Int) -> (List<Text>, Int) {
  var loans = List<Text>(), waiting = 0
  for pupil in @queue() {
    if school is some(only) and pupil.school != only { continue }
    answer = @assign(pupil.number, year)
    match answer {
      "not_attending" | "has_laptop" => {}
      "none_ready" => waiting += 1
      else => loans.push(if school is none { "{answer} {pupil.school}" } else { answer })
    }
  }

  (loans, waiting)
}

pub fn PlainDistrict.to_reinstall(self, by: Date) -> List<Text> {
  day = if "{by}" < "{@today}" { @today } else { by }
  @machines
    .filter(machine => machine.status == "spare" and @software(machine, day) != "fresh")
    .map(machine => "{machine.tag} {@software(machine, day)}")
}

pub fn PlainDistrict.issued_to_reinstall(self) -> List<Text> {
  @machines.filter(machine => @withdrawn.has(machine.image)).filter_map(machine => {
    pupil = try @pupils.get(machine.holder)
    some("{machine.tag} {machine.image} {pupil.number} {pupil.school}")
  })
}

pub fn PlainDistrict.to_collect(self, school: Str, summer: Int) -> List<Text> {
  var lines = List<Text>()
  for pupil in @roll(school) {
    machine = @held_by(pupil.number) else continue
    if not pupil.has_gone(summer + 1) and @lasts(machine, summer + 1) {
      if machine.wear > @max_wear and summer >= @this_year() {
        lines.push("{pupil.number} {machine.tag} battery_worn false")
      } else if (pupil.entry_year else 0) > @this_year() + 1 {
        lines.push("{pupil.number} {machine.tag} enters_later false")
      }

      continue
    }

    var reason: Text = "support_ends"
    if @lasts(machine, pupil.graduation_year) { reason = "graduation" }
    if pupil.has_left { reason = "left" }
    may_be_out = not pupil.has_gone(@this_year()) and @lasts(machine, @this_year())
    lines.push("{pupil.number} {machine.tag} {reason} {not may_be_out}")
  }

  lines
}

fn PlainDistrict.is_doubtful(self, machine: Machine) -> Bool {
  holder_has_gone =
    @pupils.any((number, pupil) => { number == machine.holder and pupil.has_gone(@this_year()) })

  machine.status == "in_repair" or machine.wear > @max_wear or holder_has_gone
}

// Buys laptops that last two years, one at a time, until each of five years has enough.
pub fn PlainDistrict.to_buy(self, enrollment: Str, treatment: Str) -> List<Text> {
  var bought_in = List<Int>(), lines = List<Text>(), students = 0
  for year in @this_year()..@this_year() + 5 {
    recorded = @pupils.count((_, pupil) => pupil.is_in_school(year))
    if enrollment == "recorded" or recorded > students { students = recorded }
    lasting = @machines.filter(machine => {
      is_held_early = @pupils.get(machine.holder) is some(pupil) and pupil.is_newcomer(year)
      machine.status != "retired" and @lasts(machine, year) and not is_held_early
    })

    doubtful = lasting.count(machine => @is_doubtful(machine))
    owned = if treatment == "left_out" { lasting.size - doubtful } else { lasting.size }
    while owned + bought_in.count(then => year - then < 2) < students { bought_in.push(year) }
    lines.push("{year} {students} {owned} {doubtful} {bought_in.count(then => then == year)}")
  }

  lines
}

// Returns the lines of the plan for one school, or for all of them. A missing field is "-".
pub fn PlainDistrict.plan(self, school: Text?, year: Int, by: Date) -> List<Text> {
  var pool = @machines.filter(machine => {
    comes_back = @pupils.get(machine.holder) is some(pupil) and pupil.graduation_year < year
    (machine.status == "spare" or comes_back) and not @is_doubtful(machine)
  })

  var lines = List<Text>()
  for pupil in @queue() {
    held = @held_by(pupil.number)
    is_served = held is some(machine) and machine.wear <= @max_wear and @lasts(machine, year)
    if is_served or not pupil.is_in_school(year) { continue }

    var gets: Text = "- - - -"
    if @choose(pool, pupil, year) is some(chosen) {
      pool.retain(machine => machine.tag != chosen.tag)
      reinstall = @software(chosen, @today) != "fresh" or @software(chosen, by) != "fresh"
      holder: Text = if chosen.status == "issued" { chosen.holder } else { "-" }
      gets = "{chosen.tag} {@lasts(chosen, pupil.graduation_year)} {reinstall} {holder}"
    }

    if school is none or school == pupil.school {
      lines.push("{pupil.number} {pupil.school} {held?.tag else "-"} {gets}")
    }
  }

  lines.sorted()
}
