// A slow, plain model of the rules, which main.tests compares with the server. It calls none of the
// server's code. Its dates are text, which sorts as they do, and its school year is always 2027.

pub data Machine {
  tag: Text,
  model: Int,
  wear: Int = 0,
  image: Text = "",
  status: Text = "spare",
  holder: Text = "",
}

pub data PlainDistrict {
  support_ends: Map<Int, Text> = Map(),
  fresh_images: List<Text> = [],
  machines: List<Machine> = [],
  graduation_years: Map<Text, Int> = Map(),
}

fn PlainDistrict.expiry(self, machine: Machine) -> Text {
  @support_ends.get(machine.model) else panic("the test recorded every model")
}

fn PlainDistrict.lasts(self, machine: Machine, year: Int) -> Bool {
  @expiry(machine) >= "{year}-06-30"
}

// Returns the tag that the student is given, or the code of the refusal.
pub fn PlainDistrict.assign(edit self, number: Str) -> Text {
  graduation_year = @graduation_years.get(number) else return "not_found"
  if graduation_year < 2027 { return "not_attending" }
  if @machines.any(machine => machine.holder == number) { return "has_laptop" }

  ready = @machines.filter(
    machine => machine.status == "spare" and machine.wear <= 30 and @fresh_images.has(machine.image)
  )
  var fitting = ready.filter(machine => @lasts(machine, graduation_year))
  if fitting.is_empty() { fitting = ready.filter(machine => @lasts(machine, 2027)) }
  chosen = fitting.min_by(machine => (@expiry(machine), machine.wear, machine.tag))
    else return "none_ready"
  for edit machine in @machines {
    if machine.tag == chosen.tag {
      machine = Machine { ..machine, status: "issued", holder: number }
    }
  }

  chosen.tag
}

pub fn PlainDistrict.to_reinstall(self) -> List<Text> {
  @machines
    .filter(machine => machine.status == "spare" and not @fresh_images.has(machine.image))
    .map(machine => machine.tag)
}

pub fn PlainDistrict.to_collect(self, summer: Int) -> List<Text> {
  due = @machines.filter(machine => {
    @graduation_years.get(machine.holder) is some(year)
      and (year <= summer or not @lasts(machine, summer + 1))
  })

  due.map(machine => machine.tag)
}

// Buys laptops that last two years, one at a time, until each year has enough.
pub fn PlainDistrict.to_buy(self) -> List<Int> {
  var bought_in = List<Int>()
  for year in 2027..2032 {
    students = @graduation_years.count((_, graduation_year) => graduation_year >= year)
    owned = @machines.count(machine => machine.status != "retired" and @lasts(machine, year))
    while owned + bought_in.count(then => year - then < 2) < students { bought_in.push(year) }
  }

  List.filled_by(5, ahead => bought_in.count(year => year == 2027 + ahead))
}
