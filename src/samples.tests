// Helpers for the tests that need no server.
import time { Date }
import ./state { Image, Installation, Laptop, Model, School, State }

pub fn date(text: Str) -> Date { Date.parse(text) else panic("a test's date is valid") }

pub const today = Date { year: 2027, month: 3, day: 1 }

// Returns a district with the school "north", and a fresh spare for each tag and end of support.
pub fn district(spares: [(Str, Str)]) -> State {
  var state = State {}
  state.schools.put("north", School { title: "North" })
  state.images.put("fresh", Image { released: today })
  software = Installation { image: "fresh", date: today }
  for (tag, support_ends) in spares {
    state.models.put(support_ends, Model { support_ends: date(support_ends) })
    state.laptops.put(tag, Laptop { model: support_ends, battery_wear: 0, software })
  }

  state
}
