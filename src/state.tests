// These tests break each rule in `State.rules` on purpose. The routes never do, so nothing else
// would notice if a rule were weakened or removed.

// Returns the name of the rule that this edit breaks.
fn broken_by(make_edit: fn(edit State)) -> Text? {
  var before = State {}
  before.models.put("long", Model { support_ends: Date { year: 2031, month: 6, day: 30 } })
  before.schools.put("north", School { title: "North" })
  before.laptops.put("A", Laptop { model: "long", battery_wear: 0 })
  var after = copy before, tx = saved_state.fake_tx("ada", Moment.epoch())
  make_edit(edit after)
  saved_state.run_rules(before, after, edit tx)
  tx.broken_rule.map(rule => "{rule.text()}")
}

expect broken_by(state => state.models.remove("long")) == "a model is never removed"
expect broken_by(state => state.schools.remove("north")) == "a school is never removed"

expect broken_by(state => state.offices.put("bo", "west"))
  == "an office belongs to a recorded school"

expect broken_by(state => state.laptops.remove("A")) == "a laptop is never removed"

expect broken_by(state => state.laptops.put("B", Laptop { model: "unknown", battery_wear: 0 }))
  == "a laptop's model is recorded"
