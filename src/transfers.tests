import tasks
import server/scenarios { Reply, TestClient, kill, start }
import ./replies { lines_at, status_and_field }
import ./scenes {
  add_school, add_technician, assign, enroll, enroll_from, hand_in, logged_in, mark_left, pickups,
  post_roll, RollEntry, send, shelve, with_server,
}

// Runs a scene as the admin and the offices of middle and high. Students 1 to 4 are at middle,
// where 4 enters in 2028, and 5 is at high. Students 1 and 2 hold A and B, and C is a spare.
fn with_two_schools(scene: fn(TestClient, TestClient, TestClient)) {
  with_server(() => {
    ada = logged_in("ada")
    (middle, high) = (add_school(ada, "middle"), add_school(ada, "high"))
    _ = enroll(middle, "middle", [("1", 2031), ("2", 2031), ("3", 2032)])
    _ = enroll_from(middle, "middle", "4", 2028, 2034)
    _ = enroll(high, "high", [("5", 2028)])
    for (number, tag, last_year) in [("1", "A", 2029), ("2", "B", 2031)] {
      shelve(ada, tag, "{last_year}-06-30")
      expect assign(ada, number).text_at("tag") == tag
    }

    shelve(ada, "C", "2032-06-30")
    scene(ada, middle, high)
  })
}

fn roll(client: TestClient, school: Str) -> List<Text> {
  lines_at(client.get("/schools/{school}/students"), "students", ["number"])
}

test "students move at once, and their laptops go on the new school's list" with scenarios {
  with_two_schools((ada, middle, high) => {
    forecast = ada.get("/purchases").body
    expect send(middle, "middle", "high", ["1", "3"]).status() == 204
    expect roll(middle, "middle") == ["2", "4"] and roll(high, "high") == ["1", "3", "5"]
    expect high.get("/schools/high/students").json_at("students.0")
      == `{"number":"1","graduation_year":2031,"has_left":false,"laptop":"A"}`
    expect ada.get("/counts").body == `{"issued":2,"spare":1,"in_repair":0,"retired":0,"total":3}`
    expect ada.get("/purchases").body == forecast

    expect pickups(middle, "middle", 2027) == "" and pickups(high, "high", 2027) == ""
    expect pickups(high, "high", 2029) == "1 A support_ends"
    expect pickups(middle, "middle", 2029) == ""
  })
}

test "a school can't send or enroll a student that it has sent on" with scenarios {
  with_two_schools((_, middle, _) => {
    _ = send(middle, "middle", "high", ["1", "3"])
    expect status_and_field(send(middle, "middle", "high", ["1"])) == "400 students[0]"
    reply = enroll(middle, "middle", [("1", 2031)])
    expect reply.status() == 409 and reply.text_at("error") == "enrolled_elsewhere"
  })
}

test "if a number or the other school is refused, nobody moves" with scenarios {
  with_two_schools((_, middle, high) => {
    for second in ["5", "99", "2", "not a number"] {
      expect status_and_field(send(middle, "middle", "high", ["2", second])) == "400 students[1]"
    }

    for to in ["west", "middle", "Not A Name"] {
      expect status_and_field(send(middle, "middle", to, ["2"])) == "400 to"
    }

    for count in [0, 1001] {
      numbers = List.filled_by(count, i => "{i + 1}")
      expect status_and_field(send(middle, "middle", "high", numbers)) == "400 students"
    }

    expect roll(middle, "middle") == ["1", "2", "3", "4"] and roll(high, "high") == ["5"]
  })
}

test "only a school's own office or an admin sends its students on" with scenarios {
  with_two_schools((ada, _, high) => {
    for client in [high, add_technician(ada, "tess")] {
      expect send(client, "middle", "high", ["4"]).status() == 403
    }

    expect send(ada, "west", "high", ["4"]).status() == 404
    expect send(ada, "middle", "high", ["4"]).status() == 204
    expect high.get("/schools/high/students").json_at("students.0")
      == `{"number":"4","entry_year":2028,"graduation_year":2034,"has_left":false}`
  })
}

test "the plan and the handout follow a transfer, and one back outlasts a restart" with scenarios {
  with_two_schools((ada, middle, high) => {
    _ = send(middle, "middle", "high", ["1", "3"])
    _ = send(ada, "middle", "high", ["4"])
    plan = ada.get("/plan?school=high")
    expect plan.int_at("needed") == 2 and plan.int_at("waiting") == 1
    expect ada.get("/plan?school=middle").int_at("needed") == 0

    handout = ada.post("/schools/high/assignments", "")
    expect handout.int_at("assigned.size") == 1 and handout.int_at("waiting") == 1
    expect handout.text_at("assigned.0.student") == "5" and handout.text_at("assigned.0.tag") == "C"

    expect send(high, "high", "middle", ["1"]).status() == 204
    kill()
    start([])
    expect pickups(middle, "middle", 2029) == "1 A support_ends"
    expect pickups(high, "high", 2029) == "5 C graduation"
  })
}

type Absence = left | graduated | newcomer

test "a student who isn't attending is sent on only without a laptop" with scenarios {
  with_two_schools((ada, middle, high) => {
    match each(Absence.all) {
      :left => mark_left(middle, "middle", "2")
      :graduated => _ = enroll(middle, "middle", [("2", 2026)])
      :newcomer => _ = enroll_from(middle, "middle", "2", 2028, 2031)
    }

    reply = send(middle, "middle", "high", ["1", "2"])
    expect status_and_field(reply) == "409 students[1]" and reply.text_at("error") == "has_laptop"
    expect status_and_field(send(ada, "middle", "high", ["2"])) == "409 students[0]"
    expect status_and_field(send(middle, "middle", "high", ["2", "99"])) == "400 students[1]"
    expect roll(high, "high") == ["5"]

    _ = hand_in(ada, "B", "2", "spare")
    details = middle.get("/schools/middle/students").json_at("students.1")
    expect send(middle, "middle", "high", ["2"]).status() == 204
    expect high.get("/schools/high/students").json_at("students.0") == details
  })
}

test "of two transfers at once that share a student, one moves all and the other none"
    with scenarios {
  with_two_schools((ada, middle, high) => {
    west = add_school(ada, "west")
    transfers: List<(Text, List<Text>)> = [("high", ["1", "2"]), ("west", ["3", "2"])]
    replies = simulate(only: [], () => {
      tasks.map(transfers, ((to, numbers)) => send(middle, "middle", to, numbers))
    })

    rolls = [roll(middle, "middle"), roll(high, "high"), roll(west, "west")].map(it => it.join(" "))
    if replies[0].status() == 204 {
      expect status_and_field(replies[1]) == "400 students[1]" and rolls == ["3 4", "1 2 5", ""]
    } else {
      expect status_and_field(replies[0]) == "400 students[1]" and replies[1].status() == 204
      expect rolls == ["1 4", "5", "2 3"]
    }
  })
}

test "whatever fails, a transfer moves all or none, and can be retried" with scenarios {
  with_two_schools((_, middle, high) => {
    keyed = middle.with_header("idempotency-key", "moving-up")
    reply = simulate(() => send(keyed, "middle", "high", ["1", "3"]))
    at_high = roll(high, "high")
    expect at_high == ["1", "3", "5"] or (at_high == ["5"] and reply.end is not :status(204))

    expect send(keyed, "middle", "high", ["1", "3"]).status() == 204
    expect roll(middle, "middle") == ["2", "4"] and roll(high, "high") == ["1", "3", "5"]
  })
}

fn batch(first: Int) -> List<Text> { List.filled_by(1000, i => "S{first + i}") }

fn enroll_all(office: TestClient, school: Str, numbers: [Text]) -> Reply {
  post_roll(office, school, numbers.map(number => RollEntry { number, graduation_year: 2031 }))
}

test "an office can't fill the district by enrolling and sending in turn" with scenarios {
  set_time_limit(5m)
  with_two_schools((ada, middle, high) => {
    west = add_school(ada, "west")
    for first in 0..50_000 by 1000 {
      expect enroll_all(middle, "middle", batch(first)).status() == 204
      to = if first < 25_000 { "high" } else { "west" }
      expect send(middle, "middle", to, batch(first)).status() == 204
    }

    expect send(middle, "middle", "high", ["1"]).text_at("error") == "roll_full"
    expect roll(middle, "middle") == ["1", "2", "3", "4"]
    expect enroll(middle, "middle", [("6", 2031)]).status() == 204

    // A student who is passed along still counts toward the first school's limit, and no other's.
    expect send(high, "high", "west", ["S0"]).status() == 204
    expect send(high, "high", "middle", ["5"]).status() == 204
    expect send(middle, "middle", "west", ["5"]).status() == 204
    expect send(middle, "middle", "high", ["1"]).status() == 409

    // Each of these makes room for one more.
    expect send(west, "west", "middle", ["S0"]).status() == 204
    expect enroll(high, "high", [("S1", 2031)]).status() == 204
    expect high.delete("/schools/high/students/S2").status() == 204
    expect send(middle, "middle", "high", ["1", "2", "3", "4"]).status() == 409
    expect send(middle, "middle", "high", ["1", "2", "3"]).status() == 204

    expect send(ada, "middle", "high", ["4"]).status() == 204
  })
}

fn is_full(reply: Reply) -> Bool {
  reply.status() == 409 and reply.text_at("error") == "roll_full"
}

test "students who were sent to a school don't count toward its limit until it posts them"
    with scenarios {
  set_time_limit(5m)
  with_server(() => {
    ada = logged_in("ada")
    (middle, high) = (add_school(ada, "middle"), add_school(ada, "high"))
    for first in 0..50_000 by 1000 {
      expect enroll_all(middle, "middle", batch(first)).status() == 204
      expect send(middle, "middle", "high", batch(first)).status() == 204
    }

    expect enroll_all(middle, "middle", ["1"]).status() == 204
    expect is_full(send(middle, "middle", "high", ["1"]))
    for first in 50_000..100_000 by 1000 {
      expect enroll_all(high, "high", batch(first)).status() == 204
    }

    expect is_full(enroll_all(high, "high", ["2"]))
    expect enroll(high, "high", [("S0", 2032)]).status() == 204

    // That makes 50,001 who count, so it takes two deletions to make room for one.
    for number in ["S50000", "S50001"] {
      expect is_full(enroll_all(high, "high", ["2"]))
      expect high.delete("/schools/high/students/{number}").status() == 204
    }

    expect is_full(enroll_all(high, "high", ["2", "S1"]))
    expect enroll_all(high, "high", ["2"]).status() == 204

    // A takeover adds someone too.
    mark_left(middle, "middle", "1")
    expect is_full(enroll_all(high, "high", ["1"]))

    // One who is sent back counts again.
    expect send(high, "high", "middle", ["2", "S50002"]).status() == 204
    expect send(middle, "middle", "high", ["2"]).status() == 204
    expect is_full(enroll_all(high, "high", ["1", "3"]))
    expect enroll_all(high, "high", ["1"]).status() == 204
    expect enroll_all(ada, "high", ["3"]).status() == 204
  })
}
