import tasks
import server/scenarios { kill, start, TestClient }
import ./replies { bodies_at, status_and_field }
import ./scenes {
  add_school, add_technician, enroll, enroll_from, hand_in, mark_left, pickups, roll, send,
  with_two_schools,
}
import ./steps { LongRun, other_than, send_pupils, take_step, with_plain_district }

test "students move at once, and their laptops go on the new school's list" with scenarios {
  with_two_schools((ada, middle, high) => {
    forecast = ada.get("/purchases").body
    expect send(middle, "middle", "high", ["1", "3"]).status() == 204
    expect roll(middle, "middle") == ["2", "4"] and roll(high, "high") == ["1", "3", "5"]
    expect high.get("/schools/high/students").json_at("students.0")
      == `{"number":"1","graduation_year":2031,"has_left":false,"laptop":"A"}`
    expect ada.get("/counts").body == `{"issued":2,"spare":1,"in_repair":0,"retired":0,"total":3}`
    expect ada.get("/purchases").body == forecast

    expect pickups(middle, "middle", 2027) == "" and pickups(high, "high", 2027) == ""
    expect pickups(high, "high", 2029) == "1 A support_ends"
    expect pickups(middle, "middle", 2029) == ""
  })
}

test "a school can't send or enroll a student that it has sent on" with scenarios {
  with_two_schools((_, middle, _) => {
    _ = send(middle, "middle", "high", ["1", "3"])
    expect status_and_field(send(middle, "middle", "high", ["1"])) == "400 students[0]"
    reply = enroll(middle, "middle", [("1", 2031)])
    expect reply.status() == 409 and reply.text_at("error") == "enrolled_elsewhere"
  })
}

test "if a number or the other school is refused, nobody moves" with scenarios {
  with_two_schools((_, middle, high) => {
    for second in ["5", "99", "2", "not a number"] {
      expect status_and_field(send(middle, "middle", "high", ["2", second])) == "400 students[1]"
    }

    for to in ["west", "middle", "Not A Name"] {
      expect status_and_field(send(middle, "middle", to, ["2"])) == "400 to"
    }

    for count in [0, 1001] {
      numbers = List.filled_by(count, i => "{i + 1}")
      expect status_and_field(send(middle, "middle", "high", numbers)) == "400 students"
    }

    expect roll(middle, "middle") == ["1", "2", "3", "4"] and roll(high, "high") == ["5"]
  })
}

test "only a school's own office or an admin sends its students on" with scenarios {
  with_two_schools((ada, _, high) => {
    for client in [high, add_technician(ada, "tess")] {
      expect send(client, "middle", "high", ["4"]).status() == 403
    }

    expect send(ada, "west", "high", ["4"]).status() == 404
    expect send(ada, "middle", "high", ["4"]).status() == 204
    expect high.get("/schools/high/students").json_at("students.0")
      == `{"number":"4","entry_year":2028,"graduation_year":2034,"has_left":false}`
  })
}

test "the plan and the handout follow a transfer, and one back outlasts a restart" with scenarios {
  with_two_schools((ada, middle, high) => {
    _ = send(middle, "middle", "high", ["1", "3"])
    _ = send(ada, "middle", "high", ["4"])
    plan = ada.get("/plan?school=high")
    expect plan.int_at("needed") == 2 and plan.int_at("waiting") == 1
    expect ada.get("/plan?school=middle").int_at("needed") == 0

    handout = ada.post("/schools/high/assignments", "")
    expect handout.int_at("assigned.size") == 1 and handout.int_at("waiting") == 1
    expect handout.text_at("assigned.0.student") == "5" and handout.text_at("assigned.0.tag") == "C"

    expect send(high, "high", "middle", ["1"]).status() == 204
    kill()
    start([])
    expect pickups(middle, "middle", 2029) == "1 A support_ends"
    expect pickups(high, "high", 2029) == "5 C graduation"
  })
}

type Absence = left | graduated | newcomer

test "a student who isn't attending is sent on only without a laptop" with scenarios {
  with_two_schools((ada, middle, high) => {
    match each(Absence.all) {
      :left => mark_left(middle, "middle", "2")
      :graduated => _ = enroll(middle, "middle", [("2", 2026)])
      :newcomer => _ = enroll_from(middle, "middle", "2", 2028, 2031)
    }

    reply = send(middle, "middle", "high", ["1", "2"])
    expect status_and_field(reply) == "409 students[1]" and reply.text_at("error") == "has_laptop"
    expect status_and_field(send(ada, "middle", "high", ["2"])) == "409 students[0]"
    expect status_and_field(send(middle, "middle", "high", ["2", "99"])) == "400 students[1]"
    expect roll(high, "high") == ["5"]

    _ = hand_in(ada, "B", "2", "spare")
    details = middle.get("/schools/middle/students").json_at("students.1")
    expect send(middle, "middle", "high", ["2"]).status() == 204
    expect high.get("/schools/high/students").json_at("students.0") == details
  })
}

test "of two transfers at once that share a student, one moves all and the other none"
    with scenarios {
  with_two_schools((ada, middle, high) => {
    west = add_school(ada, "west")
    transfers: List<(Text, List<Text>)> = [("high", ["1", "2"]), ("west", ["3", "2"])]
    replies = simulate(only: [], () => {
      tasks.map(transfers, ((to, numbers)) => send(middle, "middle", to, numbers))
    })

    rolls = [roll(middle, "middle"), roll(high, "high"), roll(west, "west")].map(it => it.join(" "))
    if replies[0].status() == 204 {
      expect status_and_field(replies[1]) == "400 students[1]" and rolls == ["3 4", "1 2 5", ""]
    } else {
      expect status_and_field(replies[0]) == "400 students[1]" and replies[1].status() == 204
      expect rolls == ["1 4", "5", "2 3"]
    }
  })
}

test "whatever fails, a transfer moves all or none, and can be retried" with scenarios {
  with_two_schools((_, middle, high) => {
    keyed = middle.with_header("idempotency-key", "moving-up")
    reply = simulate(() => send(keyed, "middle", "high", ["1", "3"]))
    at_high = roll(high, "high")
    expect at_high == ["1", "3", "5"] or (at_high == ["5"] and reply.end is not :status(204))

    expect send(keyed, "middle", "high", ["1", "3"]).status() == 204
    expect roll(middle, "middle") == ["2", "4"] and roll(high, "high") == ["1", "3", "5"]
  })
}

// Returns what the district's reports say, with no word of any student's school.
fn apart_from_schools(ada: TestClient, this_year: Int) -> List<Text> {
  var lines = List<Text>()
  for school in ["north", "south"] {
    for (path, list) in [("students", "students"), ("collections/{this_year + 1}", "laptops")] {
      lines += bodies_at(ada.get("/schools/{school}/{path}"), list)
    }
  }

  reports = ["/counts", "/laptops", "/purchases", "/purchases?doubtful=left_out&enrollment=steady"]
  plan = ada.get("/plan?school_year={this_year + 1}").body.replace("south", "north")
  lines.sorted() + reports.map(path => ada.get(path).body) + [plan]
}

// This compares the server's replies before and after, and doesn't look at the model's.
test "a transfer changes nothing but its students' school" (steps: LongRun) with scenarios {
  set_time_limit(5m)
  with_plain_district((ada, plain) => {
    for chunk in steps.chunks(16) {
      for step in chunk { take_step(edit ada, edit plain, step) }
      before = apart_from_schools(ada, plain.this_year())
      for pupil in plain.pupils.values() {
        send_pupils(ada, edit plain, pupil.school, other_than(pupil.school), [pupil.number])
      }

      expect apart_from_schools(ada, plain.this_year()) == before
    }
  })
}
