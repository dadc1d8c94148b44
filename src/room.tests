import server/scenarios { Reply, TestClient }
import ./scenes {
  add_school, enroll, logged_in, mark_left, post_roll, roll, RollEntry, send, with_server,
  with_two_schools,
}

fn batch(first: Int) -> List<Text> { List.filled_by(1000, i => "S{first + i}") }

fn enroll_all(office: TestClient, school: Str, numbers: [Text]) -> Reply {
  post_roll(office, school, numbers.map(number => RollEntry { number, graduation_year: 2031 }))
}

test "an office can't fill the district by enrolling and sending in turn" with scenarios {
  set_time_limit(5m)
  with_two_schools((ada, middle, high) => {
    west = add_school(ada, "west")
    for first in 0..50_000 by 1000 {
      expect enroll_all(middle, "middle", batch(first)).status() == 204
      to = if first < 25_000 { "high" } else { "west" }
      expect send(middle, "middle", to, batch(first)).status() == 204
    }

    expect send(middle, "middle", "high", ["1"]).text_at("error") == "roll_full"
    expect roll(middle, "middle") == ["1", "2", "3", "4"]
    expect enroll(middle, "middle", [("6", 2031)]).status() == 204

    // A student who is passed along still counts toward the first school's limit, and no other's.
    expect send(high, "high", "west", ["S0"]).status() == 204
    expect send(high, "high", "middle", ["5"]).status() == 204
    expect send(middle, "middle", "west", ["5"]).status() == 204
    expect send(middle, "middle", "high", ["1"]).status() == 409

    // Each of these makes room for one more.
    expect send(west, "west", "middle", ["S0"]).status() == 204
    expect enroll(high, "high", [("S1", 2031)]).status() == 204
    expect high.delete("/schools/high/students/S2").status() == 204
    expect send(middle, "middle", "high", ["1", "2", "3", "4"]).status() == 409
    expect send(middle, "middle", "high", ["1", "2", "3"]).status() == 204

    expect send(ada, "middle", "high", ["4"]).status() == 204
  })
}

fn is_full(reply: Reply) -> Bool {
  reply.status() == 409 and reply.text_at("error") == "roll_full"
}

test "students who were sent to a school don't count toward its limit until it posts them"
    with scenarios {
  set_time_limit(5m)
  with_server(() => {
    ada = logged_in("ada")
    (middle, high) = (add_school(ada, "middle"), add_school(ada, "high"))
    for first in 0..50_000 by 1000 {
      expect enroll_all(middle, "middle", batch(first)).status() == 204
      expect send(middle, "middle", "high", batch(first)).status() == 204
    }

    expect enroll_all(middle, "middle", ["1"]).status() == 204
    expect is_full(send(middle, "middle", "high", ["1"]))
    for first in 50_000..100_000 by 1000 {
      expect enroll_all(high, "high", batch(first)).status() == 204
    }

    expect is_full(enroll_all(high, "high", ["2"]))
    expect enroll(high, "high", [("S0", 2032)]).status() == 204

    // That makes 50,001 who count, so it takes two deletions to make room for one.
    for number in ["S50000", "S50001"] {
      expect is_full(enroll_all(high, "high", ["2"]))
      expect high.delete("/schools/high/students/{number}").status() == 204
    }

    expect is_full(enroll_all(high, "high", ["2", "S1"]))
    expect enroll_all(high, "high", ["2"]).status() == 204

    // A takeover adds someone too.
    mark_left(middle, "middle", "1")
    expect is_full(enroll_all(high, "high", ["1"]))

    // One who is sent back counts again.
    expect send(high, "high", "middle", ["2", "S50002"]).status() == 204
    expect send(middle, "middle", "high", ["2"]).status() == 204
    expect is_full(enroll_all(high, "high", ["1", "3"]))
    expect enroll_all(high, "high", ["1"]).status() == 204
    expect enroll_all(ada, "high", ["3"]).status() == 204
  })
}
