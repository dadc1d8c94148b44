// Tests of bad queries and bodies. No route may act on a request while ignoring a part of it.
import json
import server/scenarios { fill_in_path, served_routes, TestClient }
import ./replies { lines_at }
import ./scenes {
  add_laptops, assign, assign_for, enroll, with_changeover, with_district, with_one_loan,
}

type Scope = student | school | district
type Name = school_year | other(Text)
type Value = this_year | next_year | empty | other(Text)
type Body = absent | no_fields | field(Name, Value) | other(Text)

fn Name.spelled(self) -> Text {
  match self {
    :school_year => "school_year"
    :other(text) => text
  }
}

fn Value.spelled(self) -> Text {
  match self {
    :this_year => "2027"
    :next_year => "2028"
    :empty => ""
    :other(text) => "{text}x"  // so that it's never a year
  }
}

fn Body.spelled(self) -> Text {
  match self {
    :absent => ""
    :no_fields => `{}`
    :field(name, value) => json.object().put(name.spelled(), value.spelled()).finish()
    :other(text) => text
  }
}

// Returns the year that a request asks for, or none if any part of it means nothing.
fn year_asked_for(query: [(Name, Value)], body: Str) -> Int? {
  if not body.is_empty() and body.bytes.filter(byte => not " \t\r\n".has(byte)) != `{}`.bytes {
    return none
  }

  match query {
    [] => 2027
    [(name, :this_year)] if name.spelled() == "school_year" => 2027
    [(name, :next_year)] if name.spelled() == "school_year" => 2028
    else => none
  }
}

// A longer query would almost always be refused for its first mistake.
type Query = List<(Name, Value)> where it.size <= 2

test "a laptop is issued exactly when all of the request is understood, and for the year in it" (
  query: Query,
  body: Body,
  scope: Scope,
) with scenarios {
  set_time_limit(5m)
  with_district([("A", "2030-06-30")], ada => {
    _ = enroll(ada, "north", [("1", 2030)])
    (path, loan) = match scope {
      :student => ("/students/1/assignment", "")
      :school => ("/schools/north/assignments", "assigned.0.")
      :district => ("/assignments", "assigned.0.")
    }

    pairs = query.map(((name, value)) => {
      "{name.spelled().percent_encode()}={value.spelled().percent_encode()}"
    })

    reply = ada.post("{path}?{pairs.join("&")}", body.spelled())
    if year_asked_for(query, body.spelled()) is some(year) {
      expect reply.int_at("{loan}first_year") == year
    } else {
      expect reply.status() == 400 and ada.get("/counts").int_at("issued") == 0
    }
  })
}

// The names that README.md gives each route's query. Any route that's in neither of these lists has
// to refuse every name, so a new one can't ignore its query unnoticed.
table names_known_to(route: Str) -> Str {
  "GET /laptops"                      => "status from limit"
  "GET /plan"                         => "school_year school by from limit"
  "GET /purchases"                    => "years life enrollment doubtful"
  "GET /reinstalls"                   => "by from limit"
  "GET /reinstalls/issued"            => "from limit"
  "GET /schools/:school/students"     => "from limit"
  "POST /assignments"                 => "school_year"
  "POST /schools/:school/assignments" => "school_year"
  "POST /students/:number/assignment" => "school_year"
  else                                => ""
}

const ignores_its_query: List<Text> = [
  "GET /healthz",
  "POST /login",
  "POST /logout",
  "POST /password",
  "GET /staff",
  "POST /staff",
  "DELETE /staff/:id",
  "GET /policy",
  "GET /schools",
  "GET /schools/:school/collections/:year",
  "GET /models",
  "GET /images",
  "GET /laptops/:tag",
  "GET /counts",
]

test "a route that takes a query refuses each name that it doesn't know" (drawn: Text)
    with scenarios {
  set_time_limit(5m)
  with_district([], ada => {
    routes = served_routes().map(((method, pattern)) => "{method} {pattern}")
    names = routes.flat_map(route => names_known_to(route).words().map(name => copy name)) + [drawn]
    for (method, pattern) in served_routes() {
      route = "{method} {pattern}"
      if ignores_its_query.has(route) { continue }

      for name in Set.of(names) {
        if names_known_to(route).words().has(name) { continue }
        reply = ada.call(method, "{fill_in_path(pattern, ["1"])[0]}?{name.percent_encode()}=1", "")
        expect reply.status() == 400
        expect (json.parse(reply.body).at("field").opt_text() else "") == name
      }
    }
  })
}

test "a return's status in the query is refused, and so is a withdrawal that names tags"
    with scenarios {
  with_district([("A", "2031-06-30"), ("J", "2032-06-30")], ada => {
    _ = enroll(ada, "north", [("1", 2027)])
    expect assign(ada, "1").text_at("tag") == "A"
    refusal = ada.post("/laptops/A/return?status=in_repair", `{"student":"1"}`)
    expect refusal.status() == 400 and refusal.text_at("field") == "status"
    expect ada.get("/laptops/A").text_at("status") == "issued"

    expect ada.post("/images/fresh/withdrawal", `{"tags":["A"]}`).status() == 400
    expect ada.get("/laptops/J").json_at("is_ready") == "true"
  })
}

// A request that works for each write that takes no query, apart from those for accounts.
const writes: List<(Text, Text, Text)> = [
  ("PUT", "/schools/north", `{"title":"Renamed"}`),
  ("PATCH", "/policy", `{"year_end":{"month":7,"day":1}}`),
  ("POST", "/schools/north/students", `{"students":[{"number":"3","graduation_year":2030}]}`),
  ("DELETE", "/schools/north/students/2", `{}`),
  ("PUT", "/schools/south", `{"title":"South"}`),
  ("POST", "/schools/north/transfers", `{"to":"south","students":["3"]}`),
  ("PUT", "/models/new", `{"support_ends":"2035-06-30"}`),
  ("PUT", "/images/new", `{"released":"2027-03-01"}`),
  ("POST", "/images/new/installations", `{"tags":["A"]}`),
  ("POST", "/images/new/withdrawal", `{}`),
  ("POST", "/laptops", `{"model":"new","tags":["B"]}`),
  ("PATCH", "/laptops/B", `{"battery_wear":5}`),
  ("POST", "/laptops/A/return", `{"student":"1"}`),
]

fn records(ada: TestClient) -> List<Text> {
  ["/schools", "/policy", "/schools/north/students", "/models", "/images", "/laptops"].map(
    path => ada.get(path).body
  )
}

// Returns a copy of the body for each object in it, with an unknown field added to that object.
fn with_stray_field(body: Str, value: Str) -> List<Text> {
  var bodies = List<Text>()
  for at, byte in body.bytes {
    if byte != '}' { continue }
    comma = if body[at - 1] == '{' { "" } else { "," }
    bodies.push("{body[..at]}{comma}\"stray\":{value}{body[at..]}")
  }

  bodies
}

test "a write with a name or a body that it would ignore changes nothing" with scenarios {
  with_district([("A", "2031-06-30")], ada => {
    _ = enroll(ada, "north", [("1", 2030), ("2", 2030)])
    expect assign(ada, "1").status() == 201
    for (method, path, body) in writes {
      before = records(ada)
      refusal = ada.call(method, "{path}?stray", body)
      expect refusal.status() == 400 and refusal.text_at("field") == "stray"
      for other in with_stray_field(body, "1")
          + with_stray_field(body, "null")
          + ["[]", "null", "x", "{body}{body}"] {
        expect ada.call(method, path, other).status() == 400
      }

      expect records(ada) == before
      expect ada.call(method, path, body).status() is 200 | 201 | 204
      expect records(ada) != before
    }
  })
}

test "a read that takes no query still ignores one, and so does signing out" with scenarios {
  with_district([], ada => {
    expect ada.get("/counts?school=north").status() == 200
    expect ada.post("/logout?everywhere=1", `{"everywhere":true}`).status() == 204
  })
}

test "an unknown school is refused ahead of a year that's too far off" with scenarios {
  with_one_loan((ada, _, _) => {
    expect ada.post("/schools/nowhere/assignments?school_year=2030", "").status() == 404
    expect ada.get("/plan?school=nowhere&school_year=2030").status() == 404
    too_far = ada.post("/schools/middle/assignments?school_year=2030", "")
    expect too_far.status() == 400 and too_far.text_at("field") == "school_year"
  })
}

test "a year that's misplaced, misspelt or empty is refused, and isn't taken for this one"
    with scenarios {
  with_district([("A", "2027-06-30")], ada => {
    _ = enroll(ada, "north", [("1", 2028)])
    for path in ["/students/1/assignment", "/schools/north/assignments", "/assignments"] {
      for (query, body, field) in [
        ("", `{"school_year":2028}`, "school_year"),
        ("?year=2028", "", "year"),
        ("?school_year=", "", "school_year"),
      ] {
        refusal = ada.post("{path}{query}", body)
        expect refusal.status() == 400 and refusal.text_at("field") == field
      }
    }

    expect ada.get("/laptops/A").text_at("status") == "spare"

    next_year = assign_for(ada, "1", 2028)
    expect next_year.status() == 409 and next_year.text_at("error") == "none_ready"
    loan = ada.post("/students/1/assignment", `{}`)
    expect loan.status() == 201 and loan.text_at("tag") == "A" and loan.int_at("first_year") == 2027
  })
}

test "an assignment's body can only be empty, or an object with no fields" with scenarios {
  with_district([("A", "2030-06-30"), ("B", "2030-06-30")], ada => {
    _ = enroll(ada, "north", [("1", 2030), ("2", 2030)])
    for path in ["/students/1/assignment", "/schools/north/assignments", "/assignments"] {
      for body in [" ", "null", "[]", "2028", `""`, `{"school_year":null}`, `{}{}`, `{`] {
        expect ada.post(path, body).status() == 400
      }

      expect ada.post(path, "school_year=2028", :form).status() == 400
    }

    expect ada.get("/counts").int_at("issued") == 0
    expect ada.post("/students/1/assignment", "\{ }\n").status() == 201
    expect ada.post("/schools/north/assignments", `{}`).int_at("assigned.size") == 1
  })
}

test "a misspelt name in a report's query is refused" with scenarios {
  with_district([("A", "2027-06-30")], ada => {
    for (path, field) in [
      ("/purchases?enrolment=steady", "enrolment"),
      ("/reinstalls?date=2028-01-01", "date"),
      ("/laptops?state=spare", "state"),
      ("/schools/north/students?limt=5", "limt"),
    ] {
      refusal = ada.get(path)
      expect refusal.status() == 400 and refusal.text_at("field") == field
    }
  })
}

test "an empty cursor, status or date in a query is as if it were left out" with scenarios {
  with_district([("A", "2027-06-30")], ada => {
    _ = add_laptops(ada, "2027-06-30", ["B"])
    expect lines_at(ada.get("/laptops?from="), "laptops", ["tag"]) == ["A", "B"]
    expect lines_at(ada.get("/laptops?status="), "laptops", ["tag"]) == ["A", "B"]
    expect lines_at(ada.get("/reinstalls?by=&from="), "spares", ["tag"]) == ["B"]
  })
}

test "the plan and the forecast refuse a bad query" with scenarios {
  with_changeover((ada, _) => {
    for query in [
      "school_year=2026", "school_year=2029", "year=2028", "school_year=", "school=", "by=soon",
      "limit=0",
    ] {
      refusal = ada.get("/plan?{query}")
      expect refusal.status() == 400 and refusal.text_at("field") == query.cut('=').0
    }

    for query in ["life=0", "doubtful=no", "doubtful="] {
      expect ada.get("/purchases?{query}").status() == 400
    }
  })
}
