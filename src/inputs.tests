// Tests that no route acts on a request while ignoring a part of it.
import json
import server/scenarios { fill_in_path, served_routes }
import ./scenes { enroll, with_district }

type Name = school_year | other(Text)
type Value = this_year | next_year | empty | other(Text)
type Body = absent | no_fields | field(Name, Value) | other(Text)

fn Name.spelled(self) -> Text {
  match self {
    :school_year => "school_year"
    :other(text) => text
  }
}

fn Value.spelled(self) -> Text {
  match self {
    :this_year => "2027"
    :next_year => "2028"
    :empty => ""
    :other(text) => "{text}x"  // so that it's never a year
  }
}

fn Body.spelled(self) -> Text {
  match self {
    :absent => ""
    :no_fields => `{}`
    :field(name, value) => json.object().put(name.spelled(), value.spelled()).finish()
    :other(text) => text
  }
}

// Returns the year that a request asks for, or none if any part of it means nothing.
fn year_asked_for(query: [(Name, Value)], body: Str) -> Int? {
  if not body.is_empty() and body.bytes.filter(byte => not " \t\r\n".has(byte)) != `{}`.bytes {
    return none
  }

  match query {
    [] => 2027
    [(name, :this_year)] if name.spelled() == "school_year" => 2027
    [(name, :next_year)] if name.spelled() == "school_year" => 2028
    else => none
  }
}

// A longer query would almost always be refused for its first mistake.
type Query = List<(Name, Value)> where it.size <= 2

test "a laptop is issued exactly when all of the request is understood, and for the year in it" (
  query: Query,
  body: Body,
  is_handout: Bool,
) with scenarios {
  set_time_limit(5m)
  with_district([("A", "2030-06-30")], ada => {
    _ = enroll(ada, "north", [("1", 2030)])
    (path, loan) = if is_handout {
      ("/schools/north/assignments", "assigned.0.")
    } else {
      ("/students/1/assignment", "")
    }

    pairs = query.map(((name, value)) => {
      "{name.spelled().percent_encode()}={value.spelled().percent_encode()}"
    })

    reply = ada.post("{path}?{pairs.join("&")}", body.spelled())
    if year_asked_for(query, body.spelled()) is some(year) {
      expect reply.int_at("{loan}first_year") == year
    } else {
      expect reply.status() == 400 and ada.get("/counts").int_at("issued") == 0
    }
  })
}

// The names that README.md gives each route's query. Any route that's in neither of these lists has
// to refuse every name, so a new one can't ignore its query unnoticed.
table names_known_to(route: Str) -> Str {
  "GET /laptops"                      => "status from limit"
  "GET /purchases"                    => "years life enrollment doubtful"
  "GET /reinstalls"                   => "by from limit"
  "GET /schools/:school/students"     => "from limit"
  "POST /schools/:school/assignments" => "school_year"
  "POST /students/:number/assignment" => "school_year"
  else                                => ""
}

const takes_no_query: List<Text> = [
  "GET /healthz",
  "POST /login",
  "POST /logout",
  "POST /password",
  "GET /staff",
  "POST /staff",
  "DELETE /staff/:id",
  "GET /policy",
  "PATCH /policy",
  "GET /schools",
  "PUT /schools/:school",
  "POST /schools/:school/students",
  "DELETE /schools/:school/students/:number",
  "GET /schools/:school/collections/:year",
  "GET /models",
  "PUT /models/:model",
  "GET /images",
  "PUT /images/:image",
  "POST /images/:image/installations",
  "POST /images/:image/withdrawal",
  "POST /laptops",
  "GET /laptops/:tag",
  "PATCH /laptops/:tag",
  "POST /laptops/:tag/return",
  "GET /counts",
]

test "a route that takes a query refuses each name that it doesn't know" (drawn: Text)
    with scenarios {
  set_time_limit(5m)
  with_district([], ada => {
    routes = served_routes().map(((method, pattern)) => "{method} {pattern}")
    names = routes.flat_map(route => names_known_to(route).words().map(name => copy name)) + [drawn]
    for (method, pattern) in served_routes() {
      route = "{method} {pattern}"
      if takes_no_query.has(route) { continue }

      for name in Set.of(names) {
        if names_known_to(route).words().has(name) { continue }
        reply = ada.call(method, "{fill_in_path(pattern, ["1"])[0]}?{name.percent_encode()}=1", "")
        expect reply.status() == 400
        expect (json.parse(reply.body).at("field").opt_text() else "") == name
      }
    }
  })
}
