// Runs the built server with as many laptops and students as it allows, all in one school, and
// kills it partway through. It prints how long each of the large requests took.
import exec
import json { Json }
import settings
import time
import unix
import web

const size = 200_000
const batch = 1000
const model_count = 20
const max_enrolled = 50_000
const max_sent = 50_000

data Login is Json { name: Text, password: Text }
data Session is Json { token: Text }
data Student is Json { number: Text, graduation_year: Int, has_left: Bool = false }

// Starts the server, and waits until it says that it's ready.
fn start() -> exec.Child {
  program = settings.program("PROGRAM") else panic("PROGRAM isn't set")
  options = exec.Start {
    output: :pipe,
    error: :inherit,
    overrides: exec.any_environment(),
    settings: [
      exec.EnvVar { name: "ADMIN_NAME", value: "ada" },
      exec.EnvVar { name: "ADMIN_PASSWORD", value: "a long password" },
    ],
  }

  :started(server) = exec.start(program, options) else panic("the server didn't start")
  if Exec.stream(server, :output)?.next() is none { panic("the server didn't start") }
  server
}

// Fails unless the server answers with a 2xx.
fn send(api: web.Client, method: Str, path: Url, body: Str) {
  _ = api.request(path, web.Request { method, body: :bytes("application/json", body) })
}

fn timed(api: web.Client, method: Str, path: Url) -> json.Doc {
  began = Clock.monotonic()
  response = api.request(path, web.Request { method, max_body: 64 << 20 })
  Console.print("{method} {Str(path)}: {Clock.monotonic() - began}")
  json.parse(response.body)
}

fn logged_in(name: Str) -> web.Client {
  url = settings.url("URL") else panic("URL isn't set")
  var api = web.Client { site: web.site(url) }
  login = Login { name, password: "a long password" }
  token = api.post_json<Session>("/login", json.encode(login)).token
  api.auth = web.bearer_from_secret(copy token, url)
  api
}

// Scattering the tags mixes the models, so that the spares aren't already in order of expiry.
fn code(at: Int) -> Text { (at * 7919 % size).zero_pad(32) }

fn roll(first: Int, count: Size, this_year: Int) -> Text {
  students = List.filled_by(count, i => Student {
    number: code(first + i),
    graduation_year: this_year + i % 8,
  })

  json.object().put("students", students).finish()
}

// Returns the status of a refusal, or none if the students were saved.
fn enroll_at_north(api: web.Client, body: Str) -> Text? {
  send(api, "POST", "/schools/north/students", body) catch refusal { return "{refusal.code}" }
  none
}

// North's office enrolls as many students as it can, which has to leave room for south's.
fn flood(api: web.Client, office: web.Client, this_year: Int) {
  var enrolled = 0
  while enrolled < size and enroll_at_north(office, roll(enrolled, batch, this_year)) is none {
    enrolled += batch
  }

  send(api, "PUT", "/schools/south", `{"title":"South"}`)
  send(
    api,
    "POST",
    "/schools/south/students",
    `{"students":[{"number":"S","graduation_year":9999}]}`,
  )
  send(api, "DELETE", "/schools/south/students/S", "")
  if enrolled != max_enrolled or enroll_at_north(office, roll(enrolled, 1, this_year)) != "409" {
    panic("an office wasn't stopped exactly at its limit")
  }
}

fn fill(api: web.Client, this_year: Int) {
  send(api, "PUT", "/images/fresh", json.object().put("released", time.date(Clock.now())).finish())
  for model in 0..model_count {
    support_ends = "{this_year + 1 + model % 7}-01-{10 + model}"
    send(api, "PUT", "/models/m{model}", json.object().put("support_ends", support_ends).finish())
  }

  for first in 0..size by batch {
    codes = List.filled_by(batch, i => code(first + i))
    model = "m{first / batch % model_count}"
    send(api, "POST", "/laptops", json.object().put("model", model).put("tags", codes).finish())
    send(api, "POST", "/images/fresh/installations", json.object().put("tags", codes).finish())
    send(api, "POST", "/schools/north/students", roll(first, batch, this_year))
  }
}

// Nearly every student and laptop is in next year's plan.
fn change_over(api: web.Client, year: Int) {
  plan = timed(api, "GET", "/plan?school_year={year}&limit={batch}")
  forecast = timed(api, "GET", "/purchases?doubtful=left_out").at("years").item(1)
  needed = forecast.at("students").int()
  if plan.at("needed").int() != needed
      or plan.at("waiting").int() != needed - forecast.at("laptops").int() {
    panic("the plan and the forecast disagree")
  }

  handout = timed(api, "POST", "/assignments?school_year={year}")
  if handout.at("waiting").int() != needed - batch { panic("the district didn't get a full batch") }

  var planned = Map<Text, Text?>(), compared = 0
  for line in plan.at("students").items() {
    planned[line.at("student").text()] = line.at("tag").opt_text()
  }

  for loan in handout.at("assigned").items() {
    tag = planned.get(loan.at("student").text()) else continue
    if tag != loan.at("tag").text() { panic("the handout doesn't follow the plan") }
    compared += 1
  }

  if compared == 0 { panic("nobody on the plan's first page was served") }
}

// North's office sends its students south in full batches, until it's stopped.
fn send_south(api: web.Client, office: web.Client, year: Int) {
  forecast = api.request("/purchases", web.Request {}).body
  began = Clock.monotonic()
  var sent = 0
  while sent < size {
    numbers = List.filled_by(batch, i => code(sent + i))
    form = json.object().put("to", "south").put("students", numbers).finish()
    send(office, "POST", "/schools/north/transfers", form) catch refusal {
      if "{refusal.code}" == "409" { break }
      fail refusal
    }

    sent += batch
  }

  Console.print("{sent / batch} transfers: {Clock.monotonic() - began}")
  if sent != max_sent {
    panic("an office's transfers weren't stopped exactly at its limit")
  }

  if api.request("/purchases", web.Request {}).body != forecast {
    panic("a transfer changed the forecast")
  }

  if timed(api, "GET", "/schools/south/collections/{year}").at("laptops").items().count() == 0 {
    panic("no laptop went south with its student")
  }
}

// Saving an image that no laptop has reads them all, and an empty list reads all that are issued.
fn replace_image(api: web.Client) {
  send(api, "PUT", "/images/unused", `{"released":"2025-01-01"}`)
  send(api, "PUT", "/images/unused", `{"released":"2025-01-02"}`)
  if timed(api, "GET", "/reinstalls/issued").at("laptops").items().count() != 0 {
    panic("a laptop is listed before its image is withdrawn")
  }

  send(api, "POST", "/images/fresh/withdrawal", "")
  if timed(api, "GET", "/reinstalls/issued?limit={batch}").at("laptops").items().count() != batch {
    panic("the laptops with a withdrawn image don't fill a page")
  }
}

fn main() {
  var server = start()
  api = logged_in("ada")
  this_year = timed(api, "GET", "/policy").at("school_year").int()
  send(api, "PUT", "/schools/north", `{"title":"North"}`)
  account = `{"name":"olga","password":"a long password","role":"office","school":"north"}`
  send(api, "POST", "/staff", account)
  office = logged_in("olga")
  flood(api, office, this_year)
  fill(api, this_year)
  if enroll_at_north(office, roll(0, batch, this_year)) is not none {
    panic("an office can't correct a roll that's over its limit")
  }

  _ = timed(api, "POST", "/students/{0.zero_pad(32)}/assignment")
  handout = timed(api, "POST", "/schools/north/assignments")
  issued = batch + 1
  if handout.at("waiting").int() != size - issued { panic("a full batch wasn't assigned") }

  _ = exec.stop(server, :kill, 0s)
  server = start()
  counts = timed(api, "GET", "/counts")
  if counts.at("issued").int() != issued or counts.at("total").int() != size {
    panic("a laptop or a loan is lost")
  }

  collection = timed(api, "GET", "/schools/north/collections/{this_year}")
  if collection.at("laptops").items().count() != issued {
    panic("a graduate's laptop isn't listed")
  }

  reinstalls = timed(api, "GET", "/reinstalls")
  if reinstalls.at("spares").items().count() != 0 { panic("a fresh spare is listed as stale") }
  forecast = timed(api, "GET", "/purchases?years=50&enrollment=steady")
  if forecast.at("years").item(0).at("purchases").int() != 0 {
    panic("this year needs no purchases")
  }

  left_out = timed(api, "GET", "/purchases?years=50&doubtful=left_out").at("years").item(0)
  if left_out.at("laptops").int() != size or left_out.at("doubtful").int() != 0 {
    panic("a sound laptop is left out as doubtful")
  }

  change_over(api, this_year + 1)
  send_south(api, office, this_year)
  replace_image(api)

  // On Windows, :term is a kill.
  stopped = exec.stop(server, :term, 30s)
  if stopped is not :exited(0) and Process.system() is not :windows {
    panic("the server didn't stop cleanly")
  }
}
