// The routes for software images: their releases, withdrawals and installations.
import error
import json { Json }
import time { Date }
import server/http { Request, Response }
import server/verbs { Verbs }
import ./access { Technician }
import ./ids { Name }
import ./inputs { NoFields, NoQuery }
import ./readiness { Staleness }
import ./refusals
import ./sizes { Tags }
import ./state { database, Image, Installation, Policy, State }

pub fn add_routes(edit router: http.Router<Text>) {
  router.read("GET /images", list)
  router.write("PUT /images/:image", save)
  router.write("POST /images/:image/withdrawal", withdraw)
  router.write("POST /images/:image/installations", install)
}

data ImageView is Json { image: Text, released: Date, stale: Staleness? }
data ImageList is Json { images: List<ImageView> }

fn view(policy: Policy, name: Str, image: Image, today: Date) -> ImageView {
  ImageView {
    image: name,
    released: image.released,
    stale: readiness.staleness(policy, image, today),
  }
}

fn list(_: Technician, request: Request) -> ImageList {
  today = time.date(Clock.now())
  database.read(request, state => {
    rows = state.images.all().to_list()
    ImageList { images: rows.map(((name, image)) => view(state.policy, name, image, today)) }
  })
}

data ImageForm is Json { released: Date }

fn save(
  by: Technician,
  request: Request,
  image: Name,
  _query: NoQuery,
  form: ImageForm,
) -> Response {
  database.write(request, by.caller, (state, tx) => {
    // A mistyped year would keep the image fresh for years. The one day allows for time zones.
    today = time.date(tx.now)
    if time.days_between(today, form.released) > 1 {
      fail refusals.bad_field("released", "that date is in the future")
    }

    // A new release under an old name would make the laptops that have the old one look fresh.
    earlier = state.images.get(image)
    if earlier is some(known)
        and time.days_between(known.released, form.released) > 0
        and is_installed(state, image) {
      fail refusals.conflict_at(
        "released",
        "a laptop has that image, so give the new release its own name",
        code: "installed_earlier",
      )
    }

    saved = Image { released: form.released, is_withdrawn: earlier?.is_withdrawn else false }
    state.images.put(image, saved)
    http.json_of(if earlier is none { 201 } else { 200 }, view(state.policy, image, saved, today))
  })
}

fn is_installed(state: State, image: Str) -> Bool {
  claim result == any tag: Text {
    state.laptops.row(tag)?.software is some(software) and software.image == image
  }

  for row in state.laptops.all() {
    installation = row.value().software else continue
    if installation.image == image { return true }
  }

  false
}

fn withdraw(
  by: Technician,
  request: Request,
  image: Name,
  _query: NoQuery,
  body: http.Body,
  fields: http.Later<NoFields>,
) -> Response {
  inputs.require_no_fields(body, fields)
  database.write(request, by.caller, (state, tx) => {
    tx.allow_when_full()
    if not state.images.update(image, row => { row.is_withdrawn = true }) { fail error.not_found() }
    http.empty(204)
  })
}

data InstallationForm is Json { tags: Tags }
data Installed is Json { tags: Tags, stale: Staleness? }

// A stale image is recorded too. If it were refused, a laptop that now has it would still be listed
// with the fresh one that it replaced.
fn install(
  by: Technician,
  request: Request,
  image: Name,
  _query: NoQuery,
  form: InstallationForm,
) -> Response {
  database.write(request, by.caller, (state, tx) => {
    today = time.date(tx.now)
    stale = readiness.staleness(state.policy, error.found(state.images.get(image)), today)
    installation = Installation { image, date: today }
    for at, tag in form.tags {
      if not state.laptops.update(tag, laptop => { laptop.software = installation }) {
        fail refusals.bad_field("tags[{at}]", "that laptop isn't recorded")
      }
    }

    http.json_of(200, Installed { tags: form.tags, stale })
  })
}
