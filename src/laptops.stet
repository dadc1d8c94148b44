// The routes for the inventory of laptops.
import error
import json { Json }
import time { Date }
import server/http { Request, Response }
import server/verbs { Verbs }
import ./access { Technician }
import ./ids { Name, Tag }
import ./inputs { NoQuery, OnlyNamesOf }
import ./readiness { Defect, Staleness }
import ./refusals
import ./sizes { PageSize, Tags }
import ./state { database, Laptop, State, Status, Wear }

pub fn add_routes(edit router: http.Router<Text>) {
  router.read("GET /laptops", list)
  router.read("GET /laptops/:tag", show)
  router.write("POST /laptops", add)
  router.write("PATCH /laptops/:tag", change)
}

data LaptopView is Json {
  tag: Text,
  model: Text,
  support_ends: Date,
  battery_wear: Int,
  status: Status,
  student: Text?,
  image: Text?,
  installed: Date?,
  stale: Staleness?,
  defect: Defect?,
  is_ready: Bool,
}

fn view(state: State, tag: Str, laptop: Laptop, today: Date) -> LaptopView {
  claim result.is_ready == readiness.meets_standard(state, laptop, today)
  claim (result.stale is not none)
    == (laptop.status is :spare and not readiness.is_fresh(state, laptop, today))

  stale = readiness.staleness(state.policy, state.image_on(laptop), today)
  LaptopView {
    tag,
    model: laptop.model,
    support_ends: state.support_ends(laptop),
    battery_wear: laptop.battery_wear,
    status: laptop.status,
    student: laptop.loan?.student,
    image: laptop.software?.image,
    installed: laptop.software?.date,
    stale: if laptop.status is :spare { stale } else { none },
    defect: readiness.defect(state, laptop, today),
    is_ready: readiness.is_ready(state, laptop, today),
  }
}

data Wanted is http.Query { status: Status?, from: Text = "", limit: PageSize = 100 }
data LaptopPage is Json { laptops: List<LaptopView>, next: Text? }

fn list(
  _: Technician,
  request: Request,
  _names: OnlyNamesOf<Wanted>,
  wanted: Wanted,
) -> LaptopPage {
  today = time.date(Clock.now())
  database.read(request, state => {
    // This goes by tag, since a change of status mustn't move a laptop to another page.
    page = state.laptops.all().page(wanted.from, wanted.limit, (tag, laptop) => {
      is_wanted = wanted.status is none or wanted.status == laptop.status
      if is_wanted { some(view(state, tag, laptop, today)) } else { none }
    })

    LaptopPage { laptops: page.items, next: page.next }
  })
}

fn show(_: Technician, request: Request, tag: Tag) -> LaptopView {
  today = time.date(Clock.now())
  database.read(request, state => view(state, tag, error.found(state.laptops.get(tag)), today))
}

data Delivery is Json { model: Name, tags: Tags, battery_wear: Wear = 0 }
data Added is Json { tags: Tags }

fn add(by: Technician, request: Request, _query: NoQuery, delivery: Delivery) -> Response {
  database.write(request, by.caller, (state, _) => {
    check_model(state, delivery.model)
    for at, tag in delivery.tags {
      if state.laptops.has(tag) {
        fail refusals.conflict_at("tags[{at}]", "that tag is in use", code: "tag_taken")
      }

      state.laptops.insert(tag, Laptop {
        model: delivery.model,
        battery_wear: delivery.battery_wear,
      })
    }

    http.json_of(201, Added { tags: delivery.tags })
  })
}

data Changes { model: Name?, battery_wear: Wear?, status: Status? }
Changes is Json { null_is_none = false }

fn change(
  by: Technician,
  request: Request,
  tag: Tag,
  _query: NoQuery,
  changes: Changes,
) -> Response {
  database.write(request, by.caller, (state, tx) => {
    var laptop = error.found(state.laptops.get(tag))
    if changes.battery_wear is some(wear) { laptop.battery_wear = wear }
    if changes.model is some(model) {
      check_model(state, model)
      laptop.model = model
    }

    if changes.status is some(status) {
      if status is :issued or laptop.status is :issued {
        fail error.conflict(
          "a laptop is issued by an assignment, until it's returned",
          code: "needs_assignment_or_return",
        )
      }

      laptop.status = status
    }

    state.laptops.put(tag, laptop)
    http.json_of(200, view(state, tag, laptop, time.date(tx.now)))
  })
}

fn check_model(state: State, model: Str) {
  _ = error.check_field("model", state.models.get(model), "isn't recorded")
}
