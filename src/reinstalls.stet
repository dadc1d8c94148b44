// The list of the shelved spares that are due for reinstalling.
import json { Json }
import time { Date }
import server/http { Request }
import server/verbs { Verbs }
import ./access { Technician }
import ./readiness { Defect, Staleness }
import ./sizes { PageSize }
import ./state { database, Laptop, State, Status }

pub fn add_routes(edit router: http.Router<Text>) { router.read("GET /reinstalls", list) }

// `by` looks ahead, to the spares that will be stale on that date.
data Wanted is http.Query { by: Date?, from: Text = "", limit: PageSize = 100 }

data Due {
  tag: Text,
  model: Text,
  stale: Staleness,
  image: Text?,
  fresh_through: Date?,
  defect: Defect?,
}

data DuePage is Json { spares: List<Due>, next: Text? }

fn list(_: Technician, request: Request, wanted: Wanted) -> DuePage {
  day = wanted.by else time.date(Clock.now())
  database.read(request, state => {
    spares = state.laptops.all_with_key(it => it.status, Status.spare.name)
    page = spares.page(wanted.from, wanted.limit, (tag, laptop) => due(state, tag, laptop, day))
    DuePage { spares: page.items, next: page.next }
  })
}

fn due(state: State, tag: Str, laptop: Laptop, day: Date) -> Due? {
  installed = state.image_on(laptop)
  stale = try readiness.staleness(state.policy, installed, day)
  Due {
    tag,
    model: laptop.model,
    stale,
    image: laptop.software?.image,
    fresh_through: if stale is :aged and installed is some(image) {
      readiness.fresh_through(state.policy, image)
    } else {
      none
    },
    defect: readiness.defect(state, laptop, day),
  }
}
