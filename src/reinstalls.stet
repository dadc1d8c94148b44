// The list of the shelved spares that are due for reinstalling.
import json { Json }
import time { Date }
import server/http { Request }
import server/store
import server/verbs { Verbs }
import ./access { Technician }
import ./inputs { OnlyNamesOf }
import ./readiness { Defect, Staleness }
import ./sizes { PageSize }
import ./state { database, Laptop, State, Status }

pub fn add_routes(edit router: http.Router<Text>) { router.read("GET /reinstalls", list) }

// `by` looks ahead, to the spares that will be stale on that date.
data Wanted is http.Query { by: Date?, from: Text = "", limit: PageSize = 100 }

// Returns the day on which to judge the spares.
pub fn day_to_judge(by: Date?, today: Date) -> Date {
  if by is some(day) and time.days_between(today, day) > 0 { day } else { today }
}

// Whatever date is asked for, a spare is due exactly if it's stale today or on that date.
pub proof fn no_date_hides_a_stale_spare(by: Date?, state: State, laptop: Laptop, today: Date) {
  claim readiness.is_fresh(state, laptop, day_to_judge(by, today))
    == (readiness.is_fresh(state, laptop, today)
      and readiness.is_fresh(state, laptop, by else today))
}

data Due {
  tag: Text,
  model: Text,
  stale: Staleness,
  image: Text?,
  fresh_through: Date?,
  defect: Defect?,
}

data DuePage is Json { spares: List<Due>, next: Text? }

fn list(_: Technician, request: Request, _names: OnlyNamesOf<Wanted>, wanted: Wanted) -> DuePage {
  day = day_to_judge(wanted.by, time.date(Clock.now()))
  database.read(request, state => due_page(state, wanted, day))
}

// A proof doesn't know which rows the store puts on which page. So that no stale spare is missed is
// claimed of the two things that `page` is given, `all_spares` and `due`.
fn due_page(state: State, wanted: Wanted, day: Date) -> DuePage {
  claim every item in result.spares { state.laptops.row(item.tag)?.status == :spare }
  claim every item in result.spares {
    state.laptops.row(item.tag) is some(laptop) and not readiness.is_fresh(state, laptop, day)
  }

  spares = all_spares(state)
  prove every tag: Text {
    if spares.plan.rows.get(tag) is some(laptop) {
      identical(state.laptops.row(tag), some(laptop)) and laptop.status is :spare
    }
  }

  page = spares.page(wanted.from, wanted.limit, (tag, laptop) => due(state, tag, laptop, day))
  DuePage { spares: page.items, next: page.next }
}

fn all_spares(state: State) -> store.Iter<Text, Laptop, store.InMemory, store.ByIndex<Text>> {
  claim result.plan.is_exact and not result.plan.is_limited
  claim every tag: Text {
    result.rows_left().has(tag) == (state.laptops.row(tag)?.status == :spare)
  }

  state.laptops.all_with_key(it => it.status, Status.spare.name)
}

fn due(state: State, tag: Str, laptop: Laptop, day: Date) -> Due? {
  claim (result is none) == readiness.is_fresh(state, laptop, day)
  claim if result is some(item) {
    item.tag == tag and item.stale.is_true_of(state, laptop, day)
  }

  installed = state.image_on(laptop)
  stale = try readiness.staleness(state.policy, installed, day)
  Due {
    tag,
    model: laptop.model,
    stale,
    image: laptop.software?.image,
    fresh_through: if stale is :aged and installed is some(image) {
      readiness.fresh_through(state.policy, image)
    } else {
      none
    },
    defect: readiness.defect(state, laptop, day),
  }
}
