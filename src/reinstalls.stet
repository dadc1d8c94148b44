// The lists of the laptops that are due for reinstalling: the stale spares, and the issued ones
// whose software is withdrawn.
import json { Json }
import time { Date }
import server/http { Request }
import server/store
import server/verbs { Verbs }
import ./access { Technician }
import ./inputs { OnlyNamesOf }
import ./readiness { Defect, Staleness }
import ./sizes { PageSize }
import ./state { database, Laptop, State, Status }

pub fn add_routes(edit router: http.Router<Text>) {
  router.read("GET /reinstalls", list)
  router.read("GET /reinstalls/issued", list_issued)
}

// `by` looks ahead, to the spares that will be stale on that date.
data Wanted is http.Query { by: Date?, from: Text = "", limit: PageSize = 100 }

data DueSpare {
  tag: Text,
  model: Text,
  stale: Staleness,
  image: Text?,
  fresh_through: Date?,
  defect: Defect?,
}

data SparePage is Json { spares: List<DueSpare>, next: Text? }

fn list(_: Technician, request: Request, _names: OnlyNamesOf<Wanted>, wanted: Wanted) -> SparePage {
  day = readiness.day_to_judge(wanted.by, time.date(Clock.now()))
  database.read(request, state => spare_page(state, wanted, day))
}

// A proof doesn't know which rows the store puts on which page. So that no stale spare is missed is
// claimed of the two things that `page` is given, `all_with` and `due_spare`.
fn spare_page(state: State, wanted: Wanted, day: Date) -> SparePage {
  claim every item in result.spares { state.laptops.row(item.tag)?.status == :spare }
  claim every item in result.spares {
    state.laptops.row(item.tag) is some(laptop) and not readiness.is_fresh(state, laptop, day)
  }

  spares = all_with(state, :spare)
  page = spares.page(wanted.from, wanted.limit, (tag, laptop) => due_spare(state, tag, laptop, day))
  SparePage { spares: page.items, next: page.next }
}

fn all_with(
  state: State,
  status: Status,
) -> store.Iter<Text, Laptop, store.InMemory, store.ByIndex<Text>> {
  claim result.plan.is_exact and not result.plan.is_limited
  claim every tag: Text {
    result.rows_left().has(tag) == (state.laptops.row(tag)?.status == status)
  }

  claim every tag: Text {
    if result.plan.rows.get(tag) is some(laptop) {
      identical(state.laptops.row(tag), some(laptop)) and laptop.status == status
    }
  }

  state.laptops.all_with_key(it => it.status, status.name)
}

fn due_spare(state: State, tag: Str, laptop: Laptop, day: Date) -> DueSpare? {
  claim (result is none) == readiness.is_fresh(state, laptop, day)
  claim if result is some(item) {
    item.tag == tag and item.stale.is_true_of(state, laptop, day)
  }

  installed = state.image_on(laptop)
  stale = try readiness.staleness(state.policy, installed, day)
  DueSpare {
    tag,
    model: laptop.model,
    stale,
    image: laptop.software?.image,
    fresh_through: if stale is :aged and installed is some(image) {
      readiness.fresh_through(state.policy, image)
    } else {
      none
    },
    defect: readiness.defect(state, laptop, day),
  }
}

data IssuedWanted is http.Query { from: Text = "", limit: PageSize = 100 }
data DueIssued { tag: Text, image: Text, student: Text, school: Text }
data IssuedPage is Json { laptops: List<DueIssued>, next: Text? }

fn list_issued(
  _: Technician,
  request: Request,
  _names: OnlyNamesOf<IssuedWanted>,
  wanted: IssuedWanted,
) -> IssuedPage {
  database.read(request, state => issued_page(state, wanted))
}

// As with the spares, the rest is claimed of `all_with` and `due_issued`. A proof doesn't know that
// the calls that `page` makes return, so the second claim allows for an image that isn't recorded.
fn issued_page(state: State, wanted: IssuedWanted) -> IssuedPage {
  claim every item in result.laptops { state.laptops.row(item.tag)?.status == :issued }
  claim every item in result.laptops {
    state.laptops.row(item.tag)?.software is some(installation)
      and state.images.row(installation.image)?.is_withdrawn != false
  }

  issued = all_with(state, :issued)
  page = issued.page(wanted.from, wanted.limit, (tag, laptop) => due_issued(state, tag, laptop))
  IssuedPage { laptops: page.items, next: page.next }
}

fn due_issued(state: State, tag: Str, laptop: Laptop) -> DueIssued? {
  claim (result is not none) == (laptop.status is :issued and has_withdrawn_image(state, laptop))
  claim if result is some(item) { item.tag == tag and item.is_true_of(state, laptop) }

  if state.image_on(laptop)?.is_withdrawn != true { return none }
  installation = try laptop.software
  loan = try laptop.loan
  holder = try state.holder_of(laptop)
  DueIssued { tag, image: installation.image, student: loan.student, school: holder.school }
}

spec fn has_withdrawn_image(state: State, laptop: Laptop) -> Bool {
  laptop.software is some(installation)
    and state.images.row(installation.image)?.is_withdrawn == true
}

spec fn DueIssued.is_true_of(self, state: State, laptop: Laptop) -> Bool {
  has_withdrawn_image(state, laptop)
    and laptop.software?.image == @image
    and laptop.loan?.student == @student
    and state.students.row(@student)?.school == @school
}
