// How many laptops are issued, spare, in repair and retired.
import json { Json }
import server/http { Request }
import server/verbs { Verbs }
import ./access { Technician }
import ./state { database, State, Status }

pub fn add_routes(edit router: http.Router<Text>) { router.read("GET /counts", show) }

data Counts is Json { issued: Int, spare: Int, in_repair: Int, retired: Int, total: Int }

fn show(_: Technician, request: Request) -> Counts { database.read(request, state => count(state)) }

spec fn having(state: State, status: Status) -> Int {
  state.laptops.entries().count(((_, laptop)) => laptop.status == status)
}

fn count(state: State) -> Counts {
  claim result.issued + result.spare + result.in_repair + result.retired == result.total
  claim result.total == state.laptops.size()
  claim result.issued == having(state, :issued) and result.spare == having(state, :spare)
  claim result.in_repair == having(state, :in_repair) and result.retired == having(state, :retired)

  rows = state.laptops.all().to_list()
  Counts {
    issued: rows.count(((_, laptop)) => laptop.status == :issued),
    spare: rows.count(((_, laptop)) => laptop.status == :spare),
    in_repair: rows.count(((_, laptop)) => laptop.status == :in_repair),
    retired: rows.count(((_, laptop)) => laptop.status == :retired),
    total: rows.size,
  }
}
