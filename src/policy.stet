// The routes for the district's calendar, and its standard for a ready laptop.
import json { Json }
import time { Date }
import server/http { Request, Response, SignedIn }
import server/verbs { Verbs }
import ./access { Admin }
import ./inputs { NoQuery }
import ./state { database, Policy }

pub fn add_routes(edit router: http.Router<Text>) {
  router.read("GET /policy", show)
  router.write("PATCH /policy", change)
}

data PolicyView is Json { policy: Policy, school_year: Int }

fn view(policy: Policy, today: Date) -> PolicyView {
  PolicyView { policy, school_year: policy.year_end.year_of(today) }
}

fn show(_: SignedIn<Text>) -> PolicyView { view(database.state().policy, time.date(Clock.now())) }

fn change(admin: Admin, request: Request, _query: NoQuery, patch: http.Patch<Policy>) -> Response {
  database.write(request, admin, (state, tx) => {
    // allow(mass-assignment): all of the policy is an admin's to set.
    state.policy = patch.applied_to(state.policy)
    http.json_of(200, view(state.policy, time.date(tx.now)))
  })
}
