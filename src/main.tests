// Tests of the whole server, across its routes.
import server/access_test { Customer }
import server/request_search
import server/scenarios
import ./scenes { logged_in, with_server }

fn set_up_customer(_name: Str) -> Customer { Customer { people: [logged_in("ada")] } }

test "no sequence of requests breaks a rule" (seed: request_search.Seed) with scenarios {
  request_search.run(with_server, seed, set_up_customer)
}
