// Matches a school district's laptops to its students. NOTES.md lists the rules that must always
// hold, and README.md says what checks each of them.
import cores
import settings
import system
import server/auth
import server/config
import server/http
import server/members
import server/saved_state
import ./access
import ./accounts
import ./models
import ./schools
import ./policy
import ./laptops
import ./counts
import ./images
import ./reinstalls
import ./students
import ./transfers
import ./assignments
import ./collections
import ./purchases
import ./plan
import ./state { database }

fn add_routes(edit router: http.Router<Text>) {
  accounts.add_routes(edit router)
  models.add_routes(edit router)
  schools.add_routes(edit router)
  policy.add_routes(edit router)
  laptops.add_routes(edit router)
  counts.add_routes(edit router)
  images.add_routes(edit router)
  reinstalls.add_routes(edit router)
  students.add_routes(edit router)
  transfers.add_routes(edit router)
  assignments.add_routes(edit router)
  collections.add_routes(edit router)
  purchases.add_routes(edit router)
  plan.add_routes(edit router)
  router.health("/healthz", () => true)
}

fn sign_in(request: http.SignInRequest) -> auth.SignIn<Text> {
  members.identify_caller(request, database.members())
}

pub fn main() {
  system.private_file_modes()  // so that this machine's other users can't read what it saves
  host = settings.host("HOST") else "127.0.0.1"
  port = settings.port("PORT") else 8080
  http_config = http.Config { max_body: 65_536, staff_role: access.admin_rank }

  // Check the settings first, since opening the data may upgrade it, and that can't be undone.
  http_config.validate(host)
  with saved_state.Store = database.open() {
    role = access.rank_for_admin(database.members(), settings.text("ADMIN_NAME") else "")
    members.add_admin_from_env("ADMIN_NAME", "ADMIN_PASSWORD", database, role)
    cores.each(config.core_count(port), _ => {
      http.serve(
        host,
        port,
        http_config,
        sign_in,
        http.coded_errors,
        add_routes,
        store: database.upkeep(),
      )
    })
  }
}
