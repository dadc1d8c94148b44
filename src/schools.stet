// The routes for the district's schools.
import json { Json }
import server/http { Request, Response, SignedIn }
import server/verbs { Verbs }
import ./access { Admin }
import ./ids { Name }
import ./inputs { NoQuery }
import ./state { database, School, Title }

pub fn add_routes(edit router: http.Router<Text>) {
  router.read("GET /schools", list)
  router.write("PUT /schools/:school", save)
}

data SchoolForm is Json { title: Title }
data SchoolView is Json { school: Text, title: Text }
data SchoolList is Json { schools: List<SchoolView> }

fn list(_: SignedIn<Text>, request: Request) -> SchoolList {
  database.read(request, state => {
    rows = state.schools.all().to_list()
    SchoolList { schools: rows.map(((school, row)) => SchoolView { school, title: row.title }) }
  })
}

fn save(
  admin: Admin,
  request: Request,
  school: Name,
  _query: NoQuery,
  form: SchoolForm,
) -> Response {
  database.write(request, admin, (state, _) => {
    status: u16 = if state.schools.has(school) { 200 } else { 201 }
    state.schools.put(school, School { title: form.title })
    http.json_of(status, SchoolView { school, title: form.title })
  })
}
