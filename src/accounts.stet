// The routes for the staff's accounts. Nobody signs up by themselves: an admin adds them.
import error
import json { Json }
import server/account
import server/http { Anyone, NoLimit, Request, Response, SignedIn }
import server/members { Member }
import server/verbs { Verbs }
import ./access { Admin, Role }
import ./ids { Name }
import ./state { database, State }

pub fn add_routes(edit router: http.Router<Text>) {
  router.write("POST /logout", log_out)
  router.read("GET /staff", list)
  router.write("DELETE /staff/:id", remove)

  // These hash a password, so they get a longer time limit.
  router.with(members.slow, group => {
    group.write("POST /login", log_in)
    group.write("POST /password", change_password)
    group.write("POST /staff", add)
  })
}

// server/members limits guessing itself.
fn log_in(_: Anyone<NoLimit>, request: Request) -> Response {
  members.log_in_by_name(request, database)
}

fn log_out(caller: SignedIn<Text>, request: Request) -> Response {
  members.log_out(request, caller, database)
}

data PasswordForm is Json { old_password: account.Password, new_password: account.Password }

// Ends the caller's sessions. The library adds the token of a new one to the reply.
fn change_password(caller: SignedIn<Text>, request: Request, form: PasswordForm) -> Response {
  members.new_password(request, caller, form.old_password, form.new_password, database, (_, _) => {
    http.json(200, `{}`)
  })
}

data StaffView is Json { id: Text, name: Text, role: Role, school: Text? }
data StaffList is Json { staff: List<StaffView> }

fn view(state: State, member: Member) -> StaffView {
  StaffView {
    id: member.id,
    name: member.name,
    role: access.role_of(member.role),
    school: state.offices.get(member.id),
  }
}

fn list(_: Admin, request: Request) -> StaffList {
  everyone = database.members().list().items
  database.read(request, state => StaffList { staff: everyone.map(member => view(state, member)) })
}

// An admin is added only at startup.
type NewRole = technician | office

data StaffForm is Json { name: Text, password: Text, role: NewRole, school: Name? }

fn add(admin: Admin, request: Request, form: StaffForm) -> Response {
  rank = match (form.role, form.school) {
    (:technician, none) => access.technician_rank
    (:office, some(_)) => access.office_rank
    else => fail error.bad_request("add a technician with no school, or an office with one")
  }

  password = members.hash_password(form.password, database)
  database.write(request, admin, (state, tx) => {
    member = members.add_account(edit tx, form.name, password, database).to_member()
    members.set_role(edit tx, member.id, rank, members.as_staff(admin), database)
    if form.school is some(school) {
      _ = error.check_field("school", state.schools.get(school), "isn't recorded")
      state.offices.put(member.id, school)
    }

    http.json_of(201, view(state, Member { ..member, role: rank }))
  })
}

fn remove(admin: Admin, request: Request, id: Str) -> Response {
  database.write(request, admin, (state, tx) => {
    members.remove_account(edit tx, id, members.as_staff(admin), database)
    state.offices.remove(id)
    http.empty(204)
  })
}
