// Who may do what. An office keeps one school's roll, technicians look after the whole district's
// laptops, and an admin may do both, and also manages the accounts.
import error
import server/http
import server/members { Members }
import server/verbs
import ./state { State }

pub const office_rank = 0
pub const technician_rank = 1
pub const admin_rank = 2

pub type Role = office | technician | admin

pub fn role_of(rank: Int) -> Role {
  if rank >= admin_rank { :admin } else if rank == technician_rank { :technician } else { :office }
}

// Returns the rank of the admin who is named at startup. A new one outranks the earlier ones, and
// so can remove one who has left the district.
pub fn rank_for_admin(everyone: Members, name: Str) -> Int {
  if everyone.by_name(name) is some(member) and member.role >= admin_rank { return member.role }
  highest = everyone.list().items.map(member => member.role).max() else return admin_rank
  max(highest + 1, admin_rank)
}

pub type Technician = verbs.HasRole<Text, technician_rank>
pub type Admin = http.Staff<Text>

pub type Action = see_roll | change_roll

table may(role: Role, is_own_school: Bool, action: Action) -> Bool {
  :admin      | _    | _         => true
  :technician | _    | :see_roll => true
  :office     | true | _         => true
  _           | _    | _         => false
}

// Fails unless the caller may do this at the school, and the school is recorded.
pub fn permit(state: State, caller: http.SignedIn<Text>, school: Str, action: Action) {
  is_own_school = state.offices.get(caller.id) is some(own) and own == school
  if not may(role_of(caller.role), is_own_school, action) { fail error.forbidden() }
  if not state.schools.has(school) { fail error.not_found() }
}
