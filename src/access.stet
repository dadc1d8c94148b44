// Who may do what. An office keeps one school's roll, technicians look after the whole district's
// laptops, and an admin may do both, and also manages the accounts.
import error
import server/http
import server/members { Members }
import server/verbs
import ./state { State }

pub const office_rank = 0
pub const technician_rank = 1
pub const admin_rank = 2

pub type Role = office | technician | admin

pub fn role_of(rank: Int) -> Role {
  if rank >= admin_rank { :admin } else if rank == technician_rank { :technician } else { :office }
}

// Returns the rank of the admin who is named at startup. A new one outranks the earlier ones, and
// so can remove one who has left the district.
pub fn rank_for_admin(everyone: Members, name: Str) -> Int {
  if everyone.by_name(name) is some(member) and member.role >= admin_rank { return member.role }
  highest = everyone.list().items.map(member => member.role).max() else return admin_rank
  max(highest + 1, admin_rank)
}

pub type Technician = verbs.HasRole<Text, technician_rank>
pub type Admin = http.Staff<Text>

pub type Action = see_roll | change_roll

table may(role: Role, is_own_school: Bool, action: Action) -> Bool {
  :admin      | _    | _         => true
  :technician | _    | :see_roll => true
  :office     | true | _         => true
  _           | _    | _         => false
}

// Fails unless the user may do this at the school, and the school is recorded. In a change, pass
// `tx.user_id` and `tx.role`, which are what `State.rules` judges by.
pub fn permit(state: State, user_id: Str, rank: Int, school: Str, action: Action) {
  claim if rank == office_rank {
    succeeds == (state.offices.row(user_id) == school and state.schools.row(school) is not none)
  }

  // An account that has a school is an office whatever its rank, as it is to `State.rules`.
  role: Role = if state.offices.has(user_id) { :office } else { role_of(rank) }
  is_own_school = state.offices.get(user_id) is some(own) and own == school
  if not may(role, is_own_school, action) { fail error.forbidden() }
  if not state.schools.has(school) { fail error.not_found() }
}
