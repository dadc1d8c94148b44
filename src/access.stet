// Who may do what. An office keeps one school's roll, technicians look after the whole district's
// laptops, and an admin may do both, and also manages the accounts.
import server/http
import server/members { Members }
import server/verbs

pub const office_rank = 0
pub const technician_rank = 1
pub const admin_rank = 2

pub type Role = office | technician | admin

pub fn role_of(rank: Int) -> Role {
  if rank >= admin_rank { :admin } else if rank == technician_rank { :technician } else { :office }
}

// A new admin outranks the earlier ones, and so can remove one who has left the district.
pub fn next_admin_rank(everyone: Members) -> Int {
  highest = everyone.list().items.map(member => member.role).max() else return admin_rank
  max(highest + 1, admin_rank)
}

pub type Technician = verbs.HasRole<Text, technician_rank>
pub type Admin = http.Staff<Text>
