// Staff download files. Officers also keep the rules, the exceptions and the staff's accounts. An
// admin can also remove officers.
import server/http

pub table Role | rank: Int {
  staff        | 0
  officer      | 1
  admin        | 2
}

pub fn with_rank(rank: Int) -> Role {
  Role.all.first_where(role => role.rank == rank) else panic("members only get a Role's rank")
}

// An officer or an admin. What the library calls "staff" is those from `Config.staff_role` up.
pub type Officer = http.Staff<Text>
