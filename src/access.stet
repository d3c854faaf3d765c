// The roles. Each may do all that the ones before it may.
import server/verbs

// server/members stores a role as its rank.
pub const librarian_rank = 1
pub const owner_rank = 2

pub table Role | rank: Int {
  reader       | 0
  librarian    | librarian_rank
  owner        | owner_rank
}

pub fn role_of(rank: Int) -> Role {
  Role.all.first_where(role => role.rank == rank) else panic("only a Role's rank is ever stored")
}

// A route's caller who is an owner. `http.Staff` is a librarian or an owner.
pub type Owner = verbs.HasRole<Text, owner_rank>
