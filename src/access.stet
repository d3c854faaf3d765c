// The roles. Each may do all that the ones before it may.
import server/members
import server/verbs

// server/members stores a role as its rank.
pub const librarian_rank = 1
pub const owner_rank = 2

pub table Role | rank: Int {
  reader       | 0
  librarian    | librarian_rank
  owner        | owner_rank
}

pub fn role_of(rank: Int) -> Role {
  Role.all.first_where(role => role.rank == rank) else panic("only a Role's rank is ever stored")
}

// A route's caller who is an owner. `http.Staff` is a librarian or an owner.
pub type Owner = verbs.HasRole<Text, owner_rank>

// A member's role as it's stored, and a reader's if they've been removed. Use this where it matters
// that a role has just changed. `caller.role` and `tx.role` both date from the request's headers,
// and the caller may have taken their time over the rest.
pub fn role_now(everyone: members.Members, id: Str) -> Role {
  member = everyone.get(id) else return :reader
  role_of(member.role)
}
