// The roles. Each may do all that the ones before it may.

pub type Role = reader | librarian | owner

// The numbers that server/members stores for the roles. A reader's is 0.
pub const librarian_rank = 1
pub const owner_rank = 2
