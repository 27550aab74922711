// Whether people can create their own accounts. Every geologist has a vote, so a curator invites
// each of them.
pub const anyone_may_join = false
