// Whether people can create their own accounts. Only employees belong here, so an officer invites
// each of them.
pub const anyone_may_join = false
