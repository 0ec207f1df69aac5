// Whether people can create their own accounts. Drivers hold keys to machines, so a dispatcher
// invites each of them instead.
pub const anyone_may_join = false
