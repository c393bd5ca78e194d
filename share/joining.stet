// Whether people can create their own accounts. The app holds customers' addresses, so they can't.
pub const anyone_may_join = false
