// Everyone who is in can read the whole book, so each of them has to be invited.
pub const anyone_may_join = false
