// Who may do what. A route that takes `Staff` is for instructors, and the other tests of a caller
// are here.

// A member's role, as the library stores it. A higher role includes the lower ones.
pub const student = 0
pub const instructor = 1
pub const head = 2

pub fn is_instructor(role: Int) -> Bool { role >= instructor }
