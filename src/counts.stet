// How large a tournament can be. Each message is for the user who gave a count that's refused.

// Every lesson on every planet is kept in memory. Neither a type's message nor the help can be
// built from a constant, so those two spell this out, and runs/refusals.tests checks that they
// agree.
pub const max_pupils = 100_000

type Count = Int where it >= 1, "must be at least 1"

// How many pupils, and so planets, there are.
pub type Headcount = Count where it <= max_pupils, "must be at most 100,000"

// This isn't a u32, whose own range check would tell the user that 0 is allowed.
pub type Years = Count where it <= u32.max_value(), "is too large"
