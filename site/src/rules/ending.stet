// How any chase can end, whether it's a heat or a chase of the herd.

// The cheetah tags a gazelle by coming within this many meters.
pub const reach = 1.0

pub type Ending = tagged | lost | wound_down
