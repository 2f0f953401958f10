// What every branch knows before a broadcast begins.

pub type BranchId = Size

pub const source: BranchId = 0

// The parity code and the three witnesses are both built for this number, so it isn't a setting.
pub const max_liars = 1

// Without signatures, no agreement is possible unless fewer than a third of the branches lie.
pub type BranchCount = Int where it > 3 * max_liars, "has to be at least 4, to outvote a liar"
