// What every branch knows before a broadcast begins.

pub type BranchId = Size

pub const source: BranchId = 0

// The parity code and the three witnesses are both built for this number, so it isn't a setting.
pub const max_liars = 1

// Without signatures, no agreement is possible unless fewer than a third of the branches lie.
pub type BranchCount = Size where it > 3 * max_liars

pub type ChunkSize = Int where it >= 1

pub data Plan { branch_count: BranchCount, recording_size: Size, chunk_size: ChunkSize }

pub fn Plan.chunk_count(self) -> Size { @recording_size.ceil_div(@chunk_size) }

// The first inquiry ends in at least one dispute, and a second in the liar's expulsion.
pub const max_inquiries = max_liars + 1

// Each chunk takes four rounds, and each inquiry two more.
pub fn Plan.max_rounds(self) -> Int { 4 * @chunk_count() + 2 * max_inquiries }

// Marks a line that no run can reach, which each caller has to prove.
pub fn impossible(why: Str) -> never {
  proved require false

  panic("{why}")
}
