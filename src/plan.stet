// What every branch knows before a broadcast begins.

pub type BranchId = Size

// The parity code and the three witnesses are both built for this number, so it isn't a setting.
pub const max_liars = 1

// Without signatures, no agreement is possible unless fewer than a third of the branches lie.
pub type BranchCount = Size where it > 3 * max_liars

// The number that a command or a ledger may ask for. The rules work for any number, but an
// inquiry's cost grows with its cube.
pub type CappedBranchCount = Int
  where it > 3 * max_liars, "has to be at least 4, to outvote a liar",
    it <= 200, "has to be at most 200"

pub type ChunkSize = Int where it >= 1

// The branches in a ring, and the one that sends. The others are its peers. Each peer has a slot,
// which counts round the ring from the branch after the source.
pub data Ring { branch_count: BranchCount, source: BranchId } where source < branch_count

pub fn Ring.peer_count(self) -> Size { @branch_count - 1 }

pub fn Ring.is_peer(self, branch: Int) -> Bool { 0 <= branch < @branch_count and branch != @source }

pub fn Ring.peer_at(self, slot: Size) -> BranchId {
  require slot < @peer_count()

  next = @source + 1 + slot
  if next < @branch_count { next } else { next - @branch_count }
}

pub fn Ring.slot_of(self, peer: BranchId) -> Size {
  require @is_peer(peer)
  claim result < @peer_count() and @peer_at(result) == peer

  if peer > @source { peer - @source - 1 } else { peer + @branch_count - @source - 1 }
}

expect List.filled_by(3, slot => Ring { branch_count: 4, source: 2 }.peer_at(slot)) == [3, 0, 1]

pub data Plan { ring: Ring, recording_size: Size, chunk_size: ChunkSize }

pub fn Plan.chunk_count(self) -> Size { @recording_size.ceil_div(@chunk_size) }

// The first inquiry ends in at least one dispute, and a second in the liar's expulsion.
pub const max_inquiries = max_liars + 1

// Each chunk takes four rounds, and each inquiry two more.
pub fn Plan.max_rounds(self) -> Int { 4 * @chunk_count() + 2 * max_inquiries }
