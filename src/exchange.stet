// The cheap check on a chunk, which takes two rounds. The source deals one coded part to each other
// branch, which is called a peer. Each peer relays its part to the rest, and checks what it holds.
//
// A closed link leaves a gap, and a peer with a gap has nothing to check the other parts against.
// It needs nothing: the link was the liar's, so the liar can't give it a part that others lack.
import ./parity { Part }
import ./plan { BranchId, source }
import ./trust { Trust }

// The parts that one branch holds, in the order of the peers that they were dealt to.
pub type Hand = List<Part?>

pub fn slot_of(peer: BranchId) -> Size {
  require peer != source

  peer - 1
}

pub fn peer_at(slot: Size) -> Int { slot + 1 }

// Whether the part in this slot can reach the receiver, from the source by way of its peer.
pub fn is_due(trust: Trust, slot: Size, receiver: BranchId) -> Bool {
  trust.is_open(source, peer_at(slot)) and trust.is_open(peer_at(slot), receiver)
}

// Drops any part that has the wrong size, or that shouldn't have come at all.
pub fn screen(trust: Trust, receiver: BranchId, arrived: [Part?], chunk_size: Size) -> Hand {
  require arrived.size >= 2
  claim result.size == arrived.size
  claim every slot, part in arrived {
    is_kept =
      part?.size == parity.part_size(chunk_size, arrived.size) and is_due(trust, slot, receiver)
    result[slot] == if is_kept { part } else { none }
  }

  width = parity.part_size(chunk_size, arrived.size)
  List.filled_by(arrived.size, slot => {
    part = arrived[slot]
    if part?.size == width and is_due(trust, slot, receiver) { part } else { none }
  })
}

// Returns the chunk that a peer's screened hand spells, or none if the peer sees a mismatch.
pub fn read(trust: Trust, receiver: BranchId, hand: [Part?], chunk_size: Size) -> List<u8>? {
  require hand.size >= 2

  for slot, part in hand {
    if part is none and is_due(trust, slot, receiver) { return none }
  }

  parity.decode(hand, chunk_size)
}

// A hand with the right part in every slot that's due, and nothing else, is never a mismatch.
pub proof fn true_parts_read_back(
  trust: Trust,
  receiver: BranchId,
  hand: [Part?],
  chunk: [u8],
  liar: Int,
) {
  require trust.blames_only(liar), hand.size >= 2, receiver != source
  require not trust.is_expelled(source), not trust.is_expelled(receiver)
  require every slot, part in parity.encode(chunk, hand.size) {
    if is_due(trust, slot, receiver) { hand[slot] == part } else { hand[slot] is none }
  }

  claim read(trust, receiver, hand, chunk.size) == chunk

  // There's one gap at most, since a second closed link would have expelled the liar.
  gap = hand.find_where(part => part is none) else 0
  parity.survives_one_bad_part(chunk, hand, gap)
}
