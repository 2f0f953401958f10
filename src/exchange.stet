// The cheap check on a chunk, which takes two rounds. The source deals one coded part to each other
// branch, which is called a peer. Each peer relays its part to the rest, and checks what it holds.
//
// A closed link leaves a gap, and a peer with a gap has nothing to check the other parts against.
// It needs nothing: the link was the liar's, so the liar can't give it a part that others lack.
import ./parity { Part }
import ./plan { BranchId, source }
import ./trust { Trust }

// The parts that one branch holds, in the order of the peers that they were dealt to.
pub type Hand = List<Part?>

// A position in a hand. The peer that it belongs to has the next number, which has to fit too.
pub type Slot = Size where it < Size.largest()

pub fn slot_of(peer: BranchId) -> Slot {
  require peer != source

  peer - 1
}

pub fn peer_at(slot: Slot) -> BranchId { slot + 1 }

// Whether the part in this slot can reach the receiver, from the source by way of its peer.
pub fn is_due(trust: Trust, slot: Slot, receiver: BranchId) -> Bool {
  trust.is_open(source, peer_at(slot)) and trust.is_open(peer_at(slot), receiver)
}

// Drops any part that has the wrong size, or that shouldn't have come at all.
pub fn screen(trust: Trust, receiver: BranchId, arrived: [Part?], chunk_size: Size) -> Hand {
  require arrived.size >= 2
  claim result.size == arrived.size
  claim every slot, part in arrived {
    is_kept =
      part?.size == parity.part_size(chunk_size, arrived.size) and is_due(trust, slot, receiver)
    result[slot] == if is_kept { part } else { none }
  }

  width = parity.part_size(chunk_size, arrived.size)
  List.filled_by(arrived.size, slot => {
    part = arrived[slot]
    if part?.size == width and is_due(trust, slot, receiver) { part } else { none }
  })
}

// Returns the chunk that a peer's screened hand spells, or none if the peer sees a mismatch.
pub fn read(trust: Trust, receiver: BranchId, hand: [Part?], chunk_size: Size) -> List<u8>? {
  require hand.size >= 2
  claim if result is some(chunk) { chunk.size == chunk_size }

  for slot, part in hand {
    if part is none and is_due(trust, slot, receiver) { return none }
  }

  parity.decode(hand, chunk_size)
}

// A hand with the right part in every slot that's due, and nothing else, is never a mismatch.
pub proof fn true_parts_read_back(
  trust: Trust,
  receiver: BranchId,
  hand: [Part?],
  chunk: [u8],
  liar: Int,
) {
  require trust.blames_only(liar), hand.size >= 2, receiver != source
  require not trust.is_expelled(source), not trust.is_expelled(receiver)
  require every slot, part in parity.encode(chunk, hand.size) {
    if is_due(trust, slot, receiver) { hand[slot] == part } else { hand[slot] is none }
  }

  claim read(trust, receiver, hand, chunk.size) == chunk

  // There's one gap at most, since a second closed link would have expelled the liar.
  gap = hand.find_where(part => part is none) else 0
  parity.survives_one_bad_part(chunk, hand, gap)
}

// Each peer that still listens to the source got its own part of the chunk.
pub spec fn is_true_deal(trust: Trust, dealt: [Part?], chunk: [u8]) -> Bool {
  dealt.size >= 2
    and parity.encode(chunk, dealt.size) returns _
    and every slot, part in parity.encode(chunk, dealt.size) {
      if trust.is_open(source, peer_at(slot)) { dealt.get(slot) == some(part) }
    }
}

// The hand has only parts that are due, and of the right size.
pub spec fn is_screened(trust: Trust, receiver: BranchId, hand: [Part?], chunk_size: Size) -> Bool {
  hand.size >= 2 and every slot, part in hand {
    if part is some(bytes) {
      bytes.size == parity.part_size(chunk_size, hand.size) and is_due(trust, slot, receiver)
    }
  }
}

// A hand that the receiver can end up with, once each peer has relayed what it was dealt. The liar
// relays what it likes, to anyone but itself.
pub spec fn is_relayed(
  trust: Trust,
  receiver: BranchId,
  hand: [Part?],
  dealt: [Part?],
  chunk_size: Size,
  liar: Int,
) -> Bool {
  is_screened(trust, receiver, hand, chunk_size)
    and hand.size == dealt.size
    and every slot, part in dealt {
      is_kept =
        part?.size == parity.part_size(chunk_size, dealt.size) and is_due(trust, slot, receiver)
      if peer_at(slot) != liar or receiver == liar {
        hand[slot] == if is_kept { part } else { none }
      }
    }
}

// If the source is honest, a peer reads its chunk or sees a mismatch.
pub proof fn true_deal_is_never_misread(
  trust: Trust,
  receiver: BranchId,
  hand: [Part?],
  dealt: [Part?],
  chunk: [u8],
  liar: Int,
) {
  require trust.blames_only(liar), liar != source, receiver != source
  require not trust.is_expelled(receiver)
  require is_true_deal(trust, dealt, chunk),
    is_relayed(trust, receiver, hand, dealt, chunk.size, liar)

  claim if read(trust, receiver, hand, chunk.size) is some(found) { found == chunk }

  // It takes another peer, who lies and is still in, to cause a mismatch.
  claim if receiver == liar or trust.expelled.has(liar) or not (source < liar <= hand.size) {
    read(trust, receiver, hand, chunk.size) == chunk
  }

  if receiver == liar or trust.expelled.has(liar) or not (source < liar <= hand.size) {
    true_parts_read_back(trust, receiver, hand, chunk, liar)
  } else {
    parity.survives_one_bad_part(chunk, hand, liar - 1)
  }
}

// Two honest peers that see no mismatch read the same chunk. A lying source may have dealt any
// parts or none, and may have a closed link. Then `chunk` matters only for its size.
pub proof fn quiet_peers_agree(
  trust: Trust,
  me: BranchId,
  mine: [Part?],
  you: BranchId,
  yours: [Part?],
  dealt: [Part?],
  chunk: [u8],
  liar: Int,
) {
  require trust.blames_only(liar), me != source, me != liar, you != source, you != liar
  require liar == source or is_true_deal(trust, dealt, chunk)
  require is_relayed(trust, me, mine, dealt, chunk.size, liar)
  require is_relayed(trust, you, yours, dealt, chunk.size, liar)

  claim if read(trust, me, mine, chunk.size) is some(one)
      and read(trust, you, yours, chunk.size) is some(other) {
    one == other
  }

  if liar == source {
    // Every relay was honest, so they hold the same hand.
    prove mine == yours
  } else {
    true_deal_is_never_misread(trust, me, mine, dealt, chunk, liar)
    true_deal_is_never_misread(trust, you, yours, dealt, chunk, liar)
  }
}
