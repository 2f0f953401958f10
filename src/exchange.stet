// The cheap check on a chunk, which takes two rounds. The source deals one coded part to each other
// branch, which is called a peer. Each peer relays its part to the rest, and checks what it holds.
//
// A closed link leaves a gap, and a peer with a gap has nothing to check the other parts against.
// It needs nothing: the link was the liar's, so the liar can't give it a part that others lack.
import ./parity { Part }
import ./plan { BranchId, Ring }
import ./trust { Trust }

// The parts that one branch holds, each in the slot of the peer that it was dealt to.
pub type Hand = List<Part?>

// Whether the part in this slot can reach the receiver, from the source by way of its peer.
pub fn is_due(ring: Ring, trust: Trust, slot: Size, receiver: BranchId) -> Bool {
  proved require slot < ring.peer_count()

  peer = ring.peer_at(slot)
  trust.is_open(ring.source, peer) and trust.is_open(peer, receiver)
}

// Drops any part that has the wrong size, or that shouldn't have come at all.
pub fn screen(
  ring: Ring,
  trust: Trust,
  receiver: BranchId,
  arrived: [Part?],
  chunk_size: Size,
) -> Hand {
  require arrived.size == ring.peer_count()
  claim result.size == arrived.size
  claim every slot, part in arrived {
    is_kept = part?.size == parity.part_size(chunk_size, arrived.size)
      and is_due(ring, trust, slot, receiver)
    result[slot] == if is_kept { part } else { none }
  }

  width = parity.part_size(chunk_size, arrived.size)
  List.filled_by(arrived.size, slot => {
    part = arrived[slot]
    if part?.size == width and is_due(ring, trust, slot, receiver) { part } else { none }
  })
}

// Returns the chunk that a peer's screened hand spells, or none if the peer sees a mismatch.
pub fn read(
  ring: Ring,
  trust: Trust,
  receiver: BranchId,
  hand: [Part?],
  chunk_size: Size,
) -> List<u8>? {
  require hand.size == ring.peer_count()
  claim if result is some(chunk) { chunk.size == chunk_size }

  for slot, part in hand {
    if part is none and is_due(ring, trust, slot, receiver) { return none }
  }

  parity.decode(hand, chunk_size)
}

// A hand with the right part in every slot that's due, and nothing else, is never a mismatch.
pub proof fn true_parts_read_back(
  ring: Ring,
  trust: Trust,
  receiver: BranchId,
  hand: [Part?],
  chunk: [u8],
  liar: BranchId?,
) {
  require trust.allows(liar), hand.size == ring.peer_count(), receiver != ring.source
  require not trust.is_expelled(ring.source), not trust.is_expelled(receiver)
  require every slot, part in parity.encode(chunk, hand.size) {
    if is_due(ring, trust, slot, receiver) { hand[slot] == part } else { hand[slot] is none }
  }

  claim read(ring, trust, receiver, hand, chunk.size) == chunk

  // There's one gap at most, since a second closed link would have expelled the liar.
  gap = hand.find_where(part => part is none) else 0
  parity.survives_one_bad_part(chunk, hand, gap)
}

// Each peer that still listens to the source got its own part of the chunk.
pub spec fn is_true_deal(ring: Ring, trust: Trust, dealt: [Part?], chunk: [u8]) -> Bool {
  dealt.size == ring.peer_count()
    and parity.encode(chunk, dealt.size) returns _
    and every slot, part in parity.encode(chunk, dealt.size) {
      if trust.is_open(ring.source, ring.peer_at(slot)) { dealt.get(slot) == some(part) }
    }
}

// The hand has only parts that are due, and of the right size.
pub spec fn is_screened(
  ring: Ring,
  trust: Trust,
  receiver: BranchId,
  hand: [Part?],
  chunk_size: Size,
) -> Bool {
  hand.size == ring.peer_count() and every slot, part in hand {
    if part is some(bytes) {
      bytes.size == parity.part_size(chunk_size, hand.size) and is_due(ring, trust, slot, receiver)
    }
  }
}

// A hand that the receiver can end up with, once each peer has relayed what it was dealt. The liar
// relays what it likes, to anyone but itself.
pub spec fn is_relayed(
  ring: Ring,
  trust: Trust,
  receiver: BranchId,
  hand: [Part?],
  dealt: [Part?],
  chunk_size: Size,
  liar: BranchId?,
) -> Bool {
  is_screened(ring, trust, receiver, hand, chunk_size)
    and hand.size == dealt.size
    and every slot, part in dealt {
      is_kept = part?.size == parity.part_size(chunk_size, dealt.size)
        and is_due(ring, trust, slot, receiver)
      if ring.peer_at(slot) != liar or receiver == liar {
        hand[slot] == if is_kept { part } else { none }
      }
    }
}

// If the source is honest, a peer reads its chunk or sees a mismatch.
pub proof fn true_deal_is_never_misread(
  ring: Ring,
  trust: Trust,
  receiver: BranchId,
  hand: [Part?],
  dealt: [Part?],
  chunk: [u8],
  liar: BranchId?,
) {
  require trust.allows(liar), liar != ring.source, receiver != ring.source
  require not trust.is_expelled(receiver)
  require is_true_deal(ring, trust, dealt, chunk),
    is_relayed(ring, trust, receiver, hand, dealt, chunk.size, liar)

  claim if read(ring, trust, receiver, hand, chunk.size) is some(found) { found == chunk }

  // It takes another peer, who lies and is still in, to cause a mismatch.
  spec is_exposed =
    liar is some(id) and id != receiver and ring.is_peer(id) and not trust.is_expelled(id)
  claim is_exposed or read(ring, trust, receiver, hand, chunk.size) == chunk

  if is_exposed and liar is some(peer) {
    parity.survives_one_bad_part(chunk, hand, ring.slot_of(peer))
  } else {
    true_parts_read_back(ring, trust, receiver, hand, chunk, liar)
  }
}

// Two honest peers that see no mismatch read the same chunk. A lying source may have dealt any
// parts or none, and may have a closed link. Then `chunk` matters only for its size.
pub proof fn quiet_peers_agree(
  ring: Ring,
  trust: Trust,
  me: BranchId,
  mine: [Part?],
  you: BranchId,
  yours: [Part?],
  dealt: [Part?],
  chunk: [u8],
  liar: BranchId?,
) {
  require trust.allows(liar), me != ring.source, me != liar, you != ring.source, you != liar
  require liar == ring.source or is_true_deal(ring, trust, dealt, chunk)
  require is_relayed(ring, trust, me, mine, dealt, chunk.size, liar)
  require is_relayed(ring, trust, you, yours, dealt, chunk.size, liar)

  claim if read(ring, trust, me, mine, chunk.size) is some(one)
      and read(ring, trust, you, yours, chunk.size) is some(other) {
    one == other
  }

  if liar == ring.source {
    // Every relay was honest, so they hold the same hand.
    prove mine == yours
  } else {
    true_deal_is_never_misread(ring, trust, me, mine, dealt, chunk, liar)
    true_deal_is_never_misread(ring, trust, you, yours, dealt, chunk, liar)
  }
}
