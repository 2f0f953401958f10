// Each of the six rounds keeps the branches in step, whatever the liar sends.
part of branch

spec fn World.plays(self, round: Round, next: World, inboxes: [List<Message?>]) -> Bool {
  @is_in_step() and @lead().round() == round and @leads_to(next, inboxes)
}

// Every branch that's still in has gone on to this round, and knows what it knew before.
spec fn World.moves_on_to(self, round: Round, next: World) -> Bool {
  next.branches.size == @branches.size and every id, branch in @branches {
    later = next.branches[id]
    later.id == id
      and later.plan == branch.plan
      and later.master == branch.master
      and branch.knows_as_much_as(later)
      and later.stage.round() == if @is_in(id) { round } else { :deal }
  }
}

pub proof fn after_deal(world: World, next: World, inboxes: [List<Message?>]) {
  require world.plays(:deal, next, inboxes)
  claim next.is_in_step()

  prove world.moves_on_to(:relay, next)
  prove next.is_aligned()

  if world.lead().master_chunk() is some(chunk) {
    prove every slot, part in parity.encode(chunk, world.branches.size - 1) {
      if world.trust().is_open(source, slot + 1) { next.dealt()[slot] == part }
    } by {
      prove inboxes[slot + 1][source] == world.lead().message_for(slot + 1)
      unfold world.branches[slot + 1].leads_to(next.branches[slot + 1], inboxes[slot + 1])
    }
  }

  prove next.is_dealt()
}

pub proof fn after_relay(world: World, next: World, inboxes: [List<Message?>]) {
  require world.plays(:relay, next, inboxes)
  claim next.is_in_step()

  prove world.moves_on_to(:alarm, next)
  prove next.is_aligned()
  prove every id in 1..world.branches.size {
    if world.is_in(id) { next.branches[id].has_read(world.dealt(), world.liar) }
  } by {
    peer_reads_its_hand(world, id, next.branches[id], inboxes[id])
  }

  prove next.branches[source].has_own_chunk()

  relayed_hands_fit(next, world.dealt())
}

// This peer holds a hand that came of relaying these parts, and has read it.
spec fn Branch.has_read(self, dealt: [Part?], liar: Int) -> Bool {
  @stage is :alarm(sighting)
    and sighting.transcript is :held(hand)
    and exchange.is_relayed(@trust, @id, hand, dealt, @chunk_size(), liar)
    and exchange.read(@trust, @id, hand, @chunk_size()) returns _
    and sighting.chunk == exchange.read(@trust, @id, hand, @chunk_size())
}

spec fn Branch.has_own_chunk(self) -> Bool {
  @id != source or (@stage is :alarm(sighting) and @sees(sighting, []))
}

proof fn peer_reads_its_hand(world: World, id: BranchId, later: Branch, inbox: List<Message?>) {
  require world.is_aligned(), world.lead().round() == :relay
  require source < id < world.branches.size, world.is_in(id)
  require world.may_deliver(inbox, id), world.branches[id].leads_to(later, inbox)
  claim later.has_read(world.dealt(), world.liar)

  unfold world.branches[id].leads_to(later, inbox)
  heard = world.branches[id].without_closed_links(inbox)
  prove every slot, part in world.dealt() {
    if (slot + 1 != world.liar or id == world.liar) and world.trust().is_open(slot + 1, id) {
      part_in(heard[slot + 1]) == part
    }
  }
}

proof fn relayed_hands_fit(world: World, dealt: [Part?]) {
  require world.is_aligned(), world.lead().round() == :alarm, dealt.size == world.branches.size - 1
  require if world.lead().master_chunk() is some(chunk) {
    exchange.is_true_deal(world.trust(), dealt, chunk)
  }

  require world.branches[source].has_own_chunk()
  require every id in 1..world.branches.size {
    if world.is_in(id) { world.branches[id].has_read(dealt, world.liar) }
  }

  claim world.is_sighted()

  prove world.are_truthful(world.testimonies())

  chunk = world.lead().master_chunk() else repeated_byte(0, world.lead().chunk_size())
  prove chunk.size == world.lead().chunk_size()
  prove world.liar == source or exchange.is_true_deal(world.trust(), dealt, chunk)
  prove chunk.size <= Size.max_items() by { prove world.branches[source].master is not none }
  prove every id in 1..world.branches.size {
    every other in 1..world.branches.size {
      if world.is_in(id) and world.is_in(other) {
        read_well(world.branches[id], world.branches[other], chunk, world.liar)
      }
    }
  } by {
    peers_read_well(world.branches[id], world.branches[other], dealt, chunk, world.liar)
  }
}

// `chunk` is an honest source's. Otherwise it matters only for its size.
spec fn read_well(peer: Branch, other: Branch, chunk: [u8], liar: Int) -> Bool {
  found = peer.sighted_chunk() else return peer.id != liar and peer.trust.expelled.is_empty()
  if liar == source {
    other.sighted_chunk() is none or other.sighted_chunk() == found
  } else {
    found == chunk
  }
}

proof fn peers_read_well(peer: Branch, other: Branch, dealt: [Part?], chunk: [u8], liar: Int) {
  require peer.id != source, other.id != source, peer.round() is not none
  require peer.trust.blames_only(liar), identical(peer.trust, other.trust)
  require peer.chunk_size() == other.chunk_size() == chunk.size
  require peer.has_read(dealt, liar), other.has_read(dealt, liar)
  require liar == source or exchange.is_true_deal(peer.trust, dealt, chunk)
  claim read_well(peer, other, chunk, liar)

  if peer.testimony().transcript is some(:held(mine))
      and other.testimony().transcript is some(:held(yours)) {
    if liar == source {
      exchange.quiet_peers_agree(peer.trust, peer.id, mine, other.id, yours, dealt, chunk, liar)
    } else {
      exchange.true_deal_is_never_misread(peer.trust, peer.id, mine, dealt, chunk, liar)
    }
  }
}
