// Why an inquiry never blames an honest branch, and why it always finds something.
part of inquiry

// The honest branches followed the rules in an exchange, and these are their true reports of it.
pub spec fn are_truthful(
  ring: Ring,
  testimonies: [Testimony],
  trust: Trust,
  chunk_size: Size,
  liar: BranchId?,
) -> Bool {
  count = testimonies.size
  ring.branch_count == count <= Size.max_items()
    and (liar == ring.source
      or testimonies[ring.source].is_true_of_source(chunk_size, ring.peer_count()))
    and (every peer in 0..count {
      peer == ring.source
        or peer == liar
        or testimonies[peer].is_true_of_peer(ring, trust, peer, chunk_size)
    })
    and every peer in 0..count {
      every other in 0..count {
        if ring.is_peer(peer) and peer != liar and other != liar and trust.is_open(peer, other) {
          slot = ring.slot_of(peer)
          testimonies[other].part_at(slot, ring.peer_count())
            == testimonies[peer].part_at(slot, ring.peer_count())
        }
      }
    }
}

pub spec fn Testimony.is_true_of_source(self, chunk_size: Size, part_count: PartCount) -> Bool {
  not @raised_alarm
    and @transcript is some(:dealt(chunk))
    and chunk.size == chunk_size
    and parity.encode(chunk, part_count) returns _
}

pub spec fn Testimony.is_true_of_peer(
  self,
  ring: Ring,
  trust: Trust,
  peer: BranchId,
  chunk_size: Size,
) -> Bool {
  @transcript is some(:held(hand))
    and exchange.is_screened(ring, trust, peer, hand, chunk_size)
    and exchange.read(ring, trust, peer, hand, chunk_size) returns _
    and @raised_alarm == (exchange.read(ring, trust, peer, hand, chunk_size) is none)
}

// The part in this slot, according to the testimony.
pub spec fn Testimony.part_at(self, slot: Int, part_count: PartCount) -> Part? {
  match try @transcript {
    :dealt(chunk) => parity.encode(chunk, part_count).get(slot)
    :held(hand) => try hand.get(slot)
  }
}

// However the liar acts and whatever it testifies, every finding involves it.
pub proof fn spares_the_honest(
  ring: Ring,
  trust: Trust,
  testimonies: [Testimony],
  chunk_size: Size,
  liar: BranchId?,
) {
  require trust.blames_only(liar), are_truthful(ring, testimonies, trust, chunk_size, liar)
  claim judge(ring, trust, testimonies, chunk_size).blame_only(liar)

  accounts = examine_all(ring, trust, testimonies, chunk_size)

  // An honest branch shows no violation, and stands by the parts that it truly had.
  prove every branch, account in accounts {
    if branch != liar {
      account is :stands_by(hand) and every slot, part in hand {
        part == testimonies[branch].part_at(slot, ring.peer_count())
      }
    }
  }

  prove every link in disputes_in(ring, trust, accounts) { link.involves(liar) }
}

// Whoever raises an alarm, truly or not, the inquiry finds something.
pub proof fn no_alarm_is_in_vain(
  ring: Ring,
  trust: Trust,
  testimonies: [Testimony],
  chunk_size: Size,
  alarmed: BranchId,
  liar: BranchId?,
) {
  require testimonies.size == ring.branch_count,
    trust.blames_only(liar),
    not trust.is_expelled(ring.source)
  require testimonies.size <= Size.max_items()
  require alarmed < testimonies.size, testimonies[alarmed].raised_alarm
  require not trust.is_expelled(alarmed)

  claim judge(ring, trust, testimonies, chunk_size) != Findings {}

  // If nothing were found, the alarmed peer would hold just the parts of the source's chunk.
  accounts = examine_all(ring, trust, testimonies, chunk_size)
  if violations_in(trust, accounts).is_empty() and disputes_in(ring, trust, accounts).is_empty() {
    if testimonies[ring.source].transcript is some(:dealt(chunk))
        and accounts[alarmed] is :stands_by(hand) {
      parts = parity.encode(chunk, hand.size)
      prove every slot, part in parts {
        if exchange.is_due(ring, trust, slot, alarmed) { hand[slot] == part }
      } by {
        // The part's peer has no conflict with the source, or with the alarmed peer.
        reports_part_alike(ring, trust, accounts, slot, ring.source)
        reports_part_alike(ring, trust, accounts, slot, alarmed)
      }

      exchange.true_parts_read_back(ring, trust, alarmed, hand, chunk, liar)
    }
  }
}

// With no dispute, a branch that's linked to a part's peer reports that part as the peer does.
proof fn reports_part_alike(
  ring: Ring,
  trust: Trust,
  accounts: [Account],
  slot: Size,
  other: BranchId,
) {
  require accounts.size == ring.branch_count, slot < ring.peer_count(), other < accounts.size
  require every account in accounts {
    if account is :stands_by(hand) { hand.size == ring.peer_count() }
  }

  require every high in 0..accounts.size {
    every low in 0..high { are_at_peace(ring, trust, accounts, low, high) }
  }

  claim if trust.is_open(ring.peer_at(slot), other)
      and accounts[ring.peer_at(slot)] is :stands_by(own)
      and accounts[other] is :stands_by(hand) {
    hand[slot] == own[slot]
  }
}

// If these two still have a link, their accounts of it agree.
spec fn are_at_peace(
  ring: Ring,
  trust: Trust,
  accounts: [Account],
  low: BranchId,
  high: BranchId,
) -> Bool {
  not (trust.is_open(low, high)
    and conflict(ring, Dispute { low, high }, accounts[low], accounts[high]))
}

// `spares_the_honest` and `no_alarm_is_in_vain` together, as a whole broadcast needs them.
pub proof fn finds_news_of_the_liar(
  ring: Ring,
  trust: Trust,
  testimonies: [Testimony],
  chunk_size: Size,
  liar: BranchId?,
) {
  require trust.blames_only(liar), trust.expelled.is_empty(), chunk_size <= Size.max_items()
  require are_truthful(ring, testimonies, trust, chunk_size, liar)
  require testimonies.any(testimony => testimony.raised_alarm)

  claim judge(ring, trust, testimonies, chunk_size).blame_only(liar)
  claim judge(ring, trust, testimonies, chunk_size).are_news_to(trust)

  spares_the_honest(ring, trust, testimonies, chunk_size, liar)
  if testimonies.find_where(testimony => testimony.raised_alarm) is some(alarmed) {
    no_alarm_is_in_vain(ring, trust, testimonies, chunk_size, alarmed, liar)
  }
}
