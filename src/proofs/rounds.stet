// Each of the six rounds keeps the branches in step, whatever the liar sends.
part of branch

pub proof fn World.stays_in_step(self, next: World, inboxes: [List<Message?>]) {
  require @is_in_step(), @lead().round() is not none, @leads_to(next, inboxes)
  claim next.is_in_step()

  round = @lead().round()
  if round == :deal { after_deal(self, next, inboxes) }
  if round == :relay { after_relay(self, next, inboxes) }
  if round == :alarm { after_alarm(self, next, inboxes) }
  if round == :alarm_echo { after_alarm_echo(self, next, inboxes) }
  if round == :transcript { after_transcript(self, next, inboxes) }
  if round == :transcript_echo { after_transcript_echo(self, next, inboxes) }
}

pub proof fn World.has_rounds_left(self) {
  require @is_in_step(), @lead().round() is not none
  claim @lead().rounds_played() < @lead().plan.max_rounds()
}

pub proof fn World.lets_alarms_through(self, id: BranchId, inbox: List<Message?>) {
  require @is_in_step(), id < @branches.size, @may_deliver(inbox, id)
  claim @branches[id].is_not_silenced(inbox)

  if @branches[id].round() == :alarm_echo { alarms_are_agreed(self, id, inbox) }
}

spec fn World.plays(self, round: Round, next: World, inboxes: [List<Message?>]) -> Bool {
  @is_in_step() and @lead().round() == round and @leads_to(next, inboxes)
}

// Every branch that's still in has gone on to this round, and knows what it knew before.
spec fn World.moves_on_to(self, round: Round, next: World) -> Bool {
  next.ring == @ring and identical(next.known, @known) and every id, branch in @branches {
    later = next.branches[id]
    later.id == id
      and later.plan == branch.plan
      and later.master == branch.master
      and branch.knows_as_much_as(later)
      and later.stage.round() == if @is_in(id) { round } else { :deal }
  }
}

proof fn after_deal(world: World, next: World, inboxes: [List<Message?>]) {
  require world.plays(:deal, next, inboxes)
  claim next.is_in_step()

  prove world.moves_on_to(:relay, next)
  prove next.is_aligned()

  if world.lead().master_chunk() is some(chunk) {
    prove every slot, part in parity.encode(chunk, world.ring.peer_count()) {
      if world.trust().is_open(world.ring.source, world.ring.peer_at(slot)) {
        next.dealt()[slot] == part
      }
    } by {
      prove inboxes[world.ring.peer_at(slot)][world.ring.source]
        == world.lead().message_for(world.ring.peer_at(slot))
    }
  }
}

proof fn after_relay(world: World, next: World, inboxes: [List<Message?>]) {
  require world.plays(:relay, next, inboxes)
  claim next.is_in_step()

  prove world.moves_on_to(:alarm, next)
  prove next.is_aligned()
  prove every id in 0..world.branches.size {
    if world.ring.is_peer(id) and world.is_in(id) {
      next.branches[id].has_read(world.dealt(), world.liar)
    }
  } by {
    peer_reads_its_hand(world, id, next.branches[id], inboxes[id])
  }

  prove next.branches[world.ring.source].has_own_chunk()

  relayed_hands_fit(next, world.dealt())
}

// This peer holds a hand that came of relaying these parts, and has read it.
spec fn Branch.has_read(self, dealt: [Part?], liar: BranchId?) -> Bool {
  @stage is :alarm(sighting)
    and sighting.transcript is :held(hand)
    and exchange.is_relayed(@plan.ring, @trust, @id, hand, dealt, @chunk_size(), liar)
    and exchange.read(@plan.ring, @trust, @id, hand, @chunk_size()) returns _
    and sighting.chunk == exchange.read(@plan.ring, @trust, @id, hand, @chunk_size())
}

spec fn Branch.has_own_chunk(self) -> Bool {
  @id != @plan.ring.source or (@stage is :alarm(sighting) and @sees(sighting, []))
}

proof fn peer_reads_its_hand(world: World, id: BranchId, later: Branch, inbox: List<Message?>) {
  require world.is_aligned(), world.lead().round() == :relay
  require world.ring.is_peer(id), world.is_in(id)
  require world.may_deliver(inbox, id), world.branches[id].leads_to(later, inbox)
  claim later.has_read(world.dealt(), world.liar)

  unfold world.branches[id].leads_to(later, inbox)
  heard = world.branches[id].without_closed_links(inbox)
  prove every slot, part in world.dealt() {
    if (world.ring.peer_at(slot) != world.liar or id == world.liar)
        and world.trust().is_open(world.ring.peer_at(slot), id) {
      part_in(heard[world.ring.peer_at(slot)]) == part
    }
  }
}

proof fn relayed_hands_fit(world: World, dealt: [Part?]) {
  require world.is_aligned(), world.lead().round() == :alarm, dealt.size == world.ring.peer_count()
  require if world.lead().master_chunk() is some(chunk) {
    exchange.is_true_deal(world.ring, world.trust(), dealt, chunk)
  }

  require world.branches[world.ring.source].has_own_chunk()
  require every id in 0..world.branches.size {
    if world.ring.is_peer(id) and world.is_in(id) { world.branches[id].has_read(dealt, world.liar) }
  }

  claim world.is_sighted()

  prove world.are_truthful(world.testimonies())

  chunk = world.lead().master_chunk() else repeated_byte(0, world.lead().chunk_size())
  prove chunk.size == world.lead().chunk_size()
  prove world.liar == world.ring.source
    or exchange.is_true_deal(world.ring, world.trust(), dealt, chunk)
  prove chunk.size <= Size.max_items() by {
    prove world.branches[world.ring.source].master is not none
  }

  prove every id in 0..world.branches.size {
    every other in 0..world.branches.size {
      if world.ring.is_peer(id)
          and world.ring.is_peer(other)
          and world.is_in(id)
          and world.is_in(other) {
        read_well(world.branches[id], world.branches[other], chunk, world.liar)
      }
    }
  } by {
    peers_read_well(world.branches[id], world.branches[other], dealt, chunk, world.liar)
  }
}

// `chunk` is an honest source's. Otherwise it matters only for its size.
spec fn read_well(peer: Branch, other: Branch, chunk: [u8], liar: BranchId?) -> Bool {
  found = peer.sighted_chunk()
    else return peer.id != liar and liar is not none and peer.trust.expelled.is_empty()
  if liar == peer.plan.ring.source {
    other.sighted_chunk() is none or other.sighted_chunk() == found
  } else {
    found == chunk
  }
}

proof fn peers_read_well(
  peer: Branch,
  other: Branch,
  dealt: [Part?],
  chunk: [u8],
  liar: BranchId?,
) {
  require peer.id != peer.plan.ring.source,
    other.id != peer.plan.ring.source,
    peer.plan == other.plan,
    peer.round() is not none
  require peer.trust.allows(liar), identical(peer.trust, other.trust)
  require peer.chunk_size() == other.chunk_size() == chunk.size, chunk.size <= Size.max_items()
  require peer.has_read(dealt, liar), other.has_read(dealt, liar)
  require liar == peer.plan.ring.source
    or exchange.is_true_deal(peer.plan.ring, peer.trust, dealt, chunk)
  claim read_well(peer, other, chunk, liar)

  if peer.testimony().transcript is some(:held(mine))
      and other.testimony().transcript is some(:held(yours)) {
    if liar == peer.plan.ring.source {
      exchange.quiet_peers_agree(
        peer.plan.ring, peer.trust, peer.id, mine, other.id, yours, dealt, chunk, liar,
      )
    } else {
      exchange.true_deal_is_never_misread(
        peer.plan.ring, peer.trust, peer.id, mine, dealt, chunk, liar,
      )
    }
  }
}

proof fn after_alarm(world: World, next: World, inboxes: [List<Message?>]) {
  require world.plays(:alarm, next, inboxes)
  claim next.is_in_step()

  prove world.moves_on_to(:alarm_echo, next)

  sightings_last(world, next)

  count = world.branches.size
  prove every speaker in 0..count {
    every seat in 0..3 {
      witness = agreement.witness_of(speaker, seat, count)
      world.is_heard(
        world.stated_alarms()[speaker],
        next.alarm_echoes()[witness][seat],
        speaker,
        witness,
      )
    }
  } by {
    witness = agreement.witness_of(speaker, seat, count)
    witness_hears_alarm(world, speaker, seat, witness, next.branches[witness], inboxes[witness])
  }
}

proof fn sightings_last(world: World, next: World) {
  require world.is_aligned(), world.is_sighted(), world.lead().round() == :alarm
  require next.liar == world.liar, world.moves_on_to(:alarm_echo, next)
  require every id, branch in world.branches {
    next.branches[id].stage.sighting() == branch.stage.sighting()
  }

  claim next.is_sighted() and next.stated_alarms() == world.stated_alarms()

  prove next.testimonies() == world.testimonies()
}

// A witness hears what an honest speaker said, unless their link is closed.
spec fn World.is_heard<T: Copy + Equal>(
  self,
  said: T?,
  heard: T?,
  speaker: BranchId,
  witness: BranchId,
) -> Bool {
  if @trust().is_open(speaker, witness) { speaker == @liar or heard == said } else { heard is none }
}

proof fn witness_hears_alarm(
  world: World,
  speaker: BranchId,
  seat: Int,
  witness: BranchId,
  later: Branch,
  inbox: List<Message?>,
) {
  require world.is_aligned(), world.lead().round() == :alarm
  require speaker < world.branches.size, 0 <= seat < 3
  require witness == agreement.witness_of(speaker, seat, world.branches.size)
  require world.may_deliver(inbox, witness), world.branches[witness].leads_to(later, inbox)
  claim if later.stage is :alarm_echo(_, echoes) {
    world.is_heard(world.stated_alarms()[speaker], echoes[seat], speaker, witness)
  }

  heard = world.branches[witness].without_closed_links(inbox)
  agreement.echo_is_of_the_speaker(speaker, seat, heard.map(alarm_in))
}

// Every branch that's still in decides the same about each alarm, and rightly about an honest one.
proof fn alarms_are_agreed(world: World, id: BranchId, inbox: List<Message?>) {
  require world.is_aligned(), world.lead().round() == :alarm_echo, world.are_alarms_witnessed()
  require id < world.branches.size, world.is_in(id), world.may_deliver(inbox, id)
  claim world.are_agreed_alarms(agreed_alarms(world.branches[id].without_closed_links(inbox)))

  view = world.branches[id].without_closed_links(inbox).map(alarm_echoes_in)
  echoes = world.alarm_echoes()
  prove agreement.is_view_of(echoes, view, id, world.trust(), world.liar)
  prove every speaker in 0..world.branches.size {
    world.is_agreed_alarm(speaker, agreement.decide(speaker, view) == true)
  } by {
    agreement.every_view_agrees(
      world.stated_alarms(),
      echoes,
      view,
      id,
      speaker,
      world.trust(),
      world.liar,
    )
  }
}

spec fn World.are_agreed_alarms(self, alarms: [Bool]) -> Bool {
  alarms.size == @branches.size
    and every speaker, is_raised in alarms { @is_agreed_alarm(speaker, is_raised) }
}

spec fn World.is_agreed_alarm(self, speaker: BranchId, is_raised: Bool) -> Bool {
  require speaker < @branches.size

  is_raised == (agreement.decide(speaker, @alarm_echoes()) == true)
    and (speaker == @liar or is_raised == @branches[speaker].testimony().raised_alarm)
    and (@is_in(speaker) or not is_raised)
}

proof fn after_alarm_echo(world: World, next: World, inboxes: [List<Message?>]) {
  require world.plays(:alarm_echo, next, inboxes)
  claim next.is_in_step()

  lead = world.lead()
  alarms = agreed_alarms(lead.without_closed_links(inboxes[lead.id]))
  alarms_are_agreed(world, lead.id, inboxes[lead.id])
  prove every id, branch in world.branches {
    if world.is_in(id) {
      branch.stage is :alarm_echo(sighting, _)
        and branch.keeps_or_inquires(next.branches[id], sighting, alarms)
    }
  } by {
    alarms_are_agreed(world, id, inboxes[id])
    prove agreed_alarms(branch.without_closed_links(inboxes[id])) == alarms
    unfold branch.leads_to(next.branches[id], inboxes[id])
  }

  prove world.leaves_the_expelled(next)
  all_keep_or_all_inquire(world, next, alarms)
}

spec fn World.leaves_the_expelled(self, next: World) -> Bool {
  next.liar == @liar
    and next.ring == @ring
    and identical(next.known, @known)
    and every id, branch in @branches {
      later = next.branches[id]
      (later.id, later.plan) == (id, branch.plan)
        and later.master == branch.master
        and (@is_in(id) or identical(later, branch))
    }
}

proof fn all_keep_or_all_inquire(world: World, next: World, alarms: [Bool]) {
  require world.is_aligned(), world.lead().round() == :alarm_echo, world.is_sighted()
  require world.are_agreed_alarms(alarms), world.leaves_the_expelled(next)
  require every id, branch in world.branches {
    if world.is_in(id) {
      branch.stage is :alarm_echo(sighting, _)
        and branch.keeps_or_inquires(next.branches[id], sighting, alarms)
    }
  }

  claim next.is_in_step()

  unfold world.is_sighted()
  if alarms.has(true) {
    prove world.moves_on_to(:transcript, next)
    prove next.is_aligned()
    prove next.is_alarmed()
    prove every id, testimony in world.testimonies() {
      id == world.liar or next.testimonies()[id] == testimony
    }

    truth_lasts(world, world.testimonies(), next, next.testimonies())
  } else {
    prove next.is_aligned()
  }
}

// Only the honest branches' testimonies have to stay the same.
proof fn truth_lasts(world: World, before: [Testimony], next: World, after: [Testimony]) {
  require world.are_truthful(before), after.size == before.size
  require next.liar == world.liar, next.ring == world.ring
  require world.lead().knows_as_much_as(next.lead())
  require next.lead().plan == world.lead().plan, next.lead().master == world.lead().master
  require world.liar != world.ring.source or world.lead().master is none
  require every id, testimony in before { id == world.liar or after[id] == testimony }
  claim next.are_truthful(after)
}

proof fn after_transcript(world: World, next: World, inboxes: [List<Message?>]) {
  require world.plays(:transcript, next, inboxes)
  claim next.is_in_step()

  prove world.moves_on_to(:transcript_echo, next)
  prove next.is_aligned()
  prove every id, branch in world.branches { next.branches[id].alarms() == branch.alarms() }
  prove next.is_alarmed()

  count = world.branches.size
  told = world.testimonies().map(testimony => testimony.transcript)
  prove every speaker in 0..count {
    every seat in 0..3 {
      witness = agreement.witness_of(speaker, seat, count)
      world.is_heard(told[speaker], next.transcript_echoes()[witness][seat], speaker, witness)
    }
  } by {
    witness = agreement.witness_of(speaker, seat, count)
    witness_hears_transcript(
      world,
      speaker,
      seat,
      witness,
      next.branches[witness],
      inboxes[witness],
    )
  }

  transcripts_are_settled(world, next)
}

proof fn witness_hears_transcript(
  world: World,
  speaker: BranchId,
  seat: Int,
  witness: BranchId,
  later: Branch,
  inbox: List<Message?>,
) {
  require world.is_aligned(), world.lead().round() == :transcript
  require world.are_truthful(world.testimonies())
  require speaker < world.branches.size, 0 <= seat < 3
  require witness == agreement.witness_of(speaker, seat, world.branches.size)
  require world.may_deliver(inbox, witness), world.branches[witness].leads_to(later, inbox)
  claim if later.stage is :transcript_echo(echoes, _) {
    world.is_heard(world.branches[speaker].testimony().transcript, echoes[seat], speaker, witness)
  }

  heard = world.branches[witness].without_closed_links(inbox)
  agreement.echo_is_of_the_speaker(
    speaker,
    seat,
    world.branches[witness].transcripts_to_echo(heard),
  )
}

proof fn transcripts_are_settled(world: World, next: World) {
  spec told = world.testimonies().map(testimony => testimony.transcript)

  require world.is_aligned(), world.lead().round() == :transcript, world.is_alarmed()
  require world.are_truthful(world.testimonies())
  require next.liar == world.liar, world.moves_on_to(:transcript_echo, next)
  require next.lead().alarms() == world.lead().alarms()
  require agreement.are_echoes_of(told, next.transcript_echoes(), world.trust(), world.liar)

  claim next.are_transcripts_witnessed()

  prove every id, testimony in world.testimonies() {
    if id != world.liar { next.settled_testimonies()[id] == testimony }
  } by {
    agreement.true_echoes_decide(told, next.transcript_echoes(), id, world.trust(), world.liar)
  }

  truth_lasts(world, world.testimonies(), next, next.settled_testimonies())
}

proof fn after_transcript_echo(world: World, next: World, inboxes: [List<Message?>]) {
  require world.plays(:transcript_echo, next, inboxes)
  claim next.is_in_step()

  prove every id, branch in world.branches {
    branch.concludes(next.branches[id], world.settled_testimonies())
  } by {
    testimonies_are_agreed(world, id, next.branches[id], inboxes[id])
  }

  prove world.leaves_the_expelled(next)

  all_conclude_alike(world, next, world.settled_testimonies())
}

proof fn testimonies_are_agreed(world: World, id: BranchId, later: Branch, inbox: List<Message?>) {
  require world.is_aligned(), world.lead().round() == :transcript_echo
  require world.is_alarmed(), world.are_transcripts_witnessed(), id < world.branches.size
  require world.may_deliver(inbox, id), world.branches[id].leads_to(later, inbox)
  claim world.branches[id].concludes(later, world.settled_testimonies())

  heard = world.branches[id].without_closed_links(inbox)
  view = heard.map(transcript_echoes_in)
  echoes = world.transcript_echoes()
  told = world.settled_testimonies().map(testimony => testimony.transcript)
  prove agreement.is_view_of(echoes, view, id, world.trust(), world.liar)
  prove every speaker in 0..world.branches.size {
    agreement.decide(speaker, view) == agreement.decide(speaker, echoes)
  } by {
    agreement.every_view_agrees(told, echoes, view, id, speaker, world.trust(), world.liar)
  }

  prove identical(
    agreed_testimonies(heard, world.branches[id].alarms()),
    world.settled_testimonies(),
  )
}

proof fn all_conclude_alike(world: World, next: World, testimonies: [Testimony]) {
  require world.is_aligned(), world.lead().round() == :transcript_echo, world.is_liar_in()
  require world.are_truthful(testimonies), testimonies.any(testimony => testimony.raised_alarm)
  require world.leaves_the_expelled(next)
  require every id, branch in world.branches { branch.concludes(next.branches[id], testimonies) }
  claim next.is_in_step()

  inquiry.finds_news_of_the_liar(
    world.ring,
    world.trust(),
    testimonies,
    world.lead().chunk_size(),
    world.liar,
  )

  // This is what limits the number of inquiries.
  prove next.trust().blames_only(world.liar) and next.trust().strikes() > world.trust().strikes()
  prove every id, branch in world.branches {
    next.branches[id].keeps_up_with(next.lead(), world.liar)
  } by {
    two_conclude_alike(
      branch,
      next.branches[id],
      world.lead(),
      next.lead(),
      testimonies,
      world.liar,
    )
  }
}

proof fn two_conclude_alike(
  branch: Branch,
  later: Branch,
  lead: Branch,
  later_lead: Branch,
  testimonies: [Testimony],
  liar: BranchId?,
) {
  require branch.keeps_up_with(lead, liar), lead.trust.expelled.is_empty()
  require later.id == branch.id, later.plan == later_lead.plan
  require branch.concludes(later, testimonies), lead.concludes(later_lead, testimonies)
  claim later.keeps_up_with(later_lead, liar)
}
