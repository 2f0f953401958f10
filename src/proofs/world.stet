// All the branches together, and what's true of them between any two rounds.
part of branch

// `liar` is none if nobody lies and nobody was expelled before. `known` is what earlier runs found.
// The liar's own Branch is what it would know if it were honest.
// That follows the rules too, so it stays in step until it's expelled.
pub spec data World { ring: Ring, known: Trust, branches: List<Branch>, liar: BranchId? }
  where ring.branch_count == branches.size <= Size.max_items(),
    if liar is some(id) { id < branches.size }

// An honest branch, to compare the others with. It's the source if that's honest.
pub spec fn World.lead(self) -> Branch {
  @branches[if @liar == @ring.source { @ring.peer_at(0) } else { @ring.source }]
}

spec fn World.trust(self) -> Trust { @lead().trust }
spec fn World.is_in(self, id: BranchId) -> Bool { not @trust().is_expelled(id) }
spec fn World.is_liar_in(self) -> Bool { @liar is not none and @trust().expelled.is_empty() }

pub spec fn World.is_in_step(self) -> Bool {
  @is_aligned() and match @lead().round() {
    none | some(:deal) => @lead().stage is :deal
    some(:relay) => @is_dealt()
    some(:alarm) => @is_sighted()
    some(:alarm_echo) => @is_sighted() and @are_alarms_witnessed()
    some(:transcript) => @is_alarmed() and @are_truthful(@testimonies())
    some(:transcript_echo) => @is_alarmed() and @are_transcripts_witnessed()
  }
}

// The branches are at the same point, and know the same true things.
pub spec fn World.is_aligned(self) -> Bool {
  lead = @lead()
  lead.plan.ring == @ring
    and lead.trust.allows(@liar)
    and lead.builds_on(@known, @liar)
    and (if lead.master is some(master) { lead.contents.is_prefix_of(master.value) })
    and every id, branch in @branches { branch.id == id and branch.keeps_up_with(lead, @liar) }
}

// It has kept what was known, and learned more only by inquiries, each of which added a strike.
spec fn Branch.builds_on(self, known: Trust, liar: BranchId?) -> Bool {
  @trust.remembers(known)
    and known.strikes() + @inquiries.size <= @trust.strikes()
    and if @inquiries.is_empty() { identical(@trust, known) } else { liar is not none }
}

spec fn Branch.keeps_up_with(self, lead: Branch, liar: BranchId?) -> Bool {
  @plan == lead.plan
    and identical(@trust, lead.trust)
    and @inquiries == lead.inquiries
    and (@id == liar or @contents == lead.contents)
    and if @trust.is_expelled(@id) {
      @stage is :deal
    } else {
      @contents.size == lead.contents.size and @stage.round() == lead.stage.round()
    }
}

// An honest source's parts have reached their peers.
spec fn World.is_dealt(self) -> Bool {
  opaque
  if @lead().master_chunk() is some(chunk) {
    exchange.is_true_deal(@ring, @trust(), @dealt(), chunk)
  }
}

spec fn World.dealt(self) -> [Part?] {
  claim result.size == @ring.peer_count()
  claim every slot, part in result { part == @dealt_at(slot) }

  range_list(0, @ring.peer_count()).map(slot => @dealt_at(slot))
}

spec fn World.dealt_at(self, slot: Int) -> Part? {
  if not (0 <= slot < @ring.peer_count()) { return none }
  if @branches[@ring.peer_at(slot)].stage is :relay(part) { part } else { none }
}

// The exchange is over. Honest branches that saw no mismatch have the same chunk, and only an
// honest branch can have seen one, while the liar is still in.
spec fn World.is_sighted(self) -> Bool {
  opaque
  @are_truthful(@testimonies())
    and (every id, branch in @branches {
      if @is_in(id) and branch.sighted_chunk() is none { id != @liar and @is_liar_in() }
    })
    and (if @lead().master_chunk() is some(chunk) { @lead().sighted_chunk() == chunk })
    and every id, one in @branches {
      every other_id, other in @branches {
        if id != @liar
            and other_id != @liar
            and one.sighted_chunk() is some(a)
            and other.sighted_chunk() is some(b) {
          a == b
        }
      }
    }
}

spec fn Branch.sighted_chunk(self) -> List<u8>? { @stage.sighting()?.chunk }

// What each branch would truly testify, from the end of the exchange until it has done so.
spec fn World.testimonies(self) -> [Testimony] { @branches.map(branch => branch.testimony()) }

spec fn Branch.testimony(self) -> Testimony {
  match @stage {
    :alarm(sighting) | :alarm_echo(sighting, _) => Testimony {
      raised_alarm: sighting.chunk is none,
      transcript: sighting.transcript,
    }
    :transcript(transcript, alarms) => Testimony { raised_alarm: alarms[@id], transcript }
    else => Testimony { raised_alarm: false, transcript: none }
  }
}

spec fn World.are_truthful(self, testimonies: [Testimony]) -> Bool {
  inquiry.are_truthful(@ring, testimonies, @trust(), @lead().chunk_size(), @liar)
    and if @lead().master_chunk() is some(chunk) {
      testimonies[@ring.source].transcript is some(:dealt(told)) and told == chunk
    }
}

spec fn World.are_alarms_witnessed(self) -> Bool {
  opaque
  agreement.are_echoes_of(@stated_alarms(), @alarm_echoes(), @trust(), @liar)
}

spec fn World.stated_alarms(self) -> [Bool?] {
  @branches.map(branch => some(branch.testimony().raised_alarm))
}

spec fn World.alarm_echoes(self) -> [Echoes<Bool>] {
  @branches.map(branch => if branch.stage is :alarm_echo(_, echoes) {
    echoes
  } else {
    agreement.silence()
  })
}

// All agree on who raised an alarm, and someone did. That never happens once the liar is out.
spec fn World.is_alarmed(self) -> Bool {
  @is_liar_in()
    and @lead().alarms().has(true)
    and every branch in @branches { branch.alarms() == @lead().alarms() }
}

spec fn Branch.alarms(self) -> [Bool] {
  if @stage is :transcript(_, alarms) | :transcript_echo(_, alarms) { alarms } else { [] }
}

// The witnesses' echoes already settle each testimony, and the honest ones are true.
spec fn World.are_transcripts_witnessed(self) -> Bool {
  opaque
  transcripts = @settled_testimonies().map(testimony => testimony.transcript)
  agreement.are_echoes_of(transcripts, @transcript_echoes(), @trust(), @liar)
    and @are_truthful(@settled_testimonies())
}

spec fn World.transcript_echoes(self) -> [Echoes<Transcript>] {
  @branches.map(branch => {
    if branch.stage is :transcript_echo(echoes, _) { echoes } else { agreement.silence() }
  })
}

spec fn World.settled_testimonies(self) -> [Testimony] {
  claim result.size == @branches.size
  claim every id, testimony in result { testimony == @settled_testimony(id) }

  range_list(0, @branches.size).map(id => @settled_testimony(id))
}

spec fn World.settled_testimony(self, id: Int) -> Testimony {
  Testimony {
    raised_alarm: @lead().alarms().get(id) == true,
    transcript: if 0 <= id < @branches.size {
      agreement.decide(id, @transcript_echoes())
    } else {
      none
    },
  }
}

// The inbox has what each honest branch sent to this one. The liar's message may be anything,
// unless it's to itself.
pub spec fn World.may_deliver(self, inbox: [Message?], to: BranchId) -> Bool {
  inbox.size == @branches.size and every from, sender in @branches {
    sender.can_deal() and if from != @liar or to == @liar { inbox[from] == sender.message_for(to) }
  }
}

// One round takes this world to the next, as each branch receives its inbox.
pub spec fn World.leads_to(self, next: World, inboxes: [List<Message?>]) -> Bool {
  next.liar == @liar
    and next.ring == @ring
    and identical(next.known, @known)
    and inboxes.size == @branches.size
    and every id, branch in @branches {
      @may_deliver(inboxes[id], id) and branch.leads_to(next.branches[id], inboxes[id])
    }
}
