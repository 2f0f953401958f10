// What one round does to one branch, in the terms that the proof of a whole broadcast uses.
part of branch

// Whether receiving this inbox turns the branch into `next`.
pub spec fn Branch.leads_to(self, next: Branch, inbox: List<Message?>) -> Bool {
  opaque
  if inbox.size != @plan.ring.branch_count or inbox.size > Size.max_items() { return false }
  if @round() is none { return identical(next, self) }
  if next.id != @id or next.plan != @plan or next.master != @master { return false }

  heard = @without_closed_links(inbox)
  match @stage {
    :deal => @knows_as_much_as(next)
      and next.stage is :relay(part)
      and part == @part_to_relay(heard[@plan.ring.source])
    :relay(_) =>
      @knows_as_much_as(next) and next.stage is :alarm(sighting) and @sees(sighting, heard)
    :alarm(sighting) => @knows_as_much_as(next)
      and next.stage is :alarm_echo(kept, echoes)
      and kept == sighting
      and echoes == agreement.echo(@id, heard.map(alarm_in))
    :alarm_echo(sighting, _) => @keeps_or_inquires(next, sighting, agreed_alarms(heard))
    :transcript(_, alarms) => @knows_as_much_as(next)
      and next.stage is :transcript_echo(echoes, kept)
      and kept == alarms
      and echoes == agreement.echo(@id, @transcripts_to_echo(heard))
    :transcript_echo(_, alarms) => agreed_testimonies(heard, alarms) returns _
      and @concludes(next, agreed_testimonies(heard, alarms))
  }
}

spec fn Branch.knows_as_much_as(self, next: Branch) -> Bool {
  next.contents == @contents and identical(next.trust, @trust) and next.inquiries == @inquiries
}

spec fn Branch.sees(self, sighting: Sighting, heard: [Message?]) -> Bool {
  if @master_chunk() is some(chunk) {
    return sighting.chunk == chunk and sighting.transcript is :dealt(told) and told == chunk
  }

  @plan.ring.branch_count == heard.size <= Size.max_items()
    and sighting.transcript is :held(hand)
    and relayed_parts(@plan.ring, heard) returns _
    and exchange.screen(
      @plan.ring,
      @trust,
      @id,
      relayed_parts(@plan.ring, heard),
      @chunk_size(),
    ) returns _
    and hand
      == exchange.screen(@plan.ring, @trust, @id, relayed_parts(@plan.ring, heard), @chunk_size())
    and exchange.read(@plan.ring, @trust, @id, hand, @chunk_size()) returns _
    and sighting.chunk == exchange.read(@plan.ring, @trust, @id, hand, @chunk_size())
}

spec fn Branch.keeps_or_inquires(self, next: Branch, sighting: Sighting, alarms: [Bool]) -> Bool {
  if alarms.has(true) {
    @knows_as_much_as(next)
      and next.stage is :transcript(transcript, kept)
      and transcript == sighting.transcript
      and kept == alarms
  } else {
    next.stage is :deal
      and identical(next.trust, @trust)
      and next.inquiries == @inquiries
      and sighting.chunk is some(chunk)
      and next.contents == @contents + chunk
  }
}

spec fn Branch.concludes(self, next: Branch, testimonies: [Testimony]) -> Bool {
  if not (@plan.ring.branch_count == testimonies.size <= Size.max_items()) { return false }

  @inquiry_into(testimonies) returns _
    and inquiry.judge(@plan.ring, @trust, testimonies, @chunk_size()) returns _
    and @trust.after(inquiry.judge(@plan.ring, @trust, testimonies, @chunk_size())) returns _
    and identical(
      next.trust,
      @trust.after(inquiry.judge(@plan.ring, @trust, testimonies, @chunk_size())),
    )
    and next.inquiries == @inquiries + [@inquiry_into(testimonies)]
    and next.stage is :deal
    and if next.trust.is_expelled(@plan.ring.source) {
      next.contents == @contents
    } else {
      testimonies[@plan.ring.source].transcript is some(:dealt(chunk))
        and next.contents == @contents + chunk
    }
}
