// The rules that each branch follows. In each round a branch first says what it sends, and then
// takes in what arrived. It knows nothing but the plan, earlier findings and its own messages.
part proofs/step, proofs/world, proofs/rounds

import ./agreement { Echoes }
import ./exchange
import ./impossible { impossible }
import ./inquiry { Testimony, Transcript }
import ./message { Message, Round }
import ./parity { Part, PartCount }
import ./plan { BranchId, Plan, Ring }
import ./trust { Findings, Trust }

// One message, and everyone that it goes to. That may include the sender.
pub data Post { message: Message, recipients: List<BranchId> }

// An inquiry that was held. Chunks are numbered from 0.
pub data Inquiry { chunk: Size, alarmed: List<BranchId>, findings: Findings }

// What a branch saw in an exchange, and the chunk that it read there unless it saw a mismatch.
data Sighting { transcript: Transcript, chunk: List<u8>? }

// The round that's next, with what the branch has to remember for it.
type Stage =
  | deal
  | relay(Part?)
  | alarm(Sighting)
  | alarm_echo(Sighting, Echoes<Bool>)
  | transcript(Transcript, alarms: List<Bool>)
  | transcript_echo(Echoes<Transcript>, alarms: List<Bool>)

fn Stage.round(self) -> Round {
  match self {
    :deal => :deal
    :relay(_) => :relay
    :alarm(_) => :alarm
    :alarm_echo(_, _) => :alarm_echo
    :transcript(_, _) => :transcript
    :transcript_echo(_, _) => :transcript_echo
  }
}

spec fn Stage.sighting(self) -> Sighting? {
  match self {
    :alarm(sighting) | :alarm_echo(sighting, _) => sighting
    else => none
  }
}

// What's kept here to be sent in a later round isn't oversized.
spec fn Stage.fits(self, chunk_size: Size, part_count: PartCount) -> Bool {
  match self {
    :deal | :relay(none) => true
    :relay(some(part)) => Message.part(part).fits(chunk_size, part_count)
    :alarm(sighting) | :alarm_echo(sighting, _) => sighting.transcript.fits(chunk_size, part_count)
    :transcript(transcript, _) => transcript.fits(chunk_size, part_count)
    :transcript_echo(echoes, _) => Message.transcript_echoes(echoes).fits(chunk_size, part_count)
  }
}

pub type Branch {
  pub readonly id: BranchId,
  pub readonly plan: Plan,
  pub readonly contents: List<u8> = [],  // the chunks that have been agreed so far
  pub readonly trust: Trust,
  pub readonly inquiries: List<Inquiry> = [],
  master: Frozen<List<u8>>?,  // only the source has this
  stage: Stage = :deal,
}
  claim @id < @plan.ring.branch_count
  claim if @id == @plan.ring.source {
    @master?.size == @plan.recording_size
  } else {
    @master is none
  }

  // It keeps whole chunks, and no more of them than the recording has.
  claim @contents.size <= @plan.recording_size
  claim @contents.size == @plan.recording_size or @contents.size % @plan.chunk_size == 0
  claim if @stage.sighting()?.chunk is some(chunk) {
    chunk.size == min(@plan.chunk_size, @plan.recording_size - @contents.size)
  }

  claim if @stage is :transcript(_, alarms) | :transcript_echo(_, alarms) {
    alarms.size == @plan.ring.branch_count
  }

  claim @stage.fits(
    min(@plan.chunk_size, @plan.recording_size - @contents.size),
    @plan.ring.peer_count(),
  )

  // Whatever arrives, and however many lie, nothing that was agreed or found is ever taken back.
  claim every pub method {
    (old @contents).is_prefix_of(@contents)
      and (old @inquiries).is_prefix_of(@inquiries)
      and @trust.remembers(old @trust)
  }

pub fn Branch.new_source(plan: Plan, known: Trust, master: Frozen<List<u8>>) -> Branch {
  require master.size == plan.recording_size

  Branch { id: plan.ring.source, plan, trust: known, master }
}

pub fn Branch.new_peer(plan: Plan, known: Trust, id: BranchId) -> Branch {
  require plan.ring.is_peer(id)

  Branch { id, plan, trust: known, master: none }
}

pub spec fn Branch.has_master(self, recording: [u8]) -> Bool {
  @master is some(master) and master.value == recording
}

// The round that this branch takes part in next, or none if it has finished.
pub fn Branch.round(self) -> Round? {
  is_complete = @contents.size == @plan.recording_size
  if is_complete or @trust.is_expelled(@plan.ring.source) or @trust.is_expelled(@id) { return none }
  @stage.round()
}

// A branch doesn't count its rounds, but they follow from how far it has got.
pub spec fn Branch.rounds_played(self) -> Int {
  chunks_tried =
    @contents.size.ceil_div(@plan.chunk_size) + Int(@trust.is_expelled(@plan.ring.source))
  4 * chunks_tried + 2 * @inquiries.size + Int(@stage.round())
}

// The number of the chunk that's under way.
pub fn Branch.chunk_number(self) -> Size { @contents.size / @plan.chunk_size }

// The last chunk may be short.
pub fn Branch.chunk_size(self) -> Size {
  min(@plan.chunk_size, @plan.recording_size - @contents.size)
}

fn Branch.master_chunk(self) -> [u8]? { (try @master).value[@contents.size..][..@chunk_size()] }

// What this branch sends in this round.
pub fn Branch.posts(self) -> List<Post> {
  // Nothing is sent on a disputed link, or to an expelled branch.
  claim every post in result {
    every recipient in post.recipients { @trust.is_open(@id, recipient) }
  }

  // Whatever has arrived, nothing that's sent is larger than a true part or a true transcript.
  claim every post in result { post.message.fits(@chunk_size(), @plan.ring.peer_count()) }

  // Each branch is sent the message that it's due, and no other.
  claim every post in result {
    every to in post.recipients {
      to < @plan.ring.branch_count and @message_for(to) == post.message
    }
  }

  claim every to in 0..@plan.ring.branch_count {
    @message_for(to) is none or any post in result { post.recipients.has(to) }
  }

  claim @can_deal()

  if @round() is none { return [] }
  var posts = @drafts()
  for edit post in posts {
    post.recipients.retain(recipient => @trust.is_open(@id, recipient))
  }

  posts
}

pub spec fn Branch.message_for(self, to: BranchId) -> Message? {
  if @round() is none or not @trust.is_open(@id, to) { none } else { @draft_for(to) }
}

spec fn Branch.draft_for(self, to: BranchId) -> Message? {
  is_witness = agreement.witnesses(@id, @plan.ring.branch_count).has(to)
  match @stage {
    :deal if @plan.ring.is_peer(to) =>
      :part(parity.encode(try @master_chunk(), @plan.ring.peer_count())[@plan.ring.slot_of(to)])
    :relay(some(part)) if to != @plan.ring.source => :part(part)
    :alarm(sighting) if is_witness => :alarm(sighting.chunk is none)
    :alarm_echo(_, echoes) => :alarm_echoes(echoes)
    :transcript(transcript, _) if is_witness => :transcript(transcript)
    :transcript_echo(echoes, _) => :transcript_echoes(echoes)
    else => none
  }
}

// If this branch has a chunk to deal now, its parts fit in memory.
pub spec fn Branch.can_deal(self) -> Bool {
  if @round() == :deal and @master_chunk() is some(chunk) {
    parity.encode(chunk, @plan.ring.peer_count()) returns _
  }
}

// What this branch would send if every link were open.
fn Branch.drafts(self) -> List<Post> {
  claim every post in result {
    every to in post.recipients {
      to < @plan.ring.branch_count and @draft_for(to) == post.message
    }
  }

  claim every to in 0..@plan.ring.branch_count {
    @draft_for(to) is none or any post in result { post.recipients.has(to) }
  }

  claim @can_deal()

  everyone = List<BranchId>.filled_by(@plan.ring.branch_count, id => id)
  peers = everyone.filter(id => id != @plan.ring.source)
  witnesses = agreement.witnesses(@id, @plan.ring.branch_count)

  match @stage {
    :deal => {
      chunk = @master_chunk() else return []
      parts = parity.encode(chunk, @plan.ring.peer_count())
      peers.map(peer => post(:part(parts[@plan.ring.slot_of(peer)]), [peer]))
    }
    :relay(none) => []
    :relay(some(part)) => [post(:part(part), peers)]
    :alarm(sighting) => [post(:alarm(sighting.chunk is none), witnesses)]
    :alarm_echo(_, echoes) => [post(:alarm_echoes(echoes), everyone)]
    :transcript(transcript, _) => [post(:transcript(transcript), witnesses)]
    :transcript_echo(echoes, _) => [post(:transcript_echoes(echoes), everyone)]
  }
}

fn post(take message: Message, recipients: [BranchId]) -> Post { Post { message, recipients } }

// Ends the round. `inbox` has what came from each branch. A message of the wrong kind for this
// round counts as silence.
pub fn Branch.receive(edit self, take inbox: List<Message?>) {
  require inbox.size == @plan.ring.branch_count
  proved require @is_not_silenced(inbox)
  claim (old self).leads_to(self, inbox)
  claim if (old self).round() is not none { @rounds_played() == (old self).rounds_played() + 1 }

  if @round() is none { return }
  heard = @without_closed_links(inbox)

  @stage = match replace(edit @stage, :deal) {
    :deal => :relay(@part_to_relay(heard[@plan.ring.source]))
    :relay(_) => :alarm(@sight(heard))
    :alarm(sighting) => :alarm_echo(sighting, agreement.echo(@id, heard.map(alarm_in)))
    :alarm_echo(sighting, _) => @keep_or_inquire(sighting, agreed_alarms(heard))
    :transcript(_, alarms) =>
      :transcript_echo(agreement.echo(@id, @transcripts_to_echo(heard)), alarms)
    :transcript_echo(_, alarms) => {
      @hold_inquiry(agreed_testimonies(heard, alarms))
      :deal
    }
  }
}

// If this branch saw a mismatch, it hears that an alarm was raised. Otherwise it would panic, with
// no chunk to keep, but it takes two liars to cause that.
pub spec fn Branch.is_not_silenced(self, inbox: List<Message?>) -> Bool {
  if @round() == :alarm_echo and @sighted_chunk() is none {
    inbox.size == @plan.ring.branch_count
      and inbox.size <= Size.max_items()
      and agreed_alarms(@without_closed_links(inbox)).has(true)
  }
}

// What arrives on a closed link makes no difference at all.
pub proof fn ignores_closed_links(branch: Branch, one: List<Message?>, other: List<Message?>) {
  require one.size == other.size == branch.plan.ring.branch_count, one.size <= Size.max_items()
  require branch.is_not_silenced(one), branch.is_not_silenced(other)
  require every sender in 0..one.size {
    if branch.trust.is_open(sender, branch.id) { one[sender] == other[sender] }
  }

  claim if branch.after(one) returns first and branch.after(other) returns second {
    identical(first, second)
  }

  prove identical(branch.without_closed_links(one), branch.without_closed_links(other))
}

// A claim can't call `receive`, which edits its branch.
fn Branch.after(take self, take inbox: List<Message?>) -> Branch {
  proved require @is_not_silenced(inbox)

  @receive(inbox)
  self
}

fn Branch.without_closed_links(self, take inbox: List<Message?>) -> List<Message?> {
  claim result.size == inbox.size
  claim every sender, message in inbox {
    result[sender] == if @trust.is_open(sender, @id) { message } else { none }
  }

  for sender in 0..inbox.size {
    if not @trust.is_open(sender, @id) { inbox[sender] = none }
  }

  inbox
}

fn part_in(message: Message?) -> Part? {
  if message is some(:part(part)) { part } else { none }
}

fn alarm_in(message: Message?) -> Bool? {
  if message is some(:alarm(raised)) { raised } else { none }
}

fn alarm_echoes_in(message: Message?) -> Echoes<Bool> {
  if message is some(:alarm_echoes(echoes)) { echoes } else { agreement.silence() }
}

fn transcript_in(message: Message?) -> Transcript? {
  if message is some(:transcript(transcript)) { transcript } else { none }
}

fn transcript_echoes_in(message: Message?) -> Echoes<Transcript> {
  if message is some(:transcript_echoes(echoes)) { echoes } else { agreement.silence() }
}

// A dealt part of the wrong size counts as silence, so that a liar can't have it passed on.
fn Branch.part_to_relay(self, dealt: Message?) -> Part? {
  part = try part_in(dealt)
  if part.size == parity.part_size(@chunk_size(), @plan.ring.peer_count()) { part } else { none }
}

// So does a transcript that the inquiry would find not valid. It finds the same of silence.
fn Branch.transcripts_to_echo(self, heard: [Message?]) -> List<Transcript?> {
  claim result.size == heard.size
  claim every speaker, message in heard {
    is_kept = message is some(:transcript(told))
      and told.could_be_true(@plan.ring, @trust, speaker, @chunk_size())
    result[speaker] == if is_kept { transcript_in(message) } else { none }
  }

  List.filled_by(heard.size, speaker => {
    transcript = try transcript_in(heard[speaker])
    is_valid = transcript.is_valid(@plan.ring, @trust, speaker, @chunk_size())
    if is_valid { transcript } else { none }
  })
}

fn Branch.sight(self, heard: [Message?]) -> Sighting {
  proved require heard.size == @plan.ring.branch_count
  claim @sees(result, heard)

  if @master_chunk() is some(chunk) { return Sighting { transcript: :dealt(chunk), chunk } }

  ring = @plan.ring
  hand = exchange.screen(ring, @trust, @id, relayed_parts(ring, heard), @chunk_size())
  Sighting { chunk: exchange.read(ring, @trust, @id, hand, @chunk_size()), transcript: :held(hand) }
}

// What came from each peer, by its slot.
fn relayed_parts(ring: Ring, heard: [Message?]) -> List<Part?> {
  require heard.size == ring.branch_count
  claim result.size == ring.peer_count()
  claim every slot, part in result { part == part_in(heard[ring.peer_at(slot)]) }

  List.filled_by(ring.peer_count(), slot => part_in(heard[ring.peer_at(slot)]))
}

// Whether each branch is agreed to have raised an alarm. One that said nothing hasn't.
fn agreed_alarms(heard: [Message?]) -> List<Bool> {
  require heard.size >= 4

  echoes = heard.map(alarm_echoes_in)
  List.filled_by(heard.size, speaker => agreement.decide(speaker, echoes) == true)
}

fn agreed_testimonies(heard: [Message?], alarms: [Bool]) -> List<Testimony> {
  require heard.size == alarms.size >= 4

  echoes = heard.map(transcript_echoes_in)
  List.filled_by(heard.size, speaker => {
    Testimony { raised_alarm: alarms[speaker], transcript: agreement.decide(speaker, echoes) }
  })
}

fn Branch.keep_or_inquire(edit self, take sighting: Sighting, take alarms: List<Bool>) -> Stage {
  proved require @stage is :deal
  proved require if sighting.chunk is some(chunk) {
    chunk.size == @chunk_size()
  } else {
    alarms.has(true)
  }

  if alarms.has(true) { return :transcript(sighting.transcript, alarms) }

  @contents.extend(sighting.chunk else impossible("one liar can't suppress an honest alarm"))
  :deal
}

// The source's transcript is the chunk itself, agreed byte for byte, so it needn't be dealt again.
fn Branch.hold_inquiry(edit self, testimonies: [Testimony]) {
  proved require @stage is :deal

  held = @inquiry_into(testimonies)
  @trust.record(held.findings)
  @inquiries.push(held)

  if @trust.is_expelled(@plan.ring.source) { return }
  some(:dealt(chunk)) = testimonies[@plan.ring.source].transcript
    else impossible("a source that gives no chunk is expelled")
  @contents.extend(chunk)
}

fn Branch.inquiry_into(self, testimonies: [Testimony]) -> Inquiry {
  everyone = List<BranchId>.filled_by(testimonies.size, id => id)
  Inquiry {
    chunk: @chunk_number(),
    alarmed: everyone.filter(id => testimonies[id].raised_alarm),
    findings: inquiry.judge(@plan.ring, @trust, testimonies, @chunk_size()),
  }
}
