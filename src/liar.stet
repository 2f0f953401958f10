// The ways of lying that the simulator can act out. The branches' rules know nothing of these.
import ./agreement
import ./message { Message }
import ./mischief
import ./parity { Part }
import ./plan { BranchId }
import ./simulation { Turn }

pub type Lie =
  | corrupt      // spoil the part for one peer, deny it, and move on to the next peer
  | grudge       // spoil the part for one peer, and leave the others alone
  | slander      // raise an alarm, and say that a peer's part never came
  | false_alarm  // raise an alarm, with a transcript that shows nothing wrong
  | two_faced    // raise an alarm to just one witness, and echo other alarms falsely
  | silent       // send nothing
  | random       // do whatever the seed says, even on closed links

// The source is sent no parts, so it has nobody to slander.
pub fn Lie.suits(self, liar: BranchId, source: BranchId) -> Bool {
  self != :slander or liar != source
}

pub data Liar { lie: Lie, from_chunk: Size = 0, seed: Int = 0 }

// The bytes that the liar sends on this turn, if any.
pub fn Liar.act(self, turn: Turn) -> List<u8>? {
  if turn.liar.chunk_number() < @from_chunk { return turn.truth?.encode() }

  match @lie {
    :corrupt => spoil_for(try next_victim(turn), try turn.truth, turn.to).encode()
    :grudge => spoil_for(first_victim(turn), try turn.truth, turn.to).encode()
    :slander =>
      slanderous(try turn.truth, turn.liar.plan.ring.slot_of(try next_victim(turn))).encode()
    :false_alarm => alarming(try turn.truth).encode()
    :two_faced => two_faced(try turn.truth, turn).encode()
    :silent => none
    :random => mischief.act(@seed, turn)
  }
}

// The first other peer, going round the ring from the source.
fn first_victim(turn: Turn) -> BranchId {
  ring = turn.liar.plan.ring
  ring.peer_at(if turn.liar.id == ring.peer_at(0) { 1 } else { 0 })
}

// The first other peer that still listens to the liar. There's none once it's expelled.
fn next_victim(turn: Turn) -> BranchId? {
  ring = turn.liar.plan.ring
  for slot in 0..ring.peer_count() {
    peer = ring.peer_at(slot)
    if peer != turn.liar.id and turn.liar.trust.is_open(turn.liar.id, peer) { return peer }
  }

  none
}

fn spoil_for(victim: BranchId, truth: Message, to: BranchId) -> Message {
  if to != victim { return truth }
  :part(part) = truth else return truth
  var altered: Part = part
  altered[0] ^= 1
  :part(altered)
}

fn alarming(truth: Message) -> Message {
  if truth is :alarm(_) { :alarm(true) } else { truth }
}

fn slanderous(truth: Message, victim_slot: Size) -> Message {
  match truth {
    :alarm(_) => :alarm(true)
    :transcript(:held(hand)) => :transcript(:held(List.filled_by(hand.size, slot => {
      if slot == victim_slot { none } else { hand[slot] }
    })))
    else => truth
  }
}

fn two_faced(truth: Message, turn: Turn) -> Message {
  is_odd = turn.to % 2 == 1
  match truth {
    :alarm(_) =>
      :alarm(turn.to == agreement.witnesses(turn.liar.id, turn.liar.plan.ring.branch_count)[0])
    :alarm_echoes(_) => :alarm_echoes([is_odd, is_odd, is_odd])
    else => truth
  }
}
