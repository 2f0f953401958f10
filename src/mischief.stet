// A liar that does whatever a seed tells it to. It's honest much of the time, because a liar that
// never lets up is expelled in the first chunk, and then tests nothing.
import random { Rng }
import ./agreement { Echoes }
import ./inquiry { Transcript }
import ./message { Message, Round }
import ./parity { Part }
import ./simulation { Turn }

type Mood = honest | lies_to_one | lies_alike_to_all | lies_to_each

pub fn act(seed: Int, turn: Turn) -> List<u8>? {
  // Every turn of a round draws the same numbers here, so the liar can tell a consistent story.
  step = turn.liar.chunk_number() * Round.all.size + Int(turn.round)
  var rng = random.stream(seed, step)
  mood = if rng.chance(0.5) { Mood.honest } else { Mood.all[rng.below(Mood.all.size)] }
  victim = rng.below(turn.liar.plan.ring.branch_count)

  match mood {
    :honest => return turn.truth?.encode()
    :lies_to_one => if turn.to != victim { return turn.truth?.encode() }
    :lies_alike_to_all => {}
    :lies_to_each => rng = random.stream(rng.next(), turn.to)
  }

  match rng.below(10) {
    0 => none
    1 => rng.bytes(rng.below(8))
    2 => invented(edit rng, Round.all[rng.below(Round.all.size)], turn).encode()
    else => {
      truth = turn.truth else return invented(edit rng, turn.round, turn).encode()
      bent(edit rng, truth).encode()
    }
  }
}

// A message out of nothing, of the kind that belongs in the given round.
fn invented(edit rng: Rng, round: Round, turn: Turn) -> Message {
  plan = turn.liar.plan
  size = turn.liar.chunk_size()
  match round {
    :deal | :relay => :part(rng.bytes(parity.part_size(size, plan.ring.peer_count())))
    :alarm => :alarm(rng.chance(0.5))
    :alarm_echo => :alarm_echoes([rng.chance(0.5), rng.chance(0.5), rng.chance(0.5)])
    :transcript => :transcript(:dealt(rng.bytes(size)))
    :transcript_echo => :transcript_echoes([:dealt(rng.bytes(size)), :held([]), none])
  }
}

// The truth, with one thing changed.
fn bent(edit rng: Rng, truth: Message) -> Message {
  match truth {
    :part(part) => :part(bent_bytes(edit rng, part))
    :alarm(raised) => :alarm(not raised)
    :alarm_echoes(echoes) => {
      var forged = echoes
      seat = rng.below(forged.size)
      forged[seat] = forged[seat] != true
      :alarm_echoes(forged)
    }
    :transcript(transcript) => :transcript(bent_transcript(edit rng, transcript))
    :transcript_echoes(echoes) => {
      var forged = copy echoes
      if edit forged[rng.below(forged.size)] is some(transcript) {
        transcript = bent_transcript(edit rng, transcript)
      }

      :transcript_echoes(forged)
    }
  }
}

fn bent_transcript(edit rng: Rng, truth: Transcript) -> Transcript {
  match truth {
    :dealt(chunk) => :dealt(bent_bytes(edit rng, chunk))
    :held(hand) => {
      var forged = copy hand
      edit slot = forged[rng.below(forged.size)]
      slot = if slot is some(part) and rng.chance(0.7) { bent_bytes(edit rng, part) } else { none }
      :held(forged)
    }
  }
}

fn bent_bytes(edit rng: Rng, truth: [u8]) -> List<u8> {
  var forged = copy truth
  if rng.chance(0.1) { forged.push(0) } else { forged[rng.below(forged.size)] ^= 1 }

  forged
}
