import random
import ./exchange
import ./inquiry { Transcript }
import ./mischief
import ./parity
import ./promises { expect_promises_kept }
import ./setups { draw_setup }

const four_branches = Ring { branch_count: 4, source: 0 }

type FewBranches = Int where 4 <= it <= 7
type SmallChunk = Int where 1 <= it <= 12
type ShortRecording = List<u8> where it.size <= 40

test "with no liar, every branch gets the recording, in four rounds a chunk" (
  recording: ShortRecording,
  branch_count: FewBranches,
  chunk_size: SmallChunk,
) {
  master = Frozen<List<u8>>.of(copy recording)
  ring = Ring { branch_count, source: each(0..branch_count) }
  outcome = run(Setup { master, ring, chunk_size }, _ => none)
  expect outcome.honest.size == branch_count
  expect outcome.honest.all(branch => branch.contents == recording and branch.inquiries.is_empty())
  expect outcome.rounds == 4 * recording.size.ceil_div(chunk_size)
  expect outcome.bytes_sent[:transcripts] == 0
}

test "a quiet broadcast costs little more than sending each peer a copy" {
  var rng = random.new(1)
  setup = Setup {
    master: Frozen.of(rng.bytes(80_000)),
    ring: Ring { branch_count: 10, source: 0 },
    chunk_size: 40_000,
  }

  outcome = run(setup, _ => none)

  // Each of 9 parts, an eighth of the chunk, goes to its peer and from there to 8 more.
  payload = 9 * 9 * 80_000 / 8
  expect payload <= outcome.bytes_sent[:parts] < payload + payload / 100
  expect outcome.bytes_sent[:alarms] < payload / 100
}

test "a liar that sends any messages at all breaks no promise" (
  recording: ShortRecording,
  chunk_size: SmallChunk,
  messages: List<Message?>,
) {
  setup = Setup {
    master: Frozen.of(copy recording),
    ring: four_branches,
    chunk_size,
    liar: each(0..4),
  }

  var script = Deque<List<u8>?>()
  for message in messages { script.push_back(message?.encode()) }
  expect_promises_kept(play_script(setup, script))
}

// The proofs don't rule out a failed guard. This liar mostly tells the truth, so it stays in long
// enough for its nonsense to reach every round.
test "a liar that now and then damages a message, or misshapes its transcript, breaks no promise" {
  for seed in 0..5000 {
    var rng = random.new(seed)
    setup = draw_setup(edit rng, min_size: 1, max_size: 14, max_chunk_size: 5)

    // Its witnesses have to hear the same transcript, or it's agreed to have given none.
    story = misshapen_transcript(edit rng, setup.ring)
    tells_story = rng.chance(0.5)
    expect_promises_kept(run(setup, turn => {
      if tells_story and turn.round == :transcript { return Message.transcript(story).encode() }
      wire = (try turn.truth).encode()
      if rng.chance(0.1) { damaged(edit rng, wire) } else { wire }
    }))
  }
}

fn damaged(edit rng: random.Rng, take wire: List<u8>) -> List<u8> {
  at = rng.below(wire.size)
  match rng.below(3) {
    0 => wire.truncate(at)
    1 => wire.insert(at, 255)
    else => wire[at] = u8(rng.below(256))
  }

  wire
}

// It may be of the wrong kind, have too few parts or too many, or have parts of any small size.
fn misshapen_transcript(edit rng: random.Rng, ring: Ring) -> Transcript {
  if rng.chance(0.3) { return :dealt(rng.bytes(rng.below(6))) }

  part_count = if rng.chance(0.5) { ring.peer_count() } else { rng.below(ring.branch_count + 2) }
  :held(List.filled_by(part_count, _ => {
    if rng.chance(0.2) { none } else { some(rng.bytes(rng.below(4))) }
  }))
}

// Two liars act alike, except that where one gives something misshapen, the other is silent.
test "a misshapen part or transcript is the same as silence, but for the liar's own bytes" {
  for seed in 0..3000 {
    var rng = random.new(seed)
    setup = draw_setup(edit rng, min_size: 1, max_size: 30, max_chunk_size: 9)

    var wasted = 0
    noisy = run(setup, turn => {
      wire = misshapen(seed, turn)?.encode() else return mischief.act(seed, turn)
      wasted += wire.size
      wire
    })

    muted = run(setup, turn => {
      if misshapen(seed, turn) is none { mischief.act(seed, turn) } else { none }
    })

    expect_promises_kept(noisy)
    expect noisy.honest == muted.honest and noisy.rounds == muted.rounds
    expect noisy.bytes_sent.values().sum() == muted.bytes_sent.values().sum() + wasted
  }
}

// On some turns, this is the true dealt part or transcript, changed so that it can't be true.
fn misshapen(seed: Int, turn: Turn) -> Message? {
  step = turn.liar.chunk_number() * Round.all.size + Int(turn.round)
  var rng = random.stream(seed, step * turn.liar.plan.ring.branch_count + turn.to)
  match try turn.truth {
    :part(part) if turn.round == :deal and rng.chance(0.1) => :part(resized(edit rng, part))
    :transcript(truth) if rng.chance(0.4) => :transcript(invalid(edit rng, truth, turn.liar))
    else => none
  }
}

fn invalid(edit rng: random.Rng, truth: Transcript, liar: Branch) -> Transcript {
  part_count = liar.plan.ring.peer_count()
  is_wrong_kind = rng.chance(0.2)
  match truth {
    :dealt(chunk) if is_wrong_kind =>
      :held(parity.encode(chunk, part_count).map(part => some(part)))
    :dealt(chunk) => :dealt(resized(edit rng, chunk))
    :held(_) if is_wrong_kind => :dealt(rng.bytes(liar.chunk_size()))
    :held(hand) => {
      var forged = copy hand
      slot = rng.below(part_count)
      part = rng.bytes(parity.part_size(liar.chunk_size(), part_count))
      if not exchange.is_due(liar.plan.ring, liar.trust, slot, liar.id) {
        forged[slot] = part
      } else if rng.chance(0.5) {
        forged[slot] = resized(edit rng, part)
      } else if rng.chance(0.5) {
        forged.push(none)
      } else {
        forged.truncate(slot)
      }

      :held(forged)
    }
  }
}

// A byte too short, a byte too long or far too long.
fn resized(edit rng: random.Rng, truth: [u8]) -> List<u8> {
  change = [-1, 1, 1000][rng.below(3)]
  rng.bytes(truth.size + change)
}

// A small world: four branches, three chunks, and a liar that does the same in each chunk.
type PartLie = intact | altered | withheld
type Story = truthful | refused | other_chunk | first_altered | last_altered
data Script { parts: [PartLie; 3], alarms: [Bool; 3], story: Story }

fn follow(script: Script, turn: Turn) -> Message? {
  other = if turn.to < turn.liar.id { turn.to } else { turn.to - 1 }
  match try turn.truth {
    :part(part) => match script.parts[other] {
      :intact => :part(part)
      :altered => :part([part[0] +% 1])
      :withheld => none
    }
    :alarm(_) => :alarm(script.alarms[other])
    :alarm_echoes(_) => :alarm_echoes([other == 0, other == 1, other == 2])
    :transcript(transcript) => :transcript(try tell(script.story, transcript))
    :transcript_echoes(echoes) => :transcript_echoes([echoes[1], echoes[2], echoes[0]])
  }
}

fn tell(story: Story, truth: Transcript) -> Transcript? {
  match (story, truth) {
    (:truthful, _) => truth
    (:refused, _) => none
    (:other_chunk, _) => :dealt([7, 7])
    (:first_altered, :dealt(chunk)) => :dealt([chunk[0] +% 1, chunk[1]])
    (:last_altered, :dealt(chunk)) => :dealt([chunk[0], chunk[1] +% 1])
    (:first_altered, :held(hand)) => :held([[99], hand[1], hand[2]])
    (:last_altered, :held(hand)) => :held([hand[0], hand[1], [99]])
  }
}

test "no mix of wrong parts, split alarms, false echoes and stories breaks a rule" {
  master = Frozen<List<u8>>.of([1, 2, 3, 4, 5, 6])
  setup = Setup { master, ring: four_branches, chunk_size: 2, liar: each(0..4) }
  parts = [each(PartLie.all), each(PartLie.all), each(PartLie.all)]
  for story in Story.all {
    for bits in 0..8 {
      script = Script { parts, alarms: [(bits & 1) != 0, (bits & 2) != 0, (bits & 4) != 0], story }
      expect_promises_kept(run(setup, turn => follow(script, turn)?.encode()))
    }
  }
}

test "the simulator's own check notices a run that broke a rule" {
  setup = Setup { master: Frozen.of([1]), ring: four_branches, chunk_size: 1, liar: 3 }
  expelling = run(setup, _ => none)
  quiet = run(Setup { ..setup, liar: none }, _ => none)
  other = run(Setup { ..setup, master: Frozen.of([2]) }, _ => none)

  expect broken_rule(expelling) is none
  expect broken_rule(Outcome { ..expelling, honest: [expelling.honest[0], other.honest[1]] })
    == "honest branches hold different bytes"
  expect broken_rule(Outcome { ..expelling, honest: [expelling.honest[0], quiet.honest[1]] })
    == "honest branches are out of step"
  expect broken_rule(Outcome { ..other, setup }) == "an honest source's recording was changed"
  expect broken_rule(Outcome { ..expelling, setup: quiet.setup }) == "an honest branch was expelled"

  // The liar spoils the part for branch 1, and denies it.
  disputing = run(setup, turn => {
    if turn.round == :relay and turn.to == 1 {
      Message.part([9]).encode()
    } else {
      turn.truth?.encode()
    }
  })

  expect broken_rule(Outcome { ..disputing, setup: quiet.setup })
    == "two honest branches are in dispute"
}
