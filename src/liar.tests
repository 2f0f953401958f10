import ./plan { Ring }
import ./promises { expect_promises_kept }
import ./simulation { Outcome, Setup }
import ./trust { Dispute, Grounds }

const recording = "It was the best of times."  // 25 bytes, in chunks of 6, 6, 6, 6 and 1

fn play(
  liar: BranchId,
  lie: Lie,
  from_chunk: Size = 0,
  branch_count: Int = 4,
  source: BranchId = 0,
) -> Outcome {
  setup = Setup {
    master: Frozen.of(copy recording.bytes),
    ring: Ring { branch_count, source },
    chunk_size: 6,
    liar,
  }

  outcome = simulation.run(setup, turn => Liar { lie, from_chunk }.act(turn))
  expect_promises_kept(outcome)
  outcome
}

fn Outcome.disputed(self) -> List<(BranchId, BranchId)> {
  @trust().disputes.map(dispute => (dispute.low, dispute.high))
}

fn Outcome.grounds(self) -> Grounds? { @trust().expelled.values().first() }

test "every lie keeps the promises, whoever tells it and whenever it begins" {
  branch_count = each(4..7)
  for liar in 0..branch_count {
    for lie in Lie.all.filter(lie => lie.suits(liar, 0)) {
      for from_chunk in 0..6 { _ = play(liar, lie, from_chunk, branch_count) }
    }
  }
}

test "from another source, every named lie plays out the same, turned round the ring" {
  count = each(4..7)
  source = each(1..count)
  for liar in 0..count {
    for lie in Lie.all.filter(lie => lie != :random and lie.suits(liar, 0)) {
      plain = play(liar, lie, 1, count)
      turned = play((liar + source) % count, lie, 1, count, source)
      expect turned.contents() == plain.contents() and turned.grounds() == plain.grounds()
      expect turned.rounds == plain.rounds and turned.bytes_sent == plain.bytes_sent
      expect turned.trust().disputes.keys() == plain.trust().disputes
        .map(link => Dispute.between((link.low + source) % count, (link.high + source) % count))
      expect turned.inquiries().map(held => held.alarmed) == plain.inquiries()
        .map(held => held.alarmed.map(id => Size((id + source) % count)).sorted())
    }
  }
}

test "a book that's sent as two, with the findings carried over, ends as if it were one" {
  (liar, source) = (each(0..4), each(0..4))
  for lie in Lie.all.filter(lie => lie != :random and lie.suits(liar, source)) {
    whole = play(liar, lie, source: source)
    opening = Setup { ..whole.setup, master: Frozen.of(copy recording.bytes[..6]) }
    first = simulation.run(opening, turn => Liar { lie }.act(turn))
    if not first.is_complete() { continue }

    rest = Setup { ..opening, master: Frozen.of(copy recording.bytes[6..]), known: first.trust() }
    second = simulation.run(rest, turn => Liar { lie }.act(turn))
    expect concat([first.contents(), second.contents()]) == whole.contents()
    expect second.trust() == whole.trust() and first.rounds + second.rounds == whole.rounds
    for purpose, bytes in whole.bytes_sent {
      expect first.bytes_sent[purpose] + second.bytes_sent[purpose] == bytes
    }
  }
}

test "a peer that corrupts parts is disputed, and expelled when it tries a second peer" {
  outcome = play(2, :corrupt, from_chunk: 1)
  expect outcome.disputed() == [(1, 2), (2, 3)]
  expect outcome.inquiries().map(held => (held.chunk, held.alarmed)) == [(1, [1]), (2, [3])]
  expect outcome.grounds() == :too_many_disputes
  expect outcome.rounds == 5 * 4 + 2 * 2
}

test "one dispute expels nobody, and the broadcast goes round it with fewer bytes" {
  liar = each(0, 2, 3)
  outcome = play(liar, :grudge)
  expect outcome.disputed() == [(min(liar, 1), max(liar, 1))]
  expect outcome.grounds() is none
  expect outcome.contents() == recording.bytes
  expect outcome.bytes_sent[:parts] < play(liar, :grudge, from_chunk: 5).bytes_sent[:parts]
}

test "slander expels the slanderer and not its victims" {
  outcome = play(1, :slander)
  expect outcome.disputed() == [(1, 2), (1, 3)]
  expect outcome.grounds() == :too_many_disputes
}

test "a false alarm expels at once, with no dispute" {
  outcome = play(each(0..4), :false_alarm)
  expect outcome.disputed().is_empty()
  expect outcome.grounds() == :violation(:false_alarm)
}

test "a two-faced branch is outvoted, and costs no inquiry" {
  outcome = play(each(0..4), :two_faced)
  expect outcome.inquiries().is_empty()
  expect outcome.contents() == recording.bytes
}

test "a two-faced branch alarms one witness, and echoes differently to different branches" {
  var alarms = List<(BranchId, Message?)>()
  setup = Setup {
    master: Frozen.of([1]),
    ring: Ring { branch_count: 4, source: 0 },
    chunk_size: 1,
    liar: 2,
  }

  _ = simulation.run(setup, turn => {
    wire = Liar { lie: :two_faced }.act(turn)
    if turn.round.purpose == :alarms { alarms.push((turn.to, Message.decode(try wire))) }
    wire
  })

  expect alarms == [
    (0, :alarm(false)),
    (1, :alarm(false)),
    (3, :alarm(true)),
    (0, :alarm_echoes([false, false, false])),
    (1, :alarm_echoes([true, true, true])),
    (3, :alarm_echoes([true, true, true])),
  ]
}

test "a source that falls silent is expelled, and the chunks before that are kept" {
  outcome = play(0, :silent, from_chunk: 2)
  expect outcome.grounds() == :violation(:no_transcript)
  expect outcome.contents() == "It was the b".bytes
  expect not outcome.is_complete()
}

test "a lying source can change the recording, but only for everyone alike" {
  outcome = play(0, :corrupt)
  expect outcome.is_complete() and outcome.contents() != recording.bytes
}
