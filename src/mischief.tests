import ./ledger { Ledger }
import ./plan { Ring }
import ./promises { expect_promises_kept }
import ./setups { draw_setup }
import ./simulation { Outcome, Setup }

fn setup_from(seed: Int) -> Setup {
  var rng = random.new(seed)
  draw_setup(edit rng, min_size: 0, max_size: 39, max_chunk_size: 9)
}

fn play(seed: Int) -> Outcome { simulation.run(setup_from(seed), turn => act(seed, turn)) }

test "no random liar breaks a promise" (seed: Int) { expect_promises_kept(play(seed)) }

fn ending_of(outcome: Outcome) -> Text {
  trust = outcome.trust()
  who = if outcome.setup.liar == outcome.setup.ring.source { "source" } else { "peer" }
  fate = if trust.expelled.values().first() is some(grounds) {
    "{grounds} in inquiry {outcome.inquiries().size}"
  } else {
    "{trust.disputes.size} disputes"
  }

  "{who}: {fate}"
}

test "nor do these, which between them end in every way that a broadcast can" {
  var endings = Set<Text>()
  for seed in 0..4000 {
    outcome = play(seed)
    expect_promises_kept(outcome)
    endings.add(ending_of(outcome))
  }

  var possible = Set<Text>()
  for who in ["source", "peer"] {
    possible.extend(["{who}: 0 disputes", "{who}: 1 disputes"])
    for inquiry in 1..=2 {
      for grounds in ["too_many_disputes", "violation(false_alarm)", "violation(no_transcript)"] {
        possible.add("{who}: {grounds} in inquiry {inquiry}")
      }

      possible.add("peer: violation(hidden_mismatch) in inquiry {inquiry}")
    }
  }

  expect endings == possible
}

test "what the liar sends on a closed link changes nothing" (first_seed: i32) {
  for seed in Int(first_seed)..Int(first_seed) + 5 {
    muted = simulation.run(setup_from(seed), turn => {
      if turn.liar.trust.is_open(turn.liar.id, turn.to) { act(seed, turn) } else { none }
    })

    noisy = play(seed)
    expect muted.contents() == noisy.contents() and muted.inquiries() == noisy.inquiries()
  }
}

// The books that have been sent on one ledger so far.
data Series { saved: Ledger, inquiries: Int = 0 }

// Sends one more, and reads its ledger back as the next run would.
fn Series.send(edit self, setup: Setup, seed: Int) {
  outcome = simulation.run(setup, turn => act(seed, turn))
  expect_promises_kept(outcome)
  @saved =
    ledger.parse(Ledger { branch_count: setup.ring.branch_count, trust: outcome.trust() }.text())
  expect @saved.branch_count == setup.ring.branch_count and @saved.trust == outcome.trust()
  @inquiries += outcome.inquiries().size
}

// Each book has its own source, and the liar sits some of them out.
fn series_with_one_liar(seed: Int) -> Series {
  var rng = random.new(seed)
  first = setup_from(seed)
  var series = Series { saved: Ledger { branch_count: first.ring.branch_count } }
  for _ in 0..6 {
    known = series.saved.trust
    source = rng.below(first.ring.branch_count)
    if known.is_expelled(source) { continue }

    liar = if rng.chance(0.7) { first.liar } else { none }
    master = Frozen.of(rng.bytes(rng.below(12)))
    ring = Ring { ..first.ring, source }
    series.send(Setup { ..first, master, ring, liar, known }, seed: rng.below(1_000_000))
  }

  series
}

test "over a series of books, no promise is broken, and there are two inquiries at most" {
  totals = List.filled_by(1000, seed => series_with_one_liar(seed).inquiries)
  expect Set.of(totals) == Set.of([0, 1, 2])
}

// Before each book, the library tries another size. Any branch that the ledger allows may lie.
fn series_with_resizes(seed: Int) -> Series {
  var rng = random.new(seed)
  var series = Series { saved: Ledger { branch_count: 6 } }
  for _ in 0..8 {
    before = series.saved.resized(rng.between(4, 8)) catch _ { continue }
    (source, liar) = (rng.below(before.branch_count), rng.below(before.branch_count))
    if before.trust.is_expelled(source) { continue }

    setup = Setup {
      master: Frozen.of(rng.bytes(rng.below(12))),
      ring: Ring { branch_count: before.branch_count, source },
      chunk_size: rng.between(1, 6),
      liar: if rng.chance(0.7) and before.trust.could_blame(liar) { some(liar) } else { none },
      known: before.trust,
    }

    series.send(setup, seed: rng.below(1_000_000))
  }

  series
}

test "however a ledger is resized, it's accepted again, and there are two inquiries at most" {
  totals = List.filled_by(1000, seed => series_with_resizes(seed).inquiries)
  expect Set.of(totals) == Set.of([0, 1, 2])
}
