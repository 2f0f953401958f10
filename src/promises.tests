// The rules in NOTES.md, as tests expect them of a finished run. They're written from the spec's
// words, apart from the simulator's own check.
import ./simulation { Outcome }

pub fn expect_promises_kept(outcome: Outcome) {
  setup = outcome.setup
  liar = setup.liar
  known = setup.known
  first = outcome.honest[0]
  expect outcome.honest.size
    == setup.ring.branch_count - Int(liar is not none or not known.expelled.is_empty())

  for branch in outcome.honest {
    expect branch.id != liar and not known.expelled.has(branch.id)
    expect branch.contents == first.contents
    expect branch.inquiries == first.inquiries
    if liar != setup.ring.source { expect branch.contents == setup.master.value }
    if not branch.trust.expelled.has(setup.ring.source) {
      expect branch.contents.size == setup.master.size
    }

    for dispute in branch.trust.disputes {
      expect known.disputes.has(dispute) or dispute.low == liar or dispute.high == liar
    }

    for expelled, grounds in known.expelled {
      expect branch.trust.expelled.get(expelled) == grounds
    }

    for expelled, grounds in branch.trust.expelled {
      if known.expelled.has(expelled) { continue }
      expect expelled == liar
      match grounds {
        :too_many_disputes => expect branch.trust.disputes.size >= 2
        :violation(violation) => {
          expect branch.inquiries.any(held => held.findings.violations.has((expelled, violation)))
        }
      }
    }
  }

  // Every inquiry found something, and never a dispute that was known already.
  disputes = first.inquiries.flat_map(held => held.findings.disputes)
  expect known.disputes.keys() + disputes == first.trust.disputes.keys()
  expect first.inquiries.all(
    held => held.findings.disputes.size + held.findings.violations.size > 0
  )
  expect first.inquiries.size <= if liar is none { 0 } else { 2 }
  expect outcome.rounds <= 4 * setup.master.size.ceil_div(setup.chunk_size) + 4
}
