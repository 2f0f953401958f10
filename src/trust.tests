fn dispute(a: BranchId, b: BranchId) -> Findings { Findings { disputes: [Dispute.between(a, b)] } }

test "a dispute closes one link, in both directions" {
  var trust = Trust()
  trust.record(dispute(3, 1))
  for a in 0..4 {
    for b in 0..4 {
      expect trust.is_open(a, b) == ((a, b) != (1, 3) and (a, b) != (3, 1))
    }
  }

  expect trust.expelled.is_empty()
}

test "the same dispute counts only once" {
  var trust = Trust()
  trust.record(dispute(1, 3))
  trust.record(dispute(3, 1))
  expect trust.expelled.is_empty()
}

test "a branch that disputes a second peer is expelled, and its peers aren't" {
  var trust = Trust()
  trust.record(dispute(1, 2))
  trust.record(dispute(2, 3))
  expect trust.expelled == Map.of_pairs([(2, :too_many_disputes)])
  expect not trust.is_open(0, 2)
  expect trust.is_open(1, 3)
}

test "a violation expels at once, and is given as the grounds" {
  var trust = Trust()
  trust.record(dispute(1, 2))
  trust.record(Findings { ..dispute(2, 3), violations: [(2, :false_alarm)] })
  expect trust.expelled == Map.of_pairs([(2, :violation(:false_alarm))])
}
