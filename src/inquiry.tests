const source: BranchId = 0

// Four branches exchanged the chunk [1, 2, 3, 4], whose parts are [1, 2], [3, 4] and [252, 250].
fn true_hand() -> Hand { [[1, 2], [3, 4], [252, 250]] }

fn spoiled_hand() -> Hand { [[1, 2], [9, 9], [252, 250]] }  // Branch 2's part is wrong.

fn calm(take transcript: Transcript?) -> Testimony { Testimony { raised_alarm: false, transcript } }

fn alarmed(take transcript: Transcript?) -> Testimony {
  Testimony { raised_alarm: true, transcript }
}

// Every branch reports a clean exchange, apart from those that are listed.
fn findings_with(changes: [(BranchId, Testimony)], trust: Trust = Trust()) -> Findings {
  var testimonies: List<Testimony> = [calm(:dealt([1, 2, 3, 4]))]
  testimonies.grow_to(4, calm(:held(true_hand())))
  for (branch, testimony) in changes { testimonies[branch] = testimony }
  judge(Ring { branch_count: 4, source }, trust, testimonies, 4)
}

fn only_dispute(low: BranchId, high: BranchId) -> Findings {
  Findings { disputes: [Dispute { low, high }] }
}

fn only_violation(branch: BranchId, violation: Violation) -> Findings {
  Findings { violations: [(branch, violation)] }
}

expect findings_with([]) == Findings {}

test "a wrong part that its sender denies is a dispute, whichever side has the lower number" {
  expect findings_with([(1, alarmed(:held(spoiled_hand())))]) == only_dispute(1, 2)
  expect findings_with([(3, alarmed(:held(spoiled_hand())))]) == only_dispute(2, 3)
}

test "a wrong part that was faithfully relayed is a dispute with the source alone" {
  all_peers = [1, 2, 3].map(peer => (Size(peer), alarmed(:held(spoiled_hand()))))
  expect findings_with(all_peers) == only_dispute(source, 2)
}

test "an alarm has to fit the branch's own transcript" {
  expect findings_with([(1, alarmed(:held(true_hand())))]) == only_violation(1, :false_alarm)
  expect findings_with([(0, alarmed(:dealt([1, 2, 3, 4])))]) == only_violation(0, :false_alarm)
  expect findings_with([(1, calm(:held(spoiled_hand())))]) == only_violation(1, :hidden_mismatch)
}

test "a transcript that no honest branch could give is a violation" {
  branch = each(0..4)
  transcript: Transcript? = each(
    none,
    :dealt([1, 2, 3]),
    :held([]),
    :held([[1, 2], [3], [252, 250]]),
    if branch == source { :held(true_hand()) } else { :dealt([1, 2, 3, 4]) },
  )
  expect findings_with([(branch, calm(transcript))]) == only_violation(branch, :no_transcript)
}

test "nothing crosses a disputed link, so it can't be the excuse for another alarm" {
  var trust = Trust()
  trust.record(only_dispute(1, 2))
  first = calm(:held([[1, 2], none, [252, 250]]))
  second = calm(:held([none, [3, 4], [252, 250]]))
  expect findings_with([(1, first), (2, second)], trust) == Findings {}
  expect findings_with([(1, alarmed(:held(spoiled_hand()))), (2, second)], trust)
    == only_violation(1, :no_transcript)
}
