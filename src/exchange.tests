import ./trust { Dispute, Findings }

const ring = Ring { branch_count: 4, source: 0 }
const chunk: List<u8> = [1, 2, 3, 4]

fn full_hand() -> Hand { [[1, 2], [3, 4], [252, 250]] }

fn disputing(a: BranchId, b: BranchId) -> Trust {
  var trust = Trust()
  trust.record(Findings { disputes: [Dispute.between(a, b)] })
  trust
}

expect screen(ring, Trust(), 1, full_hand(), 4) == full_hand()
expect read(ring, Trust(), 1, full_hand(), 4) == chunk

test "a part that's due and missing is a mismatch, though it could be rebuilt" {
  var hand = full_hand()
  hand[each(0..3)] = none
  expect read(ring, Trust(), 1, hand, 4) is none
}

test "a part of the wrong size is dropped" {
  expect screen(ring, Trust(), 1, [[1, 2], [3], [252, 250, 0]], 4) == [[1, 2], none, none]
}

test "a part that would cross a disputed link is dropped and rebuilt" {
  trust = disputing(each(ring.source, 1), 2)
  hand = screen(ring, trust, 1, [[1, 2], [9, 9], [252, 250]], 4)
  expect hand[ring.slot_of(2)] is none
  expect read(ring, trust, 1, hand, 4) == chunk
}

test "a peer outside the dispute still checks every part" {
  trust = disputing(1, 2)
  expect read(ring, trust, 3, screen(ring, trust, 3, [[1, 2], [9, 9], [252, 250]], 4), 4) is none
}

test "the slots of a hand follow the source round the ring" {
  from_two = Ring { branch_count: 4, source: 2 }
  expect screen(from_two, disputing(2, 3), 1, full_hand(), 4) == [none, [3, 4], [252, 250]]
  expect screen(from_two, disputing(0, 1), 1, full_hand(), 4) == [[1, 2], none, [252, 250]]
}
