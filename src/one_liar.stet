// What one liar could have left in a record: it's in every dispute, and nobody else is expelled.
// `Trust.could_blame` asks that of a given liar. `why_not_one_liar` asks whether there's any such
// liar, for a ledger, which names none. Both are proved to match the spec functions at the end.
part of trust

// The branch that doesn't count as honest in a run, because it lies now or was expelled before.
pub fn Trust.culprit(self, liar: BranchId?) -> BranchId? { liar else @expelled.keys().first() }

// With no liar in sight, there can still be a dispute from a run in which one of its ends lied.
pub fn Trust.could_blame(self, liar: BranchId?) -> Bool {
  claim result == @allows(liar)

  suspect = liar else return @expelled.is_empty() and @disputes.size <= 1
  is_in_every_dispute(suspect, @disputes) and @expelled.all((branch, _) => branch == suspect)
}

// This takes the findings as they were read, since they may not make a Trust.
pub fn why_not_one_liar(disputes: Set<Dispute>, expelled: Map<BranchId, Grounds>) -> LogLine? {
  claim (result is none) == any liar: BranchId { all_point_to(disputes, expelled, liar) }

  if disputes.keys().first() is some(first)
      and not is_in_every_dispute(first.low, disputes)
      and not is_in_every_dispute(first.high, disputes) {
    return "no branch is in every dispute, so one liar couldn't have left it"
  }

  if expelled.size > 1 { return "it expels more than one branch" }
  if expelled.any((branch, _) => not is_in_every_dispute(branch, disputes)) {
    return "it expels a branch that isn't in every dispute"
  }

  none
}

fn is_in_every_dispute(branch: BranchId, disputes: Set<Dispute>) -> Bool {
  disputes.all(dispute => dispute.involves(branch))
}

// Claims use the rest. It's kept apart from the code above, so that one slip can't change both.

spec fn all_point_to(
  disputes: Set<Dispute>,
  expelled: Map<BranchId, Grounds>,
  liar: BranchId?,
) -> Bool {
  (every dispute in disputes { dispute.low == liar or dispute.high == liar })
    and every branch, _ in expelled { branch == liar }
}

pub spec fn Trust.blames_only(self, liar: BranchId?) -> Bool {
  all_point_to(@disputes, @expelled, liar)
}

// The record fits this liar. If nobody lies, one link may be closed from an earlier run.
pub spec fn Trust.allows(self, liar: BranchId?) -> Bool {
  @blames_only(liar)
    or (liar is none and @expelled.is_empty() and every one in @disputes {
      every other in @disputes { one == other }
    })
}
