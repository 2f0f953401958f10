// The lasting record of who distrusts whom. Each branch keeps its own, and changes it only by
// findings that all honest branches share.
part one_liar

import ./plan { BranchId, max_liars }

// Two branches whose stories conflict, so that one of them has to be lying.
pub data Dispute { low: BranchId, high: BranchId } where low < high

pub fn Dispute.between(a: BranchId, b: BranchId) -> Dispute {
  require a != b

  Dispute { low: min(a, b), high: max(a, b) }
}

pub fn Dispute.involves(self, branch: BranchId?) -> Bool { @low == branch or @high == branch }

// The ways that a branch's own agreed statements can show that it broke the rules.
pub type Violation = no_transcript | false_alarm | hidden_mismatch

pub type Grounds = violation(Violation) | too_many_disputes

// What one inquiry showed.
pub data Findings { disputes: List<Dispute> = [], violations: List<(BranchId, Violation)> = [] }

pub spec fn Findings.blame_only(self, liar: BranchId?) -> Bool {
  (every dispute in @disputes { dispute.involves(liar) })
    and every (branch, _) in @violations { branch == liar }
}

// There's at least one finding, and none of them is known already.
pub spec fn Findings.are_news_to(self, trust: Trust) -> Bool {
  @disputes.size + @violations.size > 0
    and (every link in @disputes { trust.is_open(link.low, link.high) })
    and every (branch, _) in @violations { not trust.is_expelled(branch) }
}

pub type Trust {
  pub readonly disputes: Set<Dispute> = Set(),
  pub readonly expelled: Map<BranchId, Grounds> = Map(),
}
  // Nobody stays in with a second dispute.
  claim every branch: BranchId {
    if disputes_too_many(@disputes, branch) { @expelled.has(branch) }
  }

pub fn Trust.new() -> Trust {
  claim every liar: BranchId? { result.blames_only(liar) }

  Trust {}
}

// Every dispute and expulsion of the earlier record is still here, on the same grounds.
pub spec fn Trust.remembers(self, earlier: Trust) -> Bool {
  (every dispute in earlier.disputes { @disputes.has(dispute) })
    and every branch, grounds in earlier.expelled { @expelled.get(branch) == grounds }
}

// The most inquiries that it can have taken to learn this much.
pub spec fn Trust.strikes(self) -> Int {
  if not @expelled.is_empty() { 2 } else if not @disputes.is_empty() { 1 } else { 0 }
}

pub fn Trust.is_expelled(self, branch: BranchId) -> Bool { @expelled.has(branch) }

pub fn Trust.is_disputed(self, a: BranchId, b: BranchId) -> Bool {
  a != b and @disputes.has(Dispute.between(a, b))
}

// Whether the link between two branches is still in use. A branch has a link to itself.
pub fn Trust.is_open(self, a: BranchId, b: BranchId) -> Bool {
  claim if @expelled.has(a) or @expelled.has(b) { not result }
  claim every dispute in @disputes {
    if (dispute.low, dispute.high) == (a, b) or (dispute.low, dispute.high) == (b, a) { not result }
  }

  // Honest branches can always reach each other.
  claim every liar: BranchId? {
    if @blames_only(liar) and a != liar and b != liar { result }
  }

  not (@is_expelled(a) or @is_expelled(b) or @is_disputed(a, b))
}

// Until the liar is expelled, only one link can be closed.
pub proof fn Trust.closes_one_link(self, liar: BranchId?) {
  require @allows(liar)

  claim every a: BranchId {
    every b: BranchId { @is_open(a, b) == @is_open(b, a) }
  }

  claim every a: BranchId {
    every b: BranchId {
      every c: BranchId {
        if @expelled.is_empty() and not @is_open(a, b) and not @is_open(a, c) { b == c }
      }
    }
  }
}

// An honest branch only ever disputes liars, so one with more disputes than that is a liar itself.
fn disputes_too_many(disputes: Set<Dispute>, branch: BranchId) -> Bool {
  claim result == any one in disputes {
    any other in disputes {
      one != other and one.involves(branch) and other.involves(branch)
    }
  }

  disputes.count(dispute => dispute.involves(branch)) > max_liars
}

pub fn Trust.record(edit self, findings: Findings) {
  // The record has just the disputes that were found, and forgets nothing.
  claim every dispute: Dispute {
    @disputes.has(dispute) == ((old @disputes).has(dispute) or findings.disputes.has(dispute))
  }

  // A branch is expelled exactly when it violated the rules or disputes too many peers.
  claim every branch: BranchId {
    @is_expelled(branch)
      == ((old self).is_expelled(branch)
        or findings.violations.any(((violator, _)) => violator == branch)
        or disputes_too_many(@disputes, branch))
  }

  // The grounds that it gives are true, and never change.
  claim every branch, grounds in @expelled {
    if (old @expelled).get(branch) is some(earlier) {
      grounds == earlier
    } else {
      match grounds {
        :violation(violation) => findings.violations.has((branch, violation))
        :too_many_disputes => disputes_too_many(@disputes, branch)
      }
    }
  }

  // If every finding involves the liar, no honest branch is expelled or disputes another.
  claim every liar: BranchId? {
    if (old self).blames_only(liar) and findings.blame_only(liar) { @blames_only(liar) }
  }

  // So news of one liar can come only twice.
  claim every liar: BranchId? {
    if (old self).blames_only(liar)
        and findings.blame_only(liar)
        and findings.are_news_to(old self) {
      @strikes() > (old self).strikes()
    }
  }

  @disputes.extend(findings.disputes)
  for at, (violator, violation) in findings.violations {
    invariant every branch: BranchId {
      @expelled.has(branch)
        == ((old @expelled).has(branch)
          or findings.violations[..at].any(((earlier, _)) => earlier == branch))
    }

    if not @expelled.has(violator) { @expelled[violator] = :violation(violation) }
  }

  spec violators = @expelled
  disputants = @disputes.keys().flat_map(dispute => [dispute.low, dispute.high])
  for at, disputant in disputants {
    invariant every branch: BranchId {
      @expelled.has(branch)
        == (violators.has(branch)
          or (disputants[..at].has(branch) and disputes_too_many(@disputes, branch)))
    }

    if disputes_too_many(@disputes, disputant) and not @expelled.has(disputant) {
      @expelled[disputant] = :too_many_disputes
    }
  }
}

// `record` as a function. `ledger.parse` builds its record with this, and claims need it because
// they can't call a method that edits.
pub fn Trust.after(take self, findings: Findings) -> Trust {
  @record(findings)
  self
}
