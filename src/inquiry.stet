// What the branches conclude after an alarm, once they've agreed on each other's transcripts. They
// all judge the same testimony by the same rules, so they all find the same.
part proofs/findings

import ./exchange { Hand }
import ./parity { Part, PartCount }
import ./plan { BranchId, Ring }
import ./trust { Dispute, Findings, Trust, Violation }

// A branch's story of one exchange: the source's chunk, or the parts that reached a peer. What it
// sent follows from that by the rules, so it has no separate story to tell about that.
pub type Transcript = dealt(List<u8>) | held(Hand)

// Whether this branch could have given it, if it had followed the rules.
pub spec fn Transcript.could_be_true(
  self,
  ring: Ring,
  trust: Trust,
  branch: BranchId,
  chunk_size: Size,
) -> Bool {
  match self {
    :dealt(chunk) => branch == ring.source and chunk.size == chunk_size
    :held(hand) =>
      branch != ring.source and exchange.is_screened(ring, trust, branch, hand, chunk_size)
  }
}

pub fn Transcript.is_valid(
  self,
  ring: Ring,
  trust: Trust,
  branch: BranchId,
  chunk_size: Size,
) -> Bool {
  claim result == @could_be_true(ring, trust, branch, chunk_size)

  match self {
    :dealt(chunk) => branch == ring.source and chunk.size == chunk_size
    :held(hand) => branch != ring.source
      and hand.size == ring.peer_count()
      and exchange.screen(ring, trust, branch, hand, chunk_size) == hand
  }
}

// It's no larger than the whole chunk, or than a hand with every part of it.
pub spec fn Transcript.fits(self, chunk_size: Size, part_count: PartCount) -> Bool {
  match self {
    :dealt(chunk) => chunk.size <= chunk_size
    :held(hand) => hand.size <= part_count and every part in hand {
      if part is some(bytes) { bytes.size <= parity.part_size(chunk_size, part_count) }
    }
  }
}

// What one branch is agreed to have said.
pub data Testimony { raised_alarm: Bool, transcript: Transcript? }

pub spec fn Testimony.shows(
  self,
  violation: Violation,
  ring: Ring,
  trust: Trust,
  branch: BranchId,
  chunk_size: Size,
) -> Bool {
  is_valid = @transcript is some(told) and told.could_be_true(ring, trust, branch, chunk_size)
  has_mismatch = is_valid
    and @transcript is some(:held(hand))
    and exchange.read(ring, trust, branch, hand, chunk_size) is none
  match violation {
    :no_transcript => not is_valid
    :false_alarm => is_valid and @raised_alarm and not has_mismatch
    :hidden_mismatch => has_mismatch and not @raised_alarm
  }
}

// A testimony by itself either shows a violation, or gives the parts that the branch stands by.
type Account = violates(Violation) | stands_by(Hand)

// `testimonies` has one for each branch. Those of expelled branches are ignored.
pub fn judge(ring: Ring, trust: Trust, testimonies: [Testimony], chunk_size: Size) -> Findings {
  require testimonies.size == ring.branch_count

  // Whatever it finds is new.
  claim every link in result.disputes { trust.is_open(link.low, link.high) }
  claim every (branch, _) in result.violations { not trust.is_expelled(branch) }

  // A violation is provable: the branch's own testimony shows the very one that it's charged with.
  claim every (branch, violation) in result.violations {
    branch < testimonies.size
      and testimonies[branch].shows(violation, ring, trust, branch, chunk_size)
  }

  // A source that's still in gives a chunk of the right size, or is found in violation.
  claim trust.is_expelled(ring.source)
    or result.violations.any(((branch, _)) => branch == ring.source)
    or (testimonies[ring.source].transcript is some(:dealt(chunk)) and chunk.size == chunk_size)

  accounts = examine_all(ring, trust, testimonies, chunk_size)
  Findings {
    disputes: disputes_in(ring, trust, accounts),
    violations: violations_in(trust, accounts),
  }
}

fn examine_all(
  ring: Ring,
  trust: Trust,
  testimonies: [Testimony],
  chunk_size: Size,
) -> List<Account> {
  require testimonies.size == ring.branch_count

  List.filled_by(testimonies.size, branch => {
    examine(ring, trust, branch, testimonies[branch], chunk_size)
  })
}

fn examine(
  ring: Ring,
  trust: Trust,
  branch: BranchId,
  testimony: Testimony,
  chunk_size: Size,
) -> Account {
  transcript = testimony.transcript else return :violates(:no_transcript)
  if not transcript.is_valid(ring, trust, branch, chunk_size) { return :violates(:no_transcript) }

  match transcript {
    :dealt(chunk) => {
      if testimony.raised_alarm { return :violates(:false_alarm) }
      :stands_by(parity.encode(chunk, ring.peer_count()).map(part => some(part)))
    }
    :held(hand) => {
      saw_mismatch = exchange.read(ring, trust, branch, hand, chunk_size) is none
      if saw_mismatch == testimony.raised_alarm { return :stands_by(hand) }
      :violates(if saw_mismatch { :hidden_mismatch } else { :false_alarm })
    }
  }
}

fn violations_in(trust: Trust, accounts: [Account]) -> List<(BranchId, Violation)> {
  claim every (branch, violation) in result {
    branch < accounts.size
      and accounts[branch] == :violates(violation)
      and not trust.is_expelled(branch)
  }

  claim every branch, account in accounts {
    if account is :violates(violation) and not trust.is_expelled(branch) {
      result.has((branch, violation))
    }
  }

  var violations = List<(BranchId, Violation)>()
  for branch, account in accounts {
    if account is :violates(violation) and not trust.is_expelled(branch) {
      violations.push((branch, violation))
    }
  }

  violations
}

fn disputes_in(ring: Ring, trust: Trust, accounts: [Account]) -> List<Dispute> {
  require accounts.size == ring.branch_count
  require every account in accounts {
    if account is :stands_by(hand) { hand.size == ring.peer_count() }
  }

  claim every link in result {
    link.high < accounts.size
      and conflict(ring, link, accounts[link.low], accounts[link.high])
      and trust.is_open(link.low, link.high)
  }

  claim if result.is_empty() {
    every high in 0..accounts.size {
      every low in 0..high { are_at_peace(ring, trust, accounts, low, high) }
    }
  }

  var disputes = List<Dispute>()
  for high in 0..accounts.size {
    for low in 0..high {
      invariant if disputes.is_empty() {
        every done in 0..low { are_at_peace(ring, trust, accounts, done, high) }
      }

      link = Dispute { low, high }
      if trust.is_open(low, high) and conflict(ring, link, accounts[low], accounts[high]) {
        disputes.push(link)
      }
    }
  }

  disputes
}

// A link carries the own part of each peer that's on it, so both ends must report those alike.
fn conflict(ring: Ring, link: Dispute, low: Account, high: Account) -> Bool {
  (:stands_by(one), :stands_by(other)) = (low, high) else return false
  differ_on(ring, link.low, one, other) or differ_on(ring, link.high, one, other)
}

// The source has no part of its own.
fn differ_on(ring: Ring, owner: BranchId, one: Hand, other: Hand) -> Bool {
  owner != ring.source and one[ring.slot_of(owner)] != other[ring.slot_of(owner)]
}
