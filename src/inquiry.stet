// What the branches conclude after an alarm, once they've agreed on each other's transcripts. They
// all judge the same testimony by the same rules, so they all find the same.
import ./exchange { Hand, slot_of }
import ./parity { PartCount }
import ./plan { BranchId, source }
import ./trust { Dispute, Findings, Trust, Violation }

// A branch's story of one exchange: the source's chunk, or the parts that reached a peer. What it
// sent follows from that by the rules, so it has no separate story to tell about that.
pub type Transcript = dealt(List<u8>) | held(Hand)

// What one branch is agreed to have said.
pub data Testimony { raised_alarm: Bool, transcript: Transcript? }

// A testimony by itself either shows a violation, or gives the parts that the branch stands by.
type Account = violates(Violation) | stands_by(Hand)

// `testimonies` has one for each branch. Those of expelled branches are ignored.
pub fn judge(trust: Trust, testimonies: [Testimony], chunk_size: Size) -> Findings {
  require testimonies.size >= 4

  accounts = List.filled_by(testimonies.size, branch => {
    examine(trust, branch, testimonies[branch], chunk_size, testimonies.size - 1)
  })

  Findings { disputes: disputes_in(trust, accounts), violations: violations_in(trust, accounts) }
}

fn examine(
  trust: Trust,
  branch: BranchId,
  testimony: Testimony,
  chunk_size: Size,
  part_count: PartCount,
) -> Account {
  match testimony.transcript {
    some(:dealt(chunk)) if branch == source and chunk.size == chunk_size => {
      if testimony.raised_alarm { return :violates(:false_alarm) }
      :stands_by(parity.encode(chunk, part_count).map(part => some(part)))
    }
    some(:held(hand)) if branch != source and hand.size == part_count => {
      if exchange.screen(trust, branch, hand, chunk_size) != hand {
        return :violates(:no_transcript)
      }

      saw_mismatch = exchange.read(trust, branch, hand, chunk_size) is none
      if saw_mismatch == testimony.raised_alarm { return :stands_by(hand) }
      :violates(if saw_mismatch { :hidden_mismatch } else { :false_alarm })
    }
    else => :violates(:no_transcript)
  }
}

fn violations_in(trust: Trust, accounts: [Account]) -> List<(BranchId, Violation)> {
  var violations = List<(BranchId, Violation)>()
  for branch, account in accounts {
    if account is :violates(violation) and not trust.is_expelled(branch) {
      violations.push((branch, violation))
    }
  }

  violations
}

fn disputes_in(trust: Trust, accounts: [Account]) -> List<Dispute> {
  var disputes = List<Dispute>()
  for high in 0..accounts.size {
    for low in 0..high {
      link = Dispute { low, high }
      if trust.is_open(low, high) and conflict(link, accounts[low], accounts[high]) {
        disputes.push(link)
      }
    }
  }

  disputes
}

// A link carries the own part of each peer that's on it, so both ends must report those alike.
fn conflict(link: Dispute, low: Account, high: Account) -> Bool {
  (:stands_by(one), :stands_by(other)) = (low, high) else return false
  one[slot_of(link.high)] != other[slot_of(link.high)]
    or (link.low != source and one[slot_of(link.low)] != other[slot_of(link.low)])
}
