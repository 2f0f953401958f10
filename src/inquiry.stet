// What the branches conclude after an alarm, once they've agreed on each other's transcripts. They
// all judge the same testimony by the same rules, so they all find the same.
import ./exchange { Hand, slot_of }
import ./parity { Part, PartCount }
import ./plan { BranchId, source }
import ./trust { Dispute, Findings, Trust, Violation }

// A branch's story of one exchange: the source's chunk, or the parts that reached a peer. What it
// sent follows from that by the rules, so it has no separate story to tell about that.
pub type Transcript = dealt(List<u8>) | held(Hand)

// Whether this branch could have given it, if it had followed the rules.
pub spec fn Transcript.could_be_true(
  self,
  trust: Trust,
  branch: BranchId,
  chunk_size: Size,
  part_count: Int,
) -> Bool {
  match self {
    :dealt(chunk) => branch == source and chunk.size == chunk_size
    :held(hand) => branch != source
      and hand.size == part_count
      and exchange.is_screened(trust, branch, hand, chunk_size)
  }
}

pub fn Transcript.is_valid(
  self,
  trust: Trust,
  branch: BranchId,
  chunk_size: Size,
  part_count: PartCount,
) -> Bool {
  claim result == @could_be_true(trust, branch, chunk_size, part_count)

  match self {
    :dealt(chunk) => branch == source and chunk.size == chunk_size
    :held(hand) => branch != source
      and hand.size == part_count
      and exchange.screen(trust, branch, hand, chunk_size) == hand
  }
}

// It's no larger than the whole chunk, or than a hand with every part of it.
pub spec fn Transcript.fits(self, chunk_size: Size, part_count: PartCount) -> Bool {
  match self {
    :dealt(chunk) => chunk.size <= chunk_size
    :held(hand) => hand.size <= part_count and every part in hand {
      if part is some(bytes) { bytes.size <= parity.part_size(chunk_size, part_count) }
    }
  }
}

// What one branch is agreed to have said.
pub data Testimony { raised_alarm: Bool, transcript: Transcript? }

pub spec fn Testimony.shows(
  self,
  violation: Violation,
  trust: Trust,
  branch: BranchId,
  chunk_size: Size,
  part_count: Int,
) -> Bool {
  is_valid = @transcript is some(told) and told.could_be_true(trust, branch, chunk_size, part_count)
  has_mismatch = is_valid
    and @transcript is some(:held(hand))
    and exchange.read(trust, branch, hand, chunk_size) is none
  match violation {
    :no_transcript => not is_valid
    :false_alarm => is_valid and @raised_alarm and not has_mismatch
    :hidden_mismatch => has_mismatch and not @raised_alarm
  }
}

// A testimony by itself either shows a violation, or gives the parts that the branch stands by.
type Account = violates(Violation) | stands_by(Hand)

// `testimonies` has one for each branch. Those of expelled branches are ignored.
pub fn judge(trust: Trust, testimonies: [Testimony], chunk_size: Size) -> Findings {
  require testimonies.size >= 4

  // Whatever it finds is new.
  claim every link in result.disputes { trust.is_open(link.low, link.high) }
  claim every (branch, _) in result.violations { not trust.is_expelled(branch) }

  // A violation is provable: the branch's own testimony shows the very one that it's charged with.
  claim every (branch, violation) in result.violations {
    branch < testimonies.size
      and testimonies[branch].shows(violation, trust, branch, chunk_size, testimonies.size - 1)
  }

  // A source that's still in gives a chunk of the right size, or is found in violation.
  claim trust.is_expelled(source)
    or result.violations.any(((branch, _)) => branch == source)
    or (testimonies[source].transcript is some(:dealt(chunk)) and chunk.size == chunk_size)

  accounts = examine_all(trust, testimonies, chunk_size)
  Findings { disputes: disputes_in(trust, accounts), violations: violations_in(trust, accounts) }
}

fn examine_all(trust: Trust, testimonies: [Testimony], chunk_size: Size) -> List<Account> {
  require testimonies.size >= 4

  List.filled_by(testimonies.size, branch => {
    examine(trust, branch, testimonies[branch], chunk_size, testimonies.size - 1)
  })
}

fn examine(
  trust: Trust,
  branch: BranchId,
  testimony: Testimony,
  chunk_size: Size,
  part_count: PartCount,
) -> Account {
  transcript = testimony.transcript else return :violates(:no_transcript)
  if not transcript.is_valid(trust, branch, chunk_size, part_count) {
    return :violates(:no_transcript)
  }

  match transcript {
    :dealt(chunk) => {
      if testimony.raised_alarm { return :violates(:false_alarm) }
      :stands_by(parity.encode(chunk, part_count).map(part => some(part)))
    }
    :held(hand) => {
      saw_mismatch = exchange.read(trust, branch, hand, chunk_size) is none
      if saw_mismatch == testimony.raised_alarm { return :stands_by(hand) }
      :violates(if saw_mismatch { :hidden_mismatch } else { :false_alarm })
    }
  }
}

fn violations_in(trust: Trust, accounts: [Account]) -> List<(BranchId, Violation)> {
  claim every (branch, violation) in result {
    branch < accounts.size
      and accounts[branch] == :violates(violation)
      and not trust.is_expelled(branch)
  }

  claim every branch, account in accounts {
    if account is :violates(violation) and not trust.is_expelled(branch) {
      result.has((branch, violation))
    }
  }

  var violations = List<(BranchId, Violation)>()
  for branch, account in accounts {
    if account is :violates(violation) and not trust.is_expelled(branch) {
      violations.push((branch, violation))
    }
  }

  violations
}

fn disputes_in(trust: Trust, accounts: [Account]) -> List<Dispute> {
  require every account in accounts {
    if account is :stands_by(hand) { hand.size == accounts.size - 1 }
  }

  claim every link in result {
    link.high < accounts.size
      and conflict(link, accounts[link.low], accounts[link.high])
      and trust.is_open(link.low, link.high)
  }

  claim if result.is_empty() {
    every high in 0..accounts.size {
      every low in 0..high {
        not (trust.is_open(low, high)
          and conflict(Dispute { low, high }, accounts[low], accounts[high]))
      }
    }
  }

  var disputes = List<Dispute>()
  for high in 0..accounts.size {
    for low in 0..high {
      link = Dispute { low, high }
      if trust.is_open(low, high) and conflict(link, accounts[low], accounts[high]) {
        disputes.push(link)
      }
    }
  }

  disputes
}

// A link carries the own part of each peer that's on it, so both ends must report those alike.
fn conflict(link: Dispute, low: Account, high: Account) -> Bool {
  (:stands_by(one), :stands_by(other)) = (low, high) else return false
  one[slot_of(link.high)] != other[slot_of(link.high)]
    or (link.low != source and one[slot_of(link.low)] != other[slot_of(link.low)])
}

// However the liar acts and whatever it testifies, every finding involves it. `arrived[p]` has the
// parts that reached peer p, and `chunk` matters only for its size if the source is the liar.
pub proof fn spares_the_honest(
  trust: Trust,
  testimonies: [Testimony],
  chunk: [u8],
  arrived: [Hand],
  liar: Int,
) {
  require testimonies.size == arrived.size >= 4, trust.blames_only(liar)
  require every hand in arrived { hand.size == arrived.size - 1 }

  // An honest source dealt the chunk's parts, and says so.
  require liar == source
    or (not testimonies[source].raised_alarm
      and testimonies[source].transcript is some(:dealt(told))
      and told == chunk)
  require liar == source or every peer in 1..arrived.size {
    peer == liar or arrived[peer][peer - 1] == parity.encode(chunk, arrived.size - 1)[peer - 1]
  }

  // Each honest peer relayed its part to the other honest peers.
  require every peer in 1..arrived.size {
    every other in 1..arrived.size {
      peer == liar or other == liar or arrived[other][peer - 1] == arrived[peer][peer - 1]
    }
  }

  // It reports the hand that it held, and raised an alarm just if it saw a mismatch there.
  require every peer in 1..arrived.size {
    peer == liar
      or (testimonies[peer].transcript is some(:held(hand))
        and hand == exchange.screen(trust, peer, arrived[peer], chunk.size)
        and testimonies[peer].raised_alarm
          == (exchange.read(trust, peer, hand, chunk.size) is none))
  }

  claim judge(trust, testimonies, chunk.size).blame_only(liar)

  accounts = examine_all(trust, testimonies, chunk.size)
  prove every peer in 1..arrived.size {
    if peer != liar {
      accounts[peer] is :stands_by(hand)
        and hand == exchange.screen(trust, peer, arrived[peer], chunk.size)
    }
  }

  prove every link in disputes_in(trust, accounts) { link.involves(liar) }
}

// Whoever raises an alarm, truly or not, the inquiry finds something.
pub proof fn no_alarm_is_in_vain(
  trust: Trust,
  testimonies: [Testimony],
  chunk_size: Size,
  alarmed: BranchId,
  liar: Int,
) {
  require testimonies.size >= 4, trust.blames_only(liar), not trust.is_expelled(source)
  require alarmed < testimonies.size, testimonies[alarmed].raised_alarm
  require not trust.is_expelled(alarmed)

  claim judge(trust, testimonies, chunk_size) != Findings {}

  // If nothing were found, the alarmed peer would hold just the parts of the source's chunk.
  accounts = examine_all(trust, testimonies, chunk_size)
  if violations_in(trust, accounts).is_empty() and disputes_in(trust, accounts).is_empty() {
    if testimonies[source].transcript is some(:dealt(chunk))
        and accounts[alarmed] is :stands_by(hand) {
      parts = parity.encode(chunk, hand.size)
      prove every slot, part in parts {
        if exchange.is_due(trust, slot, alarmed) { hand[slot] == part }
      } by {
        peer = slot + 1
        prove not conflict(Dispute { low: source, high: peer }, accounts[source], accounts[peer])

        // The part's peer has no conflict with the alarmed one, whichever has the lower number.
        prove if peer < alarmed {
          not conflict(Dispute { low: peer, high: alarmed }, accounts[peer], accounts[alarmed])
        }

        prove if alarmed < peer {
          not conflict(Dispute { low: alarmed, high: peer }, accounts[alarmed], accounts[peer])
        }
      }

      exchange.true_parts_read_back(trust, alarmed, hand, chunk, liar)
    }
  }
}

// The honest branches followed the rules in an exchange, and these are their true reports of it.
pub spec fn are_truthful(
  testimonies: [Testimony],
  trust: Trust,
  chunk_size: Size,
  liar: Int,
) -> Bool {
  count = testimonies.size
  4 <= count <= Size.max_items()
    and (liar == source or testimonies[source].is_true_of_source(chunk_size, count - 1))
    and (every peer in 1..count {
      peer == liar or testimonies[peer].is_true_of_peer(trust, peer, chunk_size, count - 1)
    })
    and every peer in 1..count {
      every other in 0..count {
        peer == liar
          or other == liar
          or testimonies[other].part_of(peer, count - 1)
            == testimonies[peer].part_of(peer, count - 1)
      }
    }
}

pub spec fn Testimony.is_true_of_source(self, chunk_size: Size, part_count: PartCount) -> Bool {
  not @raised_alarm
    and @transcript is some(:dealt(chunk))
    and chunk.size == chunk_size
    and parity.encode(chunk, part_count) returns _
}

pub spec fn Testimony.is_true_of_peer(
  self,
  trust: Trust,
  peer: BranchId,
  chunk_size: Size,
  part_count: PartCount,
) -> Bool {
  @transcript is some(:held(hand))
    and hand.size == part_count
    and exchange.is_screened(trust, peer, hand, chunk_size)
    and exchange.read(trust, peer, hand, chunk_size) returns _
    and @raised_alarm == (exchange.read(trust, peer, hand, chunk_size) is none)
}

// This peer's part, according to the testimony.
pub spec fn Testimony.part_of(self, peer: Int, part_count: PartCount) -> Part? {
  match try @transcript {
    :dealt(chunk) => parity.encode(chunk, part_count).get(peer - 1)
    :held(hand) => try hand.get(peer - 1)
  }
}

// The two lemmas above, as a whole broadcast needs them.
pub proof fn finds_news_of_the_liar(
  trust: Trust,
  testimonies: [Testimony],
  chunk_size: Size,
  liar: Int,
) {
  require trust.blames_only(liar), trust.expelled.is_empty(), chunk_size <= Size.max_items()
  require are_truthful(testimonies, trust, chunk_size, liar)
  require testimonies.any(testimony => testimony.raised_alarm)

  claim judge(trust, testimonies, chunk_size).blame_only(liar)
  claim judge(trust, testimonies, chunk_size).are_news_to(trust)

  no_hand = Hand.filled(testimonies.size - 1, none)
  hands = testimonies.map(testimony => {
    if testimony.transcript is some(:held(hand)) and hand.size == no_hand.size {
      hand
    } else {
      no_hand
    }
  })

  if liar != source and testimonies[source].transcript is some(:dealt(chunk)) {
    // An honest source's transcript is the chunk that it dealt.
    spares_the_honest(trust, testimonies, chunk, hands, liar)
  } else {
    // With a lying source, any chunk of the right size will do.
    spares_the_honest(trust, testimonies, repeated_byte(0, chunk_size), hands, liar)
  }

  if testimonies.find_where(testimony => testimony.raised_alarm) is some(alarmed) {
    no_alarm_is_in_vain(trust, testimonies, chunk_size, alarmed, liar)
  }
}
