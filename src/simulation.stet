// Runs a broadcast: every branch in step, round by round, over the simulated network.
import ./branch { Branch, Inquiry }
import ./message { Message, Purpose, Round }
import ./network { Network }
import ./plan { BranchCount, BranchId, ChunkSize, Plan, source }
import ./trust { Trust }

pub data Setup {
  master: Frozen<List<u8>>,
  branch_count: BranchCount,
  chunk_size: ChunkSize,
  liar: BranchId? = none,
} where liar is none or (liar is some(id) and id < branch_count)

// The liar's chance to send on one link in one round. It gets one even where the link is closed.
pub data Turn {
  liar: read Branch,  // what it would know if it were honest
  round: Round,
  to: BranchId,
  truth: Message?,  // what it would send if it were honest
}

pub data Outcome {
  setup: Setup,
  rounds: Int,
  bytes_sent: Map<Purpose, Int>,
  honest: List<Branch>,  // every branch but the liar, as it ended
}

// The honest branches all hold the same, so these ask the first of them.
pub fn Outcome.contents(self) -> [u8] { @honest[0].contents }
pub fn Outcome.trust(self) -> read Trust { @honest[0].trust }
pub fn Outcome.inquiries(self) -> [Inquiry] { @honest[0].inquiries }

pub fn Outcome.is_complete(self) -> Bool { @contents().size == @setup.master.size }

// `lie` chooses the bytes that the liar sends on each of its turns, or none for silence.
pub fn run(setup: Setup, lie: fn(Turn) -> List<u8>?) -> Outcome {
  Setup { master, branch_count, chunk_size, liar } = setup
  plan = Plan { branch_count, recording_size: master.size, chunk_size }
  var branches = List.filled_by(branch_count, id => {
    if id == source { Branch.new_source(plan, master) } else { Branch.new_peer(plan, id) }
  })

  timekeeper = if liar == source { source + 1 } else { source }
  var network = Network(branch_count), rounds = 0
  while branches[timekeeper].round() is some(round) {
    if rounds == plan.max_rounds() { panic("the broadcast ran past its last round") }
    rounds += 1

    for branch in branches {
      if branch.id == liar {
        send_lies(edit network, branch, round, lie)
      } else {
        send_honestly(edit network, branch, round)
      }
    }

    for edit branch in branches { branch.receive(network.collect(branch.id)) }
  }

  branches.retain(branch => branch.id != liar)
  outcome = Outcome { setup, rounds, bytes_sent: network.bytes_sent, honest: branches }
  if broken_rule(outcome) is some(rule) { panic("a rule was broken: {rule}") }
  outcome
}

fn send_honestly(edit network: Network, branch: Branch, round: Round) {
  for post in branch.posts() {
    packet = Frozen.of(post.message.encode())
    for recipient in post.recipients { network.send(branch.id, recipient, packet, round.purpose) }
  }
}

// The liar tells itself the truth, which keeps it in step with the others.
fn send_lies(edit network: Network, liar: Branch, round: Round, lie: fn(Turn) -> List<u8>?) {
  posts = liar.posts()
  for to in 0..liar.plan.branch_count {
    truth = posts.first_where(post => post.recipients.has(to))?.message
    wire = if to == liar.id { truth?.encode() } else { lie(Turn { liar, round, to, truth }) }
    if wire is some(bytes) { network.send(liar.id, to, Frozen.of(bytes), round.purpose) }
  }
}

// Only the simulator knows who the liar was, so only it can check a run against the spec.
fn broken_rule(outcome: Outcome) -> Str? {
  liar = outcome.setup.liar
  trust = outcome.trust()
  if outcome.honest.any(branch => branch.contents != outcome.contents()) {
    "honest branches hold different bytes"
  } else if outcome.honest.any(branch => branch.trust != trust or branch.round() is not none) {
    "honest branches are out of step"
  } else if liar != source and outcome.contents() != outcome.setup.master.value {
    "an honest source's recording was changed"
  } else if trust.disputes.any(dispute => dispute.low != liar and dispute.high != liar) {
    "two honest branches are in dispute"
  } else if trust.expelled.any((branch, _) => branch != liar) {
    "an honest branch was expelled"
  } else {
    none
  }
}
