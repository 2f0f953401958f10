// Runs a broadcast: every branch in step, round by round, over the simulated network.
import ./branch { Branch, Inquiry, World }
import ./impossible { impossible }
import ./message { Message, Purpose, Round }
import ./network { Network }
import ./plan { BranchId, ChunkSize, Plan, Ring }
import ./trust { Trust }

pub data Setup {
  master: Frozen<List<u8>>,
  ring: Ring,
  chunk_size: ChunkSize,
  liar: BranchId? = none,
  known: Trust = Trust(),  // what earlier runs found
}
  where not known.is_expelled(ring.source),
    known.could_blame(known.culprit(liar)),
    if known.culprit(liar) is some(id) { id < ring.branch_count }

spec fn Setup.is_honest(self, id: BranchId) -> Bool { id != @liar and not @known.is_expelled(id) }

fn Setup.plan(self) -> Plan {
  Plan { ring: @ring, recording_size: @master.size, chunk_size: @chunk_size }
}

// The liar's chance to send on one link in one round. It gets one even where the link is closed.
pub data Turn {
  liar: read Branch,  // what it would know if it were honest
  round: Round,
  to: BranchId,
  truth: Message?,  // what it would send if it were honest
}

pub data Outcome {
  setup: Setup,
  rounds: Int,
  bytes_sent: Map<Purpose, Int>,
  honest: List<Branch>,  // as they ended, without the liar or a branch that was expelled before
}

// The honest branches all hold the same, so these ask the first of them.
pub fn Outcome.contents(self) -> [u8] { @honest[0].contents }
pub fn Outcome.trust(self) -> read Trust { @honest[0].trust }
pub fn Outcome.inquiries(self) -> [Inquiry] { @honest[0].inquiries }

pub fn Outcome.is_complete(self) -> Bool { @contents().size == @setup.master.size }

// A lying source can get other bytes agreed, and only the simulator can tell.
pub fn Outcome.is_intact(self) -> Bool { @contents() == @setup.master.value }

// What's proved of every run.
pub spec fn Outcome.keeps_promises(self) -> Bool {
  @has_every_honest_branch()
    and @is_unanimous()
    and @is_true_to_the_source()
    and @blames_only_the_liar()
    and @loses_no_finding()
    and @is_within_bounds()
}

spec fn Outcome.has_every_honest_branch(self) -> Bool {
  (every branch in @honest { @setup.is_honest(branch.id) and branch.round() is none })
    and every id in 0..@setup.ring.branch_count {
      not @setup.is_honest(id) or any branch in @honest { branch.id == id }
    }
}

// Honest branches end with identical bytes, and the same record of what happened.
spec fn Outcome.is_unanimous(self) -> Bool {
  every one in @honest {
    every other in @honest {
      one.contents == other.contents
        and identical(one.trust, other.trust)
        and one.inquiries == other.inquiries
    }
  }
}

// The bytes are an honest source's whole recording. They fall short only if the source is expelled.
spec fn Outcome.is_true_to_the_source(self) -> Bool {
  every branch in @honest {
    (@setup.liar == @setup.ring.source or branch.contents == @setup.master.value)
      and (branch.trust.expelled.has(@setup.ring.source)
        or branch.contents.size == @setup.master.size)
  }
}

// Two honest branches are never placed in dispute, and none is expelled. With no liar, nothing is
// added to what was known.
spec fn Outcome.blames_only_the_liar(self) -> Bool {
  every branch in @honest {
    if @setup.liar is some(liar) {
      (every dispute in branch.trust.disputes { dispute.low == liar or dispute.high == liar })
        and every expelled, _ in branch.trust.expelled { expelled == liar }
    } else {
      identical(branch.trust, @setup.known)
    }
  }
}

spec fn Outcome.loses_no_finding(self) -> Bool {
  every branch in @honest { branch.trust.remembers(@setup.known) }
}

// A chunk takes four rounds. A liar can force two inquiries at most, which take two rounds each.
// Each inquiry adds a strike to the record, so that's also the limit for a whole series of runs.
spec fn Outcome.is_within_bounds(self) -> Bool {
  most_inquiries = if @setup.liar is none { 0 } else { 2 }
  (every branch in @honest {
    branch.inquiries.size <= most_inquiries
      and @setup.known.strikes() + branch.inquiries.size <= branch.trust.strikes() <= 2
  }) and @rounds <= 4 * @setup.master.size.ceil_div(@setup.chunk_size) + 2 * most_inquiries
}

// `lie` chooses the bytes that the liar sends on each of its turns, or none for silence.
pub fn run(setup: Setup, lie: fn(Turn) -> List<u8>?) -> Outcome {
  outcome = play(setup, lie)
  if broken_rule(outcome) is some(rule) { impossible("a rule was broken: {rule}") }
  outcome
}

// The claim is here and not on `run`, whose check of its own answer would make most of it true of
// any rules at all.
fn play(setup: Setup, lie: fn(Turn) -> List<u8>?) -> Outcome {
  claim identical(result.setup, setup) and result.keeps_promises()

  Setup { master, ring, liar, known, .. } = setup
  plan = setup.plan()
  var branches = List.filled_by(ring.branch_count, id => {
    if id == ring.source {
      Branch.new_source(plan, known, master)
    } else {
      Branch.new_peer(plan, known, id)
    }
  })

  timekeeper = if liar == ring.source { ring.peer_at(0) } else { ring.source }
  var network = Network(ring.branch_count), rounds = 0
  while branches[timekeeper].round() is some(round) {
    invariant are_in_place(branches, setup),
      network.branch_count() == branches.size,
      network.is_idle()
    invariant world_of(branches, setup).is_in_step()
    invariant rounds == branches[timekeeper].rounds_played(), rounds <= plan.max_rounds()

    proof world_of(branches, setup).has_rounds_left()
    if rounds == plan.max_rounds() { impossible("the broadcast ran past its last round") }
    rounds += 1

    send_all(edit network, branches, setup, round, lie)
    deliver_all(edit network, edit branches, proof_only(setup))
  }

  branches.retain(branch => branch.id != liar and not known.is_expelled(branch.id))
  Outcome { setup, rounds, bytes_sent: network.bytes_sent, honest: branches }
}

// The prover checks `play` for the liars that the program has. This one stands for every liar that
// there could be: `script` has any bytes at all, or silence, for each of its turns.
pub fn play_script(setup: Setup, take script: Deque<List<u8>?>) -> Outcome {
  claim identical(result.setup, setup) and result.keeps_promises()

  play(setup, _ => try script.pop_front())
}

spec fn are_in_place(branches: [Branch], setup: Setup) -> Bool {
  branches.size == setup.ring.branch_count
    and branches.size <= Size.max_items()
    and branches[setup.ring.source].has_master(setup.master.value)
    and every id, branch in branches { branch.id == id and branch.plan == setup.plan() }
}

spec fn world_of(branches: [Branch], setup: Setup) -> World {
  require are_in_place(branches, setup)

  World { ring: setup.ring, known: setup.known, branches, liar: setup.known.culprit(setup.liar) }
}

// The network has what this branch's rules tell it to send, apart from the liar's messages to
// others.
spec fn has_sent(network: Network, branch: Branch, setup: Setup) -> Bool {
  branch.can_deal() and every to in 0..network.branch_count() {
    if branch.id != setup.liar or to == branch.id {
      network.carries(branch.id, to, branch.message_for(to))
    }
  }
}

fn send_all(
  edit network: Network,
  branches: [Branch],
  setup: Setup,
  round: Round,
  lie: fn(Turn) -> List<u8>?,
) {
  proved require are_in_place(branches, setup),
    network.branch_count() == branches.size,
    network.is_idle()
  claim network.branch_count() == branches.size
  claim every branch in branches { has_sent(network, branch, setup) }

  for id, branch in branches {
    invariant every from in 0..id { has_sent(network, branches[from], setup) }
    invariant every from in id..branches.size { awaits(network, branches[from]) }

    if id == setup.liar {
      send_lies(edit network, branch, round, lie)
    } else {
      send_honestly(edit network, branch, round)
    }
  }
}

fn deliver_all(edit network: Network, edit branches: [Branch], setup: ProofOnly<Setup>) {
  spec start = world_of(old branches, setup)
  proved require are_in_place(branches, setup), network.branch_count() == branches.size
  proved require start.is_in_step(), start.lead().round() is not none
  proved require every branch in branches { has_sent(network, branch, setup) }
  claim are_in_place(branches, setup), network.branch_count() == branches.size, network.is_idle()
  claim world_of(branches, setup).is_in_step()
  claim world_of(branches, setup).lead().rounds_played() == start.lead().rounds_played() + 1

  spec var inboxes = List<List<Message?>>()
  for id in 0..branches.size {
    invariant are_in_place(branches, setup), network.branch_count() == branches.size
    invariant inboxes.size == id and every done, inbox in inboxes {
      start.may_deliver(inbox, done) and start.branches[done].leads_to(branches[done], inbox)
    }

    // The branches that haven't had their inbox yet are as they were.
    invariant every waiting in id..branches.size {
      identical(branches[waiting], start.branches[waiting])
    }

    invariant if start.lead().id < id {
      branches[start.lead().id].rounds_played() == start.lead().rounds_played() + 1
    }

    invariant every from in 0..branches.size {
      every to in 0..branches.size {
        network.packet(from, to) == if to < id { none } else { (old network).packet(from, to) }
      }
    }

    inbox = network.collect(id)

    // Collecting the earlier inboxes has left this one as it was sent.
    prove every from, sender in start.branches {
      if (old network).carries(from, id, sender.message_for(id)) {
        inbox[from] == sender.message_for(id)
      }
    }

    proof start.lets_alarms_through(id, inbox)
    spec inboxes = inboxes + [inbox]
    branches[id].receive(inbox)
  }

  proof start.stays_in_step(world_of(branches, setup), inboxes)
}

fn send_honestly(edit network: Network, branch: Branch, round: Round) {
  proved require awaits(network, branch)
  claim differ_only_from(branch.id, old network, network)
  claim every to in 0..network.branch_count() {
    network.carries(branch.id, to, branch.message_for(to))
  }

  claim branch.can_deal()

  posts = branch.posts()
  for done, post in posts {
    packet = Frozen.of(post.message.encode())
    for at, recipient in post.recipients {
      invariant differ_only_from(branch.id, old network, network), is_true_so_far(network, branch)
      invariant every sent in posts[..done] {
        every to in sent.recipients { network.packet(branch.id, to) is not none }
      }

      // This post has gone to each of its recipients so far.
      invariant every to in post.recipients[..at] { network.packet(branch.id, to) is not none }

      network.send(branch.id, recipient, packet, round.purpose)
    }
  }
}

// The liar tells itself the truth, which keeps it in step with the others.
fn send_lies(edit network: Network, liar: Branch, round: Round, lie: fn(Turn) -> List<u8>?) {
  proved require awaits(network, liar)

  // It can't forge or stop another branch's messages.
  claim differ_only_from(liar.id, old network, network)
  claim network.carries(liar.id, liar.id, liar.message_for(liar.id))
  claim liar.can_deal()

  posts = liar.posts()
  for to in 0..liar.plan.ring.branch_count {
    invariant network.carries(
      liar.id,
      liar.id,
      if to > liar.id { liar.message_for(liar.id) } else { none },
    )

    truth = posts.first_where(post => post.recipients.has(to))?.message
    wire = if to == liar.id { truth?.encode() } else { lie(Turn { liar, round, to, truth }) }
    if wire is some(bytes) { network.send(liar.id, to, Frozen.of(bytes), round.purpose) }
  }
}

// The branch is on this network, and has sent nothing yet in this round.
spec fn awaits(network: Network, branch: Branch) -> Bool {
  network.branch_count() == branch.plan.ring.branch_count
    and every to in 0..network.branch_count() { network.packet(branch.id, to) is none }
}

spec fn is_true_so_far(network: Network, branch: Branch) -> Bool {
  every to in 0..network.branch_count() {
    network.packet(branch.id, to) is none or network.carries(branch.id, to, branch.message_for(to))
  }
}

spec fn differ_only_from(sender: BranchId, before: Network, after: Network) -> Bool {
  after.branch_count() == before.branch_count() and every from in 0..before.branch_count() {
    every to in 0..before.branch_count() {
      from == sender or after.packet(from, to) == before.packet(from, to)
    }
  }
}

// Only the simulator knows who the liar was, so only it can check a run against the spec.
fn broken_rule(outcome: Outcome) -> Str? {
  liar = outcome.setup.liar
  known = outcome.setup.known
  trust = outcome.trust()
  if outcome.honest.any(branch => branch.contents != outcome.contents()) {
    "honest branches hold different bytes"
  } else if outcome.honest.any(branch => branch.trust != trust or branch.round() is not none) {
    "honest branches are out of step"
  } else if liar != outcome.setup.ring.source and outcome.contents() != outcome.setup.master.value {
    "an honest source's recording was changed"
  } else if trust.disputes.any(
    dispute => dispute.low != liar and dispute.high != liar and not known.disputes.has(dispute)
  ) {
    "two honest branches are in dispute"
  } else if trust.expelled.any((branch, _) => branch != liar and not known.is_expelled(branch)) {
    "an honest branch was expelled"
  } else {
    none
  }
}
