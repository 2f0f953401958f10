// Runs a broadcast: every branch in step, round by round, over the simulated network.
import ./branch { Branch }
import ./message { Purpose, Round }
import ./network { Network }
import ./plan { BranchCount, ChunkSize, Plan, source }

pub data Outcome { plan: Plan, rounds: Int, bytes_sent: Map<Purpose, Int>, honest: List<Branch> }

pub fn run(master: Frozen<List<u8>>, branch_count: BranchCount, chunk_size: ChunkSize) -> Outcome {
  plan = Plan { branch_count, recording_size: master.size, chunk_size }
  var branches = List.filled_by(branch_count, id => {
    if id == source { Branch.new_source(plan, master) } else { Branch.new_peer(plan, id) }
  })

  var network = Network(branch_count), rounds = 0
  while branches[source].round() is some(round) {
    if rounds == plan.max_rounds() { panic("the broadcast ran past its last round") }
    rounds += 1

    for branch in branches { send_honestly(edit network, branch, round) }
    for edit branch in branches { branch.receive(network.collect(branch.id)) }
  }

  Outcome { plan, rounds, bytes_sent: network.bytes_sent, honest: branches }
}

fn send_honestly(edit network: Network, branch: Branch, round: Round) {
  for post in branch.posts() {
    packet = Frozen.of(post.message.encode())
    for recipient in post.recipients { network.send(branch.id, recipient, packet, round.purpose) }
  }
}
