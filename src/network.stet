// The simulated network. Every two branches have a link, on which each can send one message in a
// round. It arrives in that round, and nobody can forge its sender. The network knows nothing of
// disputes: it's the branches that stop using a link.
import ./message { Message, Purpose }
import ./plan { BranchId }

// The bytes of one message, which all its recipients share.
pub type Packet = Frozen<List<u8>>

pub type Network {
  in_flight: List<List<Packet?>>,  // by recipient, and then by sender
  pub readonly bytes_sent: Map<Purpose, Int>,
}

pub fn Network.new(branch_count: Size) -> Network {
  Network {
    in_flight: List.filled(branch_count, List<Packet?>.filled(branch_count, none)),
    bytes_sent: Map.of(Purpose.all, purpose => (purpose, 0)),
  }
}

// What a branch sends to itself arrives too, but costs nothing.
pub fn Network.send(edit self, from: BranchId, to: BranchId, packet: Packet, purpose: Purpose) {
  require @in_flight[to][from] is none

  if from != to { @bytes_sent[purpose] += packet.size }
  @in_flight[to][from] = packet
}

// Takes this round's message from each sender. Bytes that spell no message are the same as silence.
pub fn Network.collect(edit self, recipient: BranchId) -> List<Message?> {
  var inbox = List<Message?>()
  for edit link in @in_flight[recipient] {
    inbox.push(if link.take() is some(packet) { Message.decode(packet.value) } else { none })
  }

  inbox
}
