// The simulated network. Every two branches have a link, on which each can send one message in a
// round. It arrives in that round, and nobody can forge its sender. The network knows nothing of
// disputes: it's the branches that stop using a link.
import ./message { Message, Purpose }
import ./plan { BranchId }

// The bytes of one message, which all its recipients share.
pub type Packet = Frozen<List<u8>>

pub type Network {
  in_flight: List<List<Packet?>>,  // by recipient, and then by sender
  pub readonly bytes_sent: Map<Purpose, Int>,
}
  claim every links in @in_flight { links.size == @in_flight.size }

pub spec fn Network.branch_count(self) -> Size { @in_flight.size }

// The packet that's on its way over a link, if any.
pub spec fn Network.packet(self, from: Int, to: Int) -> Packet? {
  if 0 <= from < @branch_count() and 0 <= to < @branch_count() {
    @in_flight[to][from]
  } else {
    none
  }
}

// Whether a link has just this message on its way, or is silent if the message is none.
pub spec fn Network.carries(self, from: Int, to: Int, message: Message?) -> Bool {
  if @packet(from, to) is some(packet) {
    message is some(sent) and sent.is_spelled_by(packet.value)
  } else {
    message is none
  }
}

pub spec fn Network.is_idle(self) -> Bool {
  every from in 0..@branch_count() {
    every to in 0..@branch_count() { @packet(from, to) is none }
  }
}

pub fn Network.new(branch_count: Size) -> Network {
  claim result.branch_count() == branch_count and result.is_idle()

  Network {
    in_flight: List.filled(branch_count, List<Packet?>.filled(branch_count, none)),
    bytes_sent: Map.of(Purpose.all, purpose => (purpose, 0)),
  }
}

// What a branch sends to itself arrives too, but costs nothing.
pub fn Network.send(edit self, from: BranchId, to: BranchId, packet: Packet, purpose: Purpose) {
  require @in_flight[to][from] is none
  claim @branch_count() == (old self).branch_count()
  claim every sender in 0..@branch_count() {
    every recipient in 0..@branch_count() {
      is_this_link = sender == from and recipient == to
      @packet(sender, recipient)
        == if is_this_link { packet } else { (old self).packet(sender, recipient) }
    }
  }

  // Its bytes are counted once, under their own purpose.
  claim every kind: Purpose {
    cost = if kind == purpose and from != to { packet.size } else { 0 }
    (@bytes_sent.get(kind) else 0) == ((old @bytes_sent).get(kind) else 0) + cost
  }

  if from != to { @bytes_sent[purpose] += packet.size }
  @in_flight[to][from] = packet
}

// Takes this round's message from each sender. Bytes that spell no message are the same as silence.
pub fn Network.collect(edit self, recipient: BranchId) -> List<Message?> {
  claim result.size == @branch_count() == (old self).branch_count()

  // Each message arrives as it was sent, under its sender's name.
  claim every from, arrived in result {
    every message: Message? {
      if (old self).carries(from, recipient, message) { arrived == message }
    }
  }

  // It arrives only once, and nobody else's messages are taken.
  claim every from in 0..@branch_count() {
    every to in 0..@branch_count() {
      @packet(from, to) == if to == recipient { none } else { (old self).packet(from, to) }
    }
  }

  var inbox = List<Message?>()
  for sender, edit link in @in_flight[recipient] {
    invariant inbox.size == sender and every from, arrived in inbox {
      every message: Message? {
        if (old self).carries(from, recipient, message) { arrived == message }
      }
    }

    inbox.push(if link.take() is some(packet) { Message.decode(packet.value) } else { none })
  }

  inbox
}
