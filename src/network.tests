fn packet_of(message: Message) -> Packet { Frozen.of(message.encode()) }

test "a message reaches its recipient alone, once, under its sender's name" (message: Message) {
  var network = Network(3)
  network.send(2, 0, packet_of(message), :parts)
  expect network.collect(1) == [none, none, none]
  expect network.collect(0) == [none, none, message]
  expect network.collect(0) == [none, none, none]
}

test "noise is counted, and heard as silence" {
  var network = Network(2)
  network.send(0, 1, Frozen.of([255, 255, 255]), :alarms)
  expect network.collect(1) == [none, none]
  expect network.bytes_sent == Map.of_pairs([(:parts, 0), (:alarms, 3), (:transcripts, 0)])
}

test "bytes count once for each link that they cross" {
  var network = Network(3)
  packet = packet_of(:part([1, 2, 3]))
  for to in 0..3 { network.send(0, to, packet, :parts) }
  expect network.bytes_sent[:parts] == 2 * packet.size
}
