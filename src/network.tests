import ./journal { Batch }
import ./token { Token }

fn pull(from: Size, to: Size) -> Message { :pull(from, to, Token {}) }

fn drain(edit network: Network) -> List<Packet> {
  var packets = List<Packet>()
  while network.next(1h) is some(packet) { packets.push(packet) }
  packets
}

// Sends 1,000 messages at once, and returns the packets in the order that they come out.
fn packets_under(faults: Faults, seed: Int = 1) -> List<Packet> {
  var network = Network(seed)
  network.faults = faults
  for from in 0..1000 { network.send(pull(from, 0), 0s) }
  drain(edit network)
}

test "a healthy network delivers each message once, in order" {
  packets = packets_under(Faults {})
  expect packets.map(packet => packet.message) == List.filled_by(1000, from => pull(from, 0))
  expect packets.all(packet => packet.due == 10ms and not packet.is_lost)
}

test "a packet doesn't arrive before it's due" {
  var network = Network(1)
  network.send(pull(0, 1), 1s)
  expect network.last_due() == 1010ms
  expect network.next(1009ms) is none
  expect network.next(1010ms) is not none
}

test "messages are lost and repeated about as often as asked" {
  expect 250 < packets_under(Faults { lose: 30 }).count(packet => packet.is_lost) < 350
  expect packets_under(Faults { lose: 100 }).all(packet => packet.is_lost)
  expect 1250 < packets_under(Faults { repeat: 30 }).size < 1350
}

test "delays reorder messages, the same way for the same seed" {
  faults = Faults { delay: Delay { shortest: 5ms, longest: 2s } }
  packets = packets_under(faults)
  expect packets.all(packet => 5ms <= packet.due <= 2s)
  expect packets.map(packet => packet.due).is_sorted()
  expect not packets.map(packet => packet.number).is_sorted()
  expect packets == packets_under(faults) and packets != packets_under(faults, seed: 2)
}

test "a cut link loses messages both ways, until it's mended" {
  var network = Network(1)
  network.cut(1, 0)
  for sent in [pull(0, 1), pull(1, 0), pull(0, 2)] { network.send(sent, 0s) }
  expect drain(edit network).map(packet => packet.is_lost) == [true, true, false]

  if each(true, false) { network.mend(0, 1) } else { network.calm() }
  network.send(pull(0, 1), 0s)
  expect drain(edit network).map(packet => packet.is_lost) == [false]
}

test "a cut link loses edits that were already on their way" {
  var network = Network(1)
  network.send(:batch(0, 1, Batch { after: Token {}, logs: [] }), 0s)
  network.cut(0, 1)
  expect drain(edit network).map(packet => packet.is_lost) == [true]
}
