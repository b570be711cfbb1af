// A simulated network that loses, delays and repeats messages. A seed decides which.
import random
import ./message { Message }

pub type Percent = Int where 0 <= it <= 100

pub data Delay { shortest: Duration, longest: Duration } where 0s <= shortest <= longest

// The defaults are a healthy network.
pub data Faults {
  lose: Percent = 0,
  repeat: Percent = 0,
  delay: Delay = Delay { shortest: 10ms, longest: 10ms },
}

// A lost packet is queued like any other, so that a trace can show where it would have arrived.
pub data Packet { due: Duration, number: Int, is_lost: Bool, message: Message }

pub type Network {
  pub faults: Faults = Faults {},
  rng: random.Rng,
  queue: Heap<Packet> = Heap(),
  packets_made: Int = 0,

  // Pairs of replicas that can't reach each other, with the lower one first.
  cut_links: Set<(Size, Size)> = Set(),

  pub readonly sent: ProofOnly<List<Message>> = proof_only([]),
}
  // The network never makes up a message or alters one. Proofs assume nothing else about it.
  claim every packet in @queue.items() { is_among(packet.message, @sent) }

pub spec fn is_among(message: Message, sent: [Message]) -> Bool {
  any other in sent { identical(other, message) }
}

pub fn Network.new(seed: Int) -> Network { Network { rng: random.new(seed) } }

fn is_sooner(a: Packet, b: Packet) -> Bool { (a.due, a.number) < (b.due, b.number) }

pub fn Network.send(edit self, message: Message, now: Duration) {
  claim identical(@sent, old @sent + [message])

  @sent = proof_only(@sent + [message])
  @enqueue(message, now)
  if @rng.below(100) < @faults.repeat { @enqueue(message, now) }
}

pub fn Network.send_all(edit self, messages: [Message], now: Duration) {
  claim identical(@sent, old @sent + messages)

  for message in messages { @send(message, now) }
}

fn Network.enqueue(edit self, message: Message, now: Duration) {
  proved require is_among(message, @sent)

  delay = @rng.between(@faults.delay.shortest.micros(), @faults.delay.longest.micros()) * 1us
  is_lost = @rng.below(100) < @faults.lose
  @packets_made += 1
  @queue.push(Packet { due: now + delay, number: @packets_made, is_lost, message }, is_sooner)
}

// Takes the next packet, if it's due by this time. It's lost if its link is cut when it arrives.
pub fn Network.next(edit self, time: Duration) -> Packet? {
  claim identical(@sent, old @sent)
  claim if result is some(packet) { is_among(packet.message, @sent) }

  if (try @queue.peek()).due > time { return none }
  var packet = try @queue.pop(is_sooner)
  if packet.message is :pull(from, to, _) | :batch(from, to, _) and @cut_links.has(link(from, to)) {
    packet.is_lost = true
  }

  packet
}

// When the last packet that's on its way will arrive.
pub fn Network.last_due(self) -> Duration? { @queue.unordered().map(packet => packet.due).max() }

fn link(a: Size, b: Size) -> (Size, Size) { (min(a, b), max(a, b)) }

pub fn Network.cut(edit self, a: Size, b: Size) { @cut_links.add(link(a, b)) }

pub fn Network.mend(edit self, a: Size, b: Size) { @cut_links.swap_remove(link(a, b)) }

// Ends every fault. Packets that are already on their way keep their delays.
pub fn Network.calm(edit self) {
  @faults = Faults {}
  @cut_links.clear()
}
