// The messages that are in flight. Each copy of a message is a packet of its own.
import ./messages { Message }

pub type PacketId = distinct Int

pub type Network { pub readonly in_flight: Map<PacketId, Message> = Map(), sent: Int = 0 }
  // So a new packet never takes the place of one that's in flight.
  claim every packet, _ in @in_flight { Int(packet) <= @sent }

// Every packet that was in flight still is.
pub spec fn keeps_packets(before: Network, after: Network) -> Bool {
  every packet, message in before.in_flight { after.in_flight.get(packet) == message }
}

pub fn Network.new() -> Network { Network {} }

pub fn Network.send(edit self, take message: Message) -> PacketId {
  @sent += 1
  @in_flight[PacketId(@sent)] = message
  PacketId(@sent)
}

// Takes a packet out of flight, because it has arrived or is lost. It's inline for the proof that
// an exchange never panics.
pub inline fn Network.remove(edit self, packet: PacketId) -> Message? {
  @in_flight.swap_remove(packet)
}
