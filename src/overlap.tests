test "a call is served although another tablet's call and a repeat get there first" {
  var site = Site.new(2)
  site.write(1, :find("coin"))
  _ = site.save_tablet(1, 0s)

  // Packets are numbered as they're sent, so tablet 1's call is packet 1.
  actions: List<Action> = [
    :write(2, :find("bead")),
    :save_tablet(2),
    :call(2),
    :repeat(PacketId(1)),
    :deliver(PacketId(2)),
    :deliver(PacketId(3)),
    :save_registrar,
    :answer,
    :deliver(PacketId(1)),
    :answer,
    :deliver(PacketId(6)),
    :deliver(PacketId(5)),
  ]

  call_among(edit site, 1, actions.map(action => (action, 1s)))
  expect site.network.in_flight.keys() == [PacketId(4)]
  expect site.ledger.map(entry => entry.note.content) == [:find("bead"), :find("coin")]
  expect site.tablet(1)?.catalog.entries == site.ledger
}
