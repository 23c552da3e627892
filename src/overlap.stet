// In settling.stet, nothing else happens during an exchange. On a real site exchanges overlap, and
// old messages still turn up. This shows that none of that can swallow a call. The command doesn't
// run it.
import ./messages { Message, Stub }
import ./network { PacketId }
import ./notes { Content, TabletId }
import ./registrar { Waiter }
import ./settling { call_when_due, earns_news, is_ready }
import ./site { Site }
import ./station { is_level }

// All that can happen on a site apart from a loss, a crash or a restart.
pub type Action =
  | write(TabletId, Content)
  | undo(TabletId)
  | call(TabletId)
  | save_tablet(TabletId)
  | save_registrar
  | answer
  | repeat(PacketId)
  | repeat_answer(Stub)
  | deliver(PacketId)

spec fn is_for(message: Message, id: TabletId) -> Bool {
  match message {
    :request(request) => request.tablet == id
    :answer(answer) => answer.tablet == id
  }
}

// No message to or from this tablet is in flight, or waiting at the registrar.
pub spec fn is_quiet(site: Site, id: TabletId) -> Bool {
  (every _, message in site.network.in_flight { not is_for(message, id) })
    and site.registrar is some(registrar)
    and every waiter in registrar.waiting { waiter.tablet != id }
}

pub spec fn entries_held(site: Site, id: TabletId) -> Int {
  site.stations.get(id)?.running?.catalog.entries.size else 0
}

// This message will lead to the tablet's holding more than `have` entries.
spec fn brings_news(message: Message, site: Site, id: TabletId, have: Size) -> Bool {
  match message {
    :request(request) =>
      request.tablet == id and request.have == have and earns_news(request, site.ledger)
    :answer(answer) => answer.tablet == id and answer.start == have and answer.entries.size > 0
  }
}

spec fn is_in_flight(site: Site, id: TabletId, have: Size) -> Bool {
  any _, message in site.network.in_flight { brings_news(message, site, id, have) }
}

spec fn is_queued(site: Site, id: TabletId, have: Size) -> Bool {
  site.registrar is some(registrar)
    and registrar.waiting.has(Waiter { tablet: id, have })
    and registrar.catalog.entries.size > have
}

spec fn is_up(site: Site, id: TabletId, have: Size) -> Bool {
  site.registrar is not none
    and site.stations.get(id)?.running is not none
    and have <= entries_held(site, id)
}

// The tablet has more than `have` entries, or they're on their way to it.
spec fn is_served(site: Site, id: TabletId, have: Size) -> Bool {
  is_up(site, id, have)
    and (entries_held(site, id) > have or is_in_flight(site, id, have) or is_queued(site, id, have))
}

// An action that names a tablet that's down, a packet that isn't in flight or entries that the
// ledger lacks does nothing. Nor does an undo while a note is unsaved.
fn take_action(edit site: Site, action: Action, now: Duration) {
  claim every id: TabletId {
    every have: Size {
      if is_served(old site, id, have) { is_served(site, id, have) }
    }
  }

  match action {
    :write(id, content) => if site.stations.get(id)?.running is not none {
      site.write(id, content) catch _ {}
    }
    :undo(id) => if site.stations.get(id)?.running is some(tablet)
        and tablet.notebook.unsaved().is_empty() {
      _ = site.undo(id) catch _ {}
    }
    :call(id) => if site.stations.has(id) { _ = site.call(id, now) }
    :save_tablet(id) => if site.stations.has(id) { _ = site.save_tablet(id, now) }
    :save_registrar => site.save_registrar()
    :answer => _ = site.answer()
    :repeat(packet) => if site.network.in_flight.has(packet) { _ = site.repeat(packet) }
    :repeat_answer(stub) => if stub.fits(site.ledger) { _ = site.repeat_answer(stub) }
    :deliver(packet) => if site.network.in_flight.has(packet) { site.deliver(packet, now) }
  }
}

// A tablet calls, and then any actions happen, at any times.
pub fn call_among(edit site: Site, id: TabletId, actions: [(Action, Duration)]) {
  proved require is_ready(site, id)

  // If it was behind, then by the time that its messages have all landed, it has more of the
  // catalog.
  claim if not is_level(id, (old site).stations[id].disk, (old site).ledger)
      and is_quiet(site, id) {
    entries_held(site, id) > entries_held(old site, id)
  }

  spec is_behind = not is_level(id, site.stations[id].disk, site.ledger)
  spec have = site.stations[id].disk.entries.size
  request = call_when_due(edit site, id)
  prove if is_behind { brings_news(site.network.in_flight[request], site, id, have) }
  for (action, now) in actions {
    invariant if is_behind { is_served(site, id, have) }

    take_action(edit site, action, now)
  }
}
