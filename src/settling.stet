// Why the tablets get in sync once the network settles. The command doesn't run this. It plays out
// a calm network on a site, so that its claims can say where that leads from any state at all.
import ./catalog { Entry }
import ./messages { Request }
import ./notes { TabletId }
import ./site { Network, PacketId, Site, changes_only, has_learned, is_entered, is_idle, is_level }

// The tablet and the registrar are running, and the tablet has nothing left to save.
pub spec fn is_ready(site: Site, id: TabletId) -> Bool {
  site.registrar is not none and site.stations.get(id) is some(station) and is_idle(station)
}

// The answer to this request can't be empty: the ledger has news already, or the request brings it.
spec fn earns_news(request: Request, ledger: [Entry]) -> Bool {
  request.have < ledger.size
    or (request.notes.first() is some(note)
      and not is_entered(note.id.tablet, note.id.line, ledger))
}

// Waits until the tablet is due, and has it call.
fn call_when_due(edit site: Site, id: TabletId) -> PacketId {
  proved require is_ready(site, id)

  claim changes_only(id, (old site).stations, site.stations)
  claim has_learned((old site).stations[id], site.stations[id], [])
  claim site.network.in_flight.get(result) is some(:request(request))
    and request.tablet == id
    and request.have == site.stations[id].disk.entries.size
    and (is_level(id, site.stations[id].disk, site.ledger) or earns_news(request, site.ledger))

  tablet = site.tablet(id) else panic("the tablet is running")
  prove if not tablet.has_uploads() and tablet.catalog.entries.size == site.ledger.size {
    is_level(id, site.stations[id].disk, site.ledger)
  }

  prove if tablet.has_uploads() {
    not is_entered(id, tablet.confirmed + 1, tablet.catalog.entries)
  }

  now = tablet.due()
  site.call(id, now) else panic("the tablet is due")
}

// The tablet calls, the registrar saves and answers, and the tablet saves the answer. Every other
// message stays in flight.
pub fn exchange(edit site: Site, id: TabletId, now: Duration) {
  proved require is_ready(site, id)

  // A tablet that's behind always comes away with more of the catalog.
  claim is_level(id, (old site).stations[id].disk, (old site).ledger)
    or site.stations[id].disk.entries.size > (old site).stations[id].disk.entries.size

  claim terminates
  claim never panics except [Network.send]
  claim is_ready(site, id) and changes_only(id, (old site).stations, site.stations)
  claim site.stations[id].disk.lines == (old site).stations[id].disk.lines
  claim (old site).ledger.is_prefix_of(site.ledger)

  spec is_behind = not is_level(id, site.stations[id].disk, site.ledger)
  spec have = site.stations[id].disk.entries.size
  request = call_when_due(edit site, id)
  site.deliver(request, now)
  site.save_registrar()
  prove site.registrar is some(registrar)
    and registrar.waiting.size > 0
    and registrar.catalog.entries.size == site.ledger.size
  prove if is_behind { site.ledger.size > have }
  answer = site.answer().last() else panic("the request is waiting")
  prove site.network.in_flight.get(answer) is some(:answer(page))
    and page.tablet == id
    and page.start == have
    and if is_behind { page.entries.size > 0 }
  prove site.network.in_flight.has(answer) and site.stations.has(id)
  site.deliver(answer, now)
  _ = site.save_tablet(id, now)
}
