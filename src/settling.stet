// Why the tablets get in sync once the network settles. This plays out a calm network on a site,
// so that its claims can say where that leads from any state at all. A script's `sync` and `settle`
// run it, and a random run doesn't.
import ./catalog { Entry, is_entered, is_sound }
import ./messages { Request }
import ./network { Network, PacketId, keeps_packets }
import ./notes { TabletId }
import ./site { Site, keeps_saved }
import ./station { Station, changes_only, has_learned, is_idle, is_level }
import ./tablet { news }

// The tablet and the registrar are running, and the tablet has nothing left to save.
pub spec fn is_ready(site: Site, id: TabletId) -> Bool {
  site.registrar is not none and site.stations.get(id) is some(station) and is_idle(station)
}

// The registrar is down, or has nothing left to save.
pub spec fn is_registrar_saved(site: Site) -> Bool {
  if site.registrar is some(registrar) { registrar.catalog.entries == site.ledger }
}

// The answer to this request can't be empty: the ledger has news already, or the request brings it.
pub spec fn earns_news(request: Request, ledger: [Entry]) -> Bool {
  request.have < ledger.size
    or (request.notes.first() is some(note) and not is_entered(note.id, ledger))
}

// Waits until the tablet is due, and has it call.
pub fn call_when_due(edit site: Site, id: TabletId) -> PacketId {
  proved require is_ready(site, id)

  claim changes_only(id, (old site).stations, site.stations)
  claim has_learned((old site).stations[id], site.stations[id], [])
  claim keeps_packets((old site).network, site.network)
    and not (old site).network.in_flight.has(result)
  claim site.network.in_flight.get(result) is some(:request(request))
    and request.tablet == id
    and request.have == site.stations[id].disk.entries.size
    and (is_level(id, site.stations[id].disk, site.ledger) or earns_news(request, site.ledger))

  tablet = site.tablet(id) else panic("the tablet is running")
  prove if not tablet.has_uploads() and tablet.catalog.entries.size == site.ledger.size {
    is_level(id, site.stations[id].disk, site.ledger)
  }

  // The first note that it uploads isn't in its own catalog, so that note at least will be news.
  prove if tablet.has_uploads() {
    not is_entered(tablet.notebook.standing_id(tablet.entered), tablet.catalog.entries)
  }

  now = tablet.due()
  site.call(id, now) else panic("the tablet is due")
}

// The tablet calls, the registrar saves and answers, and the tablet saves the answer. Every other
// message stays in flight.
pub fn exchange(edit site: Site, id: TabletId, now: Duration) {
  proved require is_ready(site, id)

  // A tablet that's behind always comes away with more of the catalog.
  claim is_level(id, (old site).stations[id].disk, (old site).ledger)
    or site.stations[id].disk.entries.size > (old site).stations[id].disk.entries.size

  claim terminates
  claim never panics except [Network.send]  // Its count of packets could pass 2^63.
  claim is_ready(site, id) and changes_only(id, (old site).stations, site.stations)
  claim site.stations[id].disk.lines == (old site).stations[id].disk.lines
  claim (old site).ledger.is_prefix_of(site.ledger) and is_registrar_saved(site)
  claim keeps_packets((old site).network, site.network) and keeps_saved(old site, site)

  spec is_behind = not is_level(id, site.stations[id].disk, site.ledger)
  spec have = site.stations[id].disk.entries.size
  request = call_when_due(edit site, id)
  site.deliver(request, now)
  site.save_registrar()
  prove site.registrar is some(registrar)
    and registrar.waiting.size > 0
    and registrar.catalog.entries.size == site.ledger.size
  prove if is_behind { site.ledger.size > have }
  answer = site.answer().last() else panic("the request is waiting")
  prove site.network.in_flight.get(answer) is some(:answer(page))
    and page.tablet == id
    and page.start == have
    and if is_behind { page.entries.size > 0 }
  prove site.network.in_flight.has(answer) and site.stations.has(id)
  prove site.network.in_flight[answer] is :answer(page)
    and site.stations[id].running is some(tablet)
    and (tablet.catalog.entries + news(page, have)).is_prefix_of(site.ledger)
    and is_sound(tablet.catalog.entries + news(page, have))
  site.deliver(answer, now)
  _ = site.save_tablet(id, now)
}

pub spec fn lines_saved(stations: Map<TabletId, Station>, id: TabletId) -> Int {
  stations.get(id)?.disk.lines.size else 0
}

// How many notes are on the tablets' disks.
pub spec fn note_count(stations: Map<TabletId, Station>) -> Int {
  stations.keys().sum(id => lines_saved(stations, id))
}

pub spec fn adds_no_notes(before: Map<TabletId, Station>, after: Map<TabletId, Station>) -> Bool {
  every id: TabletId { lines_saved(after, id) == lines_saved(before, id) }
}

// The tablet and the line of every note on these tablets' disks.
spec fn saved_places(stations: Map<TabletId, Station>, ids: [TabletId]) -> [(Int, Int)] {
  claim result.size == ids.sum(id => lines_saved(stations, id))
  claim every id in ids {
    every line in 1..=lines_saved(stations, id) { result.has((id, line)) }
  }

  last = ids.last() else return []
  saved_places(stations, ids[..ids.size - 1]) + first_places(last, lines_saved(stations, last))
}

spec fn first_places(id: Int, lines: Int) -> [(Int, Int)] {
  claim result.size == max(lines, 0)
  claim every line in 1..=lines { result.has((id, line)) }

  if lines <= 0 { [] } else { first_places(id, lines - 1) + [(id, lines)] }
}

// The ledger can't outgrow the notebooks, so once the recorders stop there's only so much to learn.
pub proof fn ledger_is_bounded(earlier: Map<TabletId, Station>, site: Site) {
  require adds_no_notes(earlier, site.stations)

  claim site.ledger.size <= note_count(earlier)

  places = saved_places(earlier, earlier.keys())
  pigeonhole(site.ledger, entry => (entry.note.id.tablet, entry.note.id.line), places)
}

// Has one tablet make exchanges until it's in sync.
pub fn catch_up(edit site: Site, id: TabletId, now: Duration) {
  proved require is_ready(site, id)

  claim terminates
  claim never panics except [Network.send]
  claim is_level(id, site.stations[id].disk, site.ledger)
  claim is_ready(site, id) and changes_only(id, (old site).stations, site.stations)
  claim adds_no_notes((old site).stations, site.stations)
  claim (old site).ledger.is_prefix_of(site.ledger)
  claim if is_registrar_saved(old site) { is_registrar_saved(site) }
  claim keeps_packets((old site).network, site.network) and keeps_saved(old site, site)

  spec start = site.stations
  while not site.is_in_sync(id) {
    invariant adds_no_notes(start, site.stations)
    decreases note_count(start) - site.stations[id].disk.entries.size

    exchange(edit site, id, now)
    proof ledger_is_bounded(start, site)
  }
}

// The faults are over: the nodes restart and save, and the tablets in range take turns to catch up.
pub fn settle(edit site: Site, in_range: [TabletId], now: Duration) {
  proved require every id in in_range { site.stations.has(id) }

  // Whatever state the faults left, this ends, and each of those tablets is then in sync.
  claim terminates
  claim never panics except [Network.send]
  claim every id in in_range {
    is_ready(site, id) and is_level(id, site.stations[id].disk, site.ledger)
  }

  claim if is_registrar_saved(old site) { is_registrar_saved(site) }
  claim keeps_packets((old site).network, site.network) and keeps_saved(old site, site)

  site.restart_registrar()
  for at, id in in_range {
    invariant every done in in_range[..at] { is_ready(site, done) }

    site.restart_tablet(id, now)
    _ = site.save_tablet(id, now)
  }

  // One tablet's uploads put the others behind, so go round until the ledger stops growing.
  spec start = site.stations
  loop {
    invariant every id in in_range { is_ready(site, id) }
    decreases note_count(start) - site.ledger.size

    proof ledger_is_bounded(start, site)
    before = site.ledger.size
    for at, id in in_range {
      invariant every each in in_range { is_ready(site, each) }
      invariant if site.ledger.size == before {
        every done in in_range[..at] { is_level(done, site.stations[done].disk, site.ledger) }
      }

      catch_up(edit site, id, now)
    }

    if site.ledger.size == before { return }
  }
}
