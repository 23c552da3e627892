// A whole dig: the nodes, their disks and the messages in flight, and what's always true of them.
// The things that can happen to it are in site_operations.stet.
part site_operations

import ./catalog { Entry, is_entered, is_in_turn, is_sound }
import ./messages { Stub, is_excerpt }
import ./network { Network, PacketId, keeps_packets }
import ./nodes { Node }
import ./notebook { is_acceptable, is_last_standing, last_standing_ends_list }
import ./notes { Content, Line, Note, NoteId, TabletId }
import ./registrar { Registrar, Waiter, is_next_page }
import ./station {
  Station, changes_only, has_learned, is_genuine, is_idle, is_level, is_marked_sent, is_taken_back,
  lines_taken_back,
}
import ./tablet { Tablet, TabletDisk, holds, is_next_request, news }

pub type Site {
  pub readonly ledger: List<Entry>,  // the catalog, as it is on the registrar's disk
  pub readonly registrar: Registrar?,
  crashed_registrar: Registrar? = none,  // as in a Station
  pub readonly stations: Map<TabletId, Station>,
  pub readonly network: Network = Network.new(),
}
  // On the registrar's disk, a find has one number and a number has one find.
  claim is_sound(@ledger)

  // Every number that a tablet holds, or that's on its way to one, is on the registrar's disk.
  claim every _, station in @stations {
    station.disk.entries.is_prefix_of(@ledger)
      and if station.running is some(tablet) { tablet.catalog.entries.is_prefix_of(@ledger) }
  }
  claim every _, message in @network.in_flight {
    match message {
      :answer(answer) => is_excerpt(answer, @ledger)
      :request(request) => request.have <= @ledger.size
    }
  }

  // Whatever is numbered or uploaded under a provisional number is what its tablet saved under it.
  claim every entry in @ledger { is_genuine(entry.note, @stations) }
  claim if @registrar is some(registrar) {
    every entry in registrar.catalog.entries { is_genuine(entry.note, @stations) }
  }
  claim every _, message in @network.in_flight {
    if message is :request(request) {
      every note in request.notes { is_genuine(note, @stations) }
    }
  }

  // Only a note that was saved is ever taken back.
  claim every _, station in @stations {
    every line in station.disk.taken_back { line <= station.disk.lines.size }
  }

  // A note that was taken back is in no catalog, and isn't on its way to one.
  claim every id: NoteId {
    if is_taken_back(id, @stations) { not has_left(id, @network, @registrar, @ledger) }
  }

  // A tablet's disk knows of every note that has left it, and counts no unwritten line as sent.
  claim every id: NoteId {
    if has_left(id, @network, @registrar, @ledger) { is_marked_sent(id, @stations) }
  }
  claim every _, station in @stations { station.disk.last_sent <= station.disk.lines.size }

  // A tablet's notes are entered in order, and only those that it took back are passed over.
  claim is_in_order(@ledger, @stations)
  claim if @registrar is some(registrar) { is_in_order(registrar.catalog.entries, @stations) }
  claim every _, message in @network.in_flight {
    if message is :request(request) {
      every at, note in request.notes {
        taken_back = lines_taken_back(@stations, note.id.tablet)
        is_in_turn(note.id, taken_back, @ledger, request.notes[..at])
      }
    }
  }

  // What a node takes to be saved is just what's on its disk.
  claim if @registrar is some(registrar) { registrar.catalog.entries[..registrar.saved] == @ledger }
  claim every id, station in @stations {
    if station.running is some(tablet) {
      tablet.notebook.tablet == id
        and tablet.notebook.lines[..tablet.notebook.saved] == station.disk.lines
        and tablet.notebook.taken_back == station.disk.taken_back
        and tablet.last_sent == station.disk.last_sent
        and tablet.catalog.entries[..tablet.saved_entries] == station.disk.entries
    }
  }

  // A node that's down held all that's on its disk when it crashed.
  claim if @registrar is none and @crashed_registrar is some(registrar) {
    @ledger.is_prefix_of(registrar.catalog.entries)
  }
  claim every id, station in @stations {
    if station.running is none and station.crashed is some(tablet) {
      tablet.notebook.tablet == id and holds(tablet, station.disk)
    }
  }

  // Whatever happens, a saved assignment, note or undo is never changed or lost.
  claim every method { keeps_saved(old self, self) }

// The note is in a request that's in flight, or the registrar has it in memory or on disk.
spec fn has_left(id: NoteId, network: Network, registrar: Registrar?, ledger: [Entry]) -> Bool {
  (any _, message in network.in_flight {
    message is :request(request) and any note in request.notes { note.id == id }
  })
    or (registrar is some(running) and is_entered(id, running.catalog.entries))
    or is_entered(id, ledger)
}

spec fn is_in_order(entries: [Entry], stations: Map<TabletId, Station>) -> Bool {
  every at, entry in entries {
    is_in_turn(entry.note.id, lines_taken_back(stations, entry.note.id.tablet), entries[..at], [])
  }
}

// Every assignment, note and undo that was saved still is.
pub spec fn keeps_saved(before: Site, after: Site) -> Bool {
  before.ledger.is_prefix_of(after.ledger) and every id, was in before.stations {
    after.stations.get(id) is some(station)
      and was.disk.lines.is_prefix_of(station.disk.lines)
      and was.disk.entries.is_prefix_of(station.disk.entries)
      and every line in was.disk.taken_back { station.disk.taken_back.has(line) }
  }
}

// Tablets are numbered from 1. Every node starts switched on, with an empty disk.
pub fn Site.new(tablets: Size) -> Site {
  claim every _, station in result.stations { is_idle(station) }

  var site = Site { ledger: [], registrar: none, stations: Map() }
  site.stations.reserve(tablets)  // A count that could never fit then fails before it fills memory.
  site.restart_registrar()
  for id in 1..=tablets {
    site.stations[id] = Station { disk: TabletDisk {}, running: none }
    site.restart_tablet(id, 0s)
  }

  site
}

pub fn Site.tablet(self, id: TabletId) -> read Tablet? {
  require @stations.has(id)

  if @stations[id].running is some(tablet) { tablet } else { none }
}

// For a caller that knows that the tablet isn't down.
pub fn Site.running_tablet(self, id: TabletId) -> read Tablet {
  @tablet(id) else panic("the tablet is running")
}

pub fn Site.is_running(self, node: Node) -> Bool {
  match node {
    :registrar => @registrar is not none
    :tablet(id) => @tablet(id) is not none
  }
}

pub fn Site.is_every_node_running(self) -> Bool {
  @registrar is not none and @stations.all((_, station) => station.running is not none)
}

// The tablet has nothing left to save, upload or fetch.
pub fn Site.is_in_sync(self, id: TabletId) -> Bool {
  require @stations.has(id)

  claim result == (is_idle(@stations[id]) and is_level(id, @stations[id].disk, @ledger))

  tablet = @tablet(id) else return false
  prove if tablet.has_uploads() {
    not is_entered(tablet.notebook.standing_id(tablet.entered), tablet.catalog.entries)
  }

  not tablet.has_unsaved()
    and not tablet.has_uploads()
    and tablet.catalog.entries.size == @ledger.size
}
