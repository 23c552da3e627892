// A tablet as a site holds it, and the terms that claims use for the tablets and their disks.
import ./catalog { Entry, is_entered }
import ./notebook { is_written }
import ./notes { Line, Note, NoteId, TabletId }
import ./tablet { Tablet, TabletDisk }

// A tablet's disk, and its memory, which is none while it's down. What it held when it `crashed` is
// only kept so that a restart needn't take as long as the disk is large.
pub data Station { disk: TabletDisk, running: Tablet?, crashed: Tablet? = none }

// The tablet is running, and all that it holds is on its disk.
pub spec fn is_idle(station: Station) -> Bool {
  station.running is some(tablet)
    and tablet.notebook.lines == station.disk.lines
    and tablet.catalog.entries == station.disk.entries
}

// This tablet's disk has the whole catalog, and the catalog has every note that stands on that
// disk.
pub spec fn is_level(id: TabletId, disk: TabletDisk, ledger: [Entry]) -> Bool {
  disk.entries == ledger and every line in 1..=disk.lines.size {
    disk.taken_back.has(line) or is_entered(NoteId { tablet: id, line }, ledger)
  }
}

// The note is on the disk of the tablet that its id names, on the line that its id names.
pub spec fn is_genuine(note: Note, stations: Map<TabletId, Station>) -> Bool {
  stations.get(note.id.tablet) is some(station)
    and is_written(note, note.id.tablet, station.disk.lines)
}

pub spec fn lines_taken_back(stations: Map<TabletId, Station>, id: TabletId) -> Set<Line> {
  stations.get(id)?.disk.taken_back else Set()
}

pub spec fn is_taken_back(id: NoteId, stations: Map<TabletId, Station>) -> Bool {
  lines_taken_back(stations, id.tablet).has(id.line)
}

pub spec fn is_marked_sent(id: NoteId, stations: Map<TabletId, Station>) -> Bool {
  stations.get(id.tablet) is some(station) and id.line <= station.disk.last_sent
}

pub spec fn changes_only(
  id: TabletId,
  before: Map<TabletId, Station>,
  after: Map<TabletId, Station>,
) -> Bool {
  every other: TabletId {
    other == id or identical(after.get(other), before.get(other))
  }
}

// The tablet is as it was, apart from its timer, how far it has sent, and having these new entries
// in its memory.
pub spec fn has_learned(before: Station, after: Station, entries: [Entry]) -> Bool {
  before.running is some(was)
    and after.running is some(tablet)
    and after.disk == TabletDisk { ..before.disk, last_sent: after.disk.last_sent }
    and tablet.notebook.lines == was.notebook.lines
    and tablet.catalog.entries == was.catalog.entries + entries
}
