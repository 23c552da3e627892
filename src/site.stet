// A whole dig: the nodes, their disks and the messages in flight. Each method is one thing that can
// happen. Nothing here says when or in what order, which is up to a simulation or a test.
import ./catalog { Entry }
import ./messages { Answer, Request }
import ./notes { Content, Note, TabletId }
import ./registrar { Registrar }
import ./tablet { Files, Tablet }

pub type Message = request(Request) | answer(Answer)
pub type PacketId = distinct Int

// A tablet's disk, and its memory, which is none while it's down.
pub data Station { disk: Files, running: Tablet? }

pub type Site {
  pub readonly ledger: List<Entry>,  // the registrar's disk
  pub readonly registrar: Registrar?,
  pub readonly stations: Map<TabletId, Station>,
  pub readonly in_flight: Map<PacketId, Message> = Map(),
  packets: Int = 0,
}

// Tablets are numbered from 1. Every node starts switched on, with an empty disk.
pub fn Site.new(tablets: Size) -> Site {
  var site = Site { ledger: [], registrar: none, stations: Map() }
  site.restart_registrar()
  for id in 1..=tablets {
    site.stations[id] = Station { disk: Files {}, running: none }
    site.restart_tablet(id, 0s)
  }

  site
}

pub fn Site.tablet(self, id: TabletId) -> read Tablet? {
  if @stations[id].running is some(tablet) { tablet } else { none }
}

// A recorder enters a note.
pub fn Site.write(edit self, id: TabletId, content: Content) {
  edit tablet = @stations[id].running else panic("a tablet that's down can't be written on")
  tablet.write(content)
}

// A tablet calls the registrar, if it's time to.
pub fn Site.call(edit self, id: TabletId, now: Duration) -> PacketId? {
  edit tablet = @stations[id].running else return none
  request = try tablet.next_request(now)
  @send(:request(request))
}

// The registrar sends the answers that are ready.
pub fn Site.answer(edit self) -> List<PacketId> {
  edit registrar = @registrar else return []
  answers = registrar.take_answers()
  var sent = List<PacketId>()
  for answer in take answers { sent.push(@send(:answer(answer))) }
  sent
}

fn Site.send(edit self, take message: Message) -> PacketId {
  @packets += 1
  @in_flight[PacketId(@packets)] = message
  PacketId(@packets)
}

pub fn Site.lose(edit self, packet: PacketId) { @in_flight.swap_remove(packet) }

pub fn Site.repeat(edit self, packet: PacketId) -> PacketId { @send(@in_flight[packet]) }

// A message that reaches a node while it's down is lost.
pub fn Site.deliver(edit self, packet: PacketId, now: Duration) {
  message = @in_flight.swap_remove(packet) else panic("the packet isn't in flight")
  match message {
    :request(request) => if edit @registrar is some(registrar) {
      registrar.receive(request) catch _ { panic("a tablet is ahead of the ledger") }
    }
    :answer(answer) => if edit @stations[answer.tablet].running is some(tablet) {
      tablet.receive(answer, now) catch _ { panic("an answer contradicts a tablet's catalog") }
    }
  }
}

// The registrar's disk finishes a write.
pub fn Site.save_registrar(edit self) {
  edit registrar = @registrar else return
  @ledger.extend(registrar.unsaved())
  registrar.mark_saved()
}

// A tablet's disk finishes a write. Returns the notes that its recorder now sees as saved.
pub fn Site.save_tablet(edit self, id: TabletId, now: Duration) -> List<Note> {
  edit station = @stations[id]
  edit tablet = station.running else return []
  unsaved = tablet.unsaved()
  station.disk.lines.extend(unsaved.lines)
  station.disk.entries.extend(unsaved.entries)
  tablet.mark_saved(now)
}

// The registrar loses its memory. Up to `entries` of those that it was saving reach the disk.
pub fn Site.crash_registrar(edit self, entries: Size) {
  registrar = @registrar.take() else return
  @ledger.extend(registrar.unsaved().first_items(entries))
}

// A tablet loses its memory. Up to this much of what it was saving reaches each of its files.
pub fn Site.crash_tablet(edit self, id: TabletId, lines: Size, entries: Size) {
  edit station = @stations[id]
  tablet = station.running.take() else return
  unsaved = tablet.unsaved()
  station.disk.lines.extend(unsaved.lines.first_items(lines))
  station.disk.entries.extend(unsaved.entries.first_items(entries))
}

pub fn Site.restart_registrar(edit self) {
  if @registrar is not none { return }
  @registrar = Registrar.start(@ledger) catch _ { panic("the ledger is unsound") }
}

pub fn Site.restart_tablet(edit self, id: TabletId, now: Duration) {
  edit station = @stations[id]
  if station.running is not none { return }
  station.running = Tablet.start(id, station.disk, now) catch _ { panic("a catalog is unsound") }
}

// The tablet has nothing left to save, upload or fetch.
pub fn Site.is_in_sync(self, id: TabletId) -> Bool {
  tablet = @tablet(id) else return false
  not tablet.has_unsaved()
    and not tablet.has_uploads()
    and tablet.catalog.entries.size == @ledger.size
}
