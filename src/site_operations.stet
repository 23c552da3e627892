// Each method here is one thing that can happen on a site, and has to keep the claims in site.stet.
// Nothing says when or in what order, which is up to a simulation, a script or a test.
part of site

// A recorder enters a note.
pub fn Site.write(edit self, id: TabletId, content: Content) {
  // The tablet takes it just if it's acceptable, given what's on its disk.
  claim succeeds
    == is_acceptable(content, id, @stations[id].disk.lines, @stations[id].disk.taken_back)
  claim if succeeds and (old @stations)[id].running is some(before) {
    @stations[id].running is some(after)
      and after.notebook.lines == before.notebook.lines + [content]
  }

  claim changes_only(id, old @stations, @stations)

  edit tablet = @stations[id].running else panic("a tablet that's down can't be written on")
  tablet.write(content)
}

// A recorder takes back the last note, if the tablet lets them. That and its save are one step.
pub fn Site.undo(edit self, id: TabletId) -> Note {
  // It takes back the last note that stands, and no other.
  claim if succeeds {
    (before, after) = ((old @stations)[id].disk, @stations[id].disk)
    result.id.tablet == id
      and is_genuine(result, @stations)
      and is_last_standing(result.id.line, before.lines.size, before.taken_back)
      and every line: Line {
        after.taken_back.has(line) == (before.taken_back.has(line) or line == result.id.line)
      }
  }

  // It does so just if there's such a note, the tablet's catalog lacks it, and it hasn't been sent.
  claim if (old @stations)[id].running is some(tablet) {
    every line: Line {
      if is_last_standing(line, tablet.notebook.saved, tablet.notebook.taken_back) {
        last = NoteId { tablet: id, line }
        fails == (is_entered(last, tablet.catalog.entries) or line <= tablet.last_sent)
      }
    }
  }

  // All else is as it was.
  claim if fails { identical(self, old self) }
  claim @stations[id].disk.lines == (old @stations)[id].disk.lines
  claim @stations[id].disk.entries == (old @stations)[id].disk.entries
  claim if is_idle((old @stations)[id]) { is_idle(@stations[id]) }
  claim changes_only(id, old @stations, @stations)
  claim identical(self, Site { ..old self, stations: @stations })

  edit station = @stations[id]
  edit tablet = station.running else panic("a tablet that's down can't undo")
  prove every line: Line {
    is_last_standing(line, tablet.notebook.saved, tablet.notebook.taken_back)
      == (tablet.notebook.standing.last() == line)
  } by {
    last_standing_ends_list(tablet.notebook, line)
  }

  note = tablet.undo()
  station.disk.taken_back.add(note.id.line)
  note
}

// A tablet calls the registrar, if it's time to. That and saving how far it has sent are one step.
pub fn Site.call(edit self, id: TabletId, now: Duration) -> PacketId? {
  claim (result is not none)
    == ((old @stations)[id].running is some(tablet) and now >= tablet.due())
  claim if result is some(packet) and (old @stations)[id].running is some(tablet) {
    @network.in_flight.get(packet) is some(:request(request)) and is_next_request(request, tablet)
  }

  claim keeps_packets(old @network, @network) and changes_only(id, old @stations, @stations)
  claim if (old @stations)[id].running is not none {
    has_learned((old @stations)[id], @stations[id], [])
  }

  edit station = @stations[id]
  edit tablet = station.running else return none
  request = try tablet.next_request(now)

  // The tablet's catalog is the first part of the ledger, so its notes are in turn there too.
  prove every at, note in request.notes {
    is_in_turn(note.id, tablet.notebook.taken_back, @ledger, request.notes[..at])
  }

  station.disk.last_sent = tablet.last_sent
  @network.send(:request(request))
}

// The registrar sends the answers that are ready.
pub fn Site.answer(edit self) -> List<PacketId> {
  // Once its catalog is on disk, an answer to each waiting request is in flight.
  claim if old @registrar is some(before) {
    @registrar is some(after)
      and after.catalog.entries == before.catalog.entries
      and if before.catalog.entries.size == @ledger.size {
        result.size == before.waiting.size and every i, waiter in before.waiting {
          @network.in_flight.get(result[i]) is some(:answer(page))
            and is_next_page(page, waiter, @ledger.size)
        }
      } else {
        after.waiting == before.waiting
      }
  }

  claim keeps_packets(old @network, @network)
  claim every packet in result { not (old @network).in_flight.has(packet) }

  edit registrar = @registrar else return []
  answers = registrar.take_answers()
  var sent = List<PacketId>()
  for answer in take answers { sent.push(@network.send(:answer(answer))) }

  sent
}

pub fn Site.lose(edit self, packet: PacketId) { _ = @network.remove(packet) }

pub fn Site.repeat(edit self, packet: PacketId) -> PacketId {
  @network.send(@network.in_flight[packet])
}

// An answer that's no longer in flight turns up again.
pub fn Site.repeat_answer(edit self, stub: Stub) -> PacketId {
  require stub.fits(@ledger)

  claim @network.in_flight.get(result) == :answer(stub.answer(@ledger))
  claim keeps_packets(old @network, @network)

  @network.send(:answer(stub.answer(@ledger)))
}

// A message that reaches a node while it's down is lost.
pub fn Site.deliver(edit self, packet: PacketId, now: Duration) {
  // The registrar enters a request's notes, and queues it for an answer.
  claim if (old @network).in_flight[packet] is :request(request) {
    identical(@stations, old @stations)
      and if old @registrar is some(before) {
        @registrar is some(after)
          and after.waiting
            == before.waiting + [Waiter { tablet: request.tablet, have: request.have }]
          and before.catalog.entries.is_prefix_of(after.catalog.entries)
          and every note in request.notes { after.catalog.has(note.id) }
      }
  }

  // A tablet learns all that's new in an answer.
  claim if (old @network).in_flight[packet] is :answer(answer) {
    before = (old @stations)[answer.tablet]
    identical(@registrar, old @registrar)
      and changes_only(answer.tablet, old @stations, @stations)
      and @stations[answer.tablet].disk == before.disk
      and if before.running is some(tablet) {
        has_learned(before, @stations[answer.tablet], news(answer, tablet.catalog.entries.size))
      }
  }

  claim every other: PacketId {
    other == packet or @network.in_flight.get(other) == (old @network).in_flight.get(other)
  }

  message = @network.remove(packet) else panic("the packet isn't in flight")
  match message {
    :request(request) => if edit @registrar is some(registrar) {
      registrar.receive(request) catch _ {
        prove false  // No tablet is ever ahead of the ledger.
        never
      }
    }
    :answer(answer) => if edit @stations[answer.tablet].running is some(tablet) {
      tablet.receive(answer, now) catch _ {
        prove false  // An answer always fits the catalog that the tablet has.
        never
      }
    }
  }
}

// The registrar's disk finishes a write.
pub fn Site.save_registrar(edit self) {
  claim if old @registrar is some(registrar) {
    @ledger == registrar.catalog.entries
      and @registrar is some(after)
      and after.catalog.entries == @ledger
      and after.waiting == registrar.waiting
  }

  edit registrar = @registrar else return
  @ledger.extend(registrar.unsaved())
  registrar.mark_saved()
}

// A tablet's disk finishes a write. Returns the notes that its recorder now sees as saved.
pub fn Site.save_tablet(edit self, id: TabletId, now: Duration) -> List<Note> {
  require @stations.has(id)

  // Each is on the disk under its id, and on a line that was never saved before.
  claim every note in result {
    note.id.tablet == id
      and is_genuine(note, @stations)
      and note.id.line > (old @stations)[id].disk.lines.size
  }

  // All that the tablet held is now on the disk, and its recorder sees each new note, in order.
  claim if (old @stations)[id].running is some(tablet) {
    @stations[id].disk == TabletDisk {
      lines: tablet.notebook.lines,
      entries: tablet.catalog.entries,
      taken_back: tablet.notebook.taken_back,
      last_sent: tablet.last_sent,
    }
      and result.size == tablet.notebook.lines.size - tablet.notebook.saved
      and every i, note in result { note.id.line == tablet.notebook.saved + i + 1 }
  }

  claim if (old @stations)[id].running is not none { is_idle(@stations[id]) }
  claim changes_only(id, old @stations, @stations)

  edit station = @stations[id]
  edit tablet = station.running else return []
  unsaved = tablet.unsaved()
  station.disk.lines.extend(unsaved.lines)
  station.disk.entries.extend(unsaved.entries)
  saved = tablet.mark_saved(now)

  // The lines that the tablet now counts as saved are just those on its disk.
  prove tablet.notebook.lines[..tablet.notebook.saved] == station.disk.lines
  saved
}

// The registrar loses its memory. Up to `entries` of those that it was saving reach the disk.
pub fn Site.crash_registrar(edit self, entries: Size) {
  registrar = @registrar.take() else return
  @ledger.extend(registrar.unsaved().first_items(entries))
  @crashed_registrar = registrar
}

// A tablet loses its memory. Up to this much of what it was saving reaches each of its files.
pub fn Site.crash_tablet(edit self, id: TabletId, lines: Size, entries: Size) {
  claim @stations[id].running is none and changes_only(id, old @stations, @stations)

  edit station = @stations[id]
  tablet = station.running.take() else return
  unsaved = tablet.unsaved()
  station.disk.lines.extend(unsaved.lines.first_items(lines))
  station.disk.entries.extend(unsaved.entries.first_items(entries))
  station.crashed = tablet
}

pub fn Site.restart_registrar(edit self) {
  claim @registrar is not none

  if @registrar is not none { return }
  if @crashed_registrar.take() is some(registrar) {
    @registrar = registrar.restarted(@ledger)
    return
  }

  @registrar = Registrar.start(@ledger) catch _ {
    prove false  // Whatever a crash leaves on the disk can be read back.
    never
  }
}

pub fn Site.restart_tablet(edit self, id: TabletId, now: Duration) {
  require @stations.has(id)

  claim @stations[id].running is not none and changes_only(id, old @stations, @stations)
  claim if (old @stations)[id].running is none { is_idle(@stations[id]) }

  edit station = @stations[id]
  if station.running is not none { return }
  if station.crashed.take() is some(tablet) {
    station.running = tablet.restarted(station.disk, now)
    return
  }

  station.running = Tablet.start(id, station.disk, now) catch _ {
    prove false  // Whatever a crash leaves on the disk can be read back.
    never
  }
}
