import ./catalog { Number }
import ./dig { Dig }
import ./links
import ./notes { Link, NoteId }
import ./samples { id, joins }

fn Dig.number(self, tablet: TabletId, find: NoteId) -> Number? {
  (try @site.tablet(tablet)).catalog.number_of(find)
}

fn Dig.status(self, tablet: TabletId, link: Link) -> links.Status? {
  links.status((try @site.tablet(tablet)).catalog, link)
}

test "a number that a crash lost was never told to anyone" {
  var dig = Dig {}
  coin = dig.record(1, :find("coin"))
  bead = dig.record(2, :find("bead"))
  dig.upload(1)
  expect dig.site.answer() == []

  was_written = each(false, true)
  dig.site.crash_registrar(if was_written { 1 } else { 0 })
  dig.site.restart_registrar()
  dig.sync(2)
  dig.sync(1)
  expect (dig.number(1, coin), dig.number(1, bead)) == if was_written { (1, 2) } else { (2, 1) }
}

test "an upload from before a tablet's crash can't be taken for a later find" {
  var dig = Dig {}
  dig.site.write(1, :find("lost in the crash"))
  late = dig.call(1) else panic("the tablet is up")
  dig.site.crash_tablet(1, 0, 0)
  dig.site.restart_tablet(1, dig.now)
  expect dig.record(1, :find("coin")) == id(1, 1)

  dig.site.deliver(late, dig.now)
  dig.sync(1)
  expect dig.site.ledger.map(entry => entry.note.content) == [:find("coin")]
}

test "a link that arrives first is pending everywhere, through crashes, until its find arrives" {
  var dig = Dig {}
  shards = [
    dig.record(1, :find("shard")),
    dig.record(2, :find("shard")),
    dig.record(3, :find("shard")),
  ]
  link = joins(shards[0], shards[1])
  _ = dig.record(1, :link(link))
  for tablet in [1, 3, 1] { dig.sync(tablet) }

  dig.site.crash_registrar(0)
  dig.site.crash_tablet(1, 0, 0)
  dig.site.restart_registrar()
  dig.site.restart_tablet(1, dig.now)
  for tablet in [1, 3] { expect dig.status(tablet, link) == :waiting(id(2, 1)) }

  for tablet in [2, 1, 3] {
    dig.sync(tablet)
    expect dig.status(tablet, link) == :resolved(1, 3)
    expect dig.site.is_in_sync(tablet)
  }
}

test "a note can't be taken back once it's uploaded, even if the request is lost" {
  var dig = Dig {}
  slip = dig.record(1, :find("slip"))
  late = dig.call(1) else panic("the tablet is up")
  is_lost = each(false, true)
  if is_lost { dig.site.lose(late) }
  dig.site.crash_tablet(1, 0, 0)
  dig.site.restart_tablet(1, dig.now)
  expect dig.site.undo(1) fails :already_sent(named) and named == slip

  coin = dig.record(1, :find("coin"))
  if not is_lost { dig.site.deliver(late, dig.now) }
  dig.sync(1)
  expect (dig.number(1, slip), dig.number(1, coin)) == (1, 2)
}

type SomeTablet = Int where 1 <= it <= 3
type Few = Int where 0 <= it <= 2

// A packet is chosen by its place among those in flight.
type Move =
  | find(SomeTablet)
  | link(SomeTablet, from: (SomeTablet, Few), to: (SomeTablet, Few))
  | undo(SomeTablet)
  | save(SomeTablet)
  | call(SomeTablet)
  | sync(SomeTablet)
  | crash(SomeTablet, lines: Few, entries: Few)
  | save_registrar
  | crash_registrar(entries: Few)
  | deliver(packet: u8)
  | repeat(packet: u8)
  | lose(packet: u8)

fn Dig.packet(self, choice: u8) -> PacketId? {
  packets = @site.network.in_flight.keys()
  if packets.is_empty() { none } else { packets[Int(choice) % packets.size] }
}

// Each find is labeled with its move, so that the test can tell which object a number went to.
fn Dig.make(edit self, move: Move, label: Str) {
  match move {
    :find(tablet) => @site.write(tablet, :find(label))
    :link(tablet, from, to) => {
      @site.write(tablet, :link(joins(id(from.0, from.1 + 1), id(to.0, to.1 + 1)))) catch _ {}
    }
    :undo(tablet) => {
      _ = @site.save_tablet(tablet, @now)
      _ = @site.undo(tablet) catch _ {}
    }
    :save(tablet) => _ = @site.save_tablet(tablet, @now)
    :call(tablet) => _ = @call(tablet)
    :sync(tablet) => @sync(tablet)
    :crash(tablet, lines, entries) => {
      @site.crash_tablet(tablet, lines, entries)
      @site.restart_tablet(tablet, @now)
      expect @site.tablet(tablet) == Tablet.start(tablet, @site.stations[tablet].disk, @now)
    }
    :save_registrar => {
      @site.save_registrar()
      _ = @site.answer()
    }
    :crash_registrar(entries) => {
      @site.crash_registrar(entries)
      @site.restart_registrar()
      expect @site.registrar == Registrar.start(@site.ledger)
    }
    :deliver(choice) => if @packet(choice) is some(packet) { @site.deliver(packet, @now) }
    :repeat(choice) => if @packet(choice) is some(packet) { _ = @site.repeat(packet) }
    :lose(choice) => if @packet(choice) is some(packet) { @site.lose(packet) }
  }
}

test "after any steps, no object has changed its number, and a few syncs settle it all" (
  moves: List<Move>,
) {
  var dig = Dig {}, seen = Set<(Text, Int)>()
  settling: List<Move> = List.filled_by(3 * (moves.size / 32 + 3), i => :sync(i % 3 + 1))
  for at, move in moves + settling {
    dig.make(move, "object {at}")
    for tablet in 1..=3 {
      for entry in (dig.site.tablet(tablet) else panic("it was restarted")).catalog.entries {
        if entry.note.content is :find(label) and entry.number is some(number) {
          seen.add((label, number))
        }
      }
    }
  }

  for (label, number) in seen {
    expect seen.count(other => other.0 == label or other.1 == number) == 1
  }

  // The catalog has just the notes that weren't taken back.
  var saved = List<Content>()
  for tablet, station in dig.site.stations {
    for i, content in station.disk.lines {
      has_arrived = dig.site.ledger.any(entry => entry.note.id == id(tablet, i + 1))
      expect has_arrived != station.disk.taken_back.has(i + 1)
      if has_arrived { saved.push(content) }
    }
  }

  expect seen.size == saved.count(content => content is :find(_))
  expect dig.site.ledger.size == saved.size
  for tablet in 1..=3 { expect dig.site.is_in_sync(tablet) }
}
