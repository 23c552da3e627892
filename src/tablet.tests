import ./links
import ./samples { find, id, joins }

// Tablet 1, with this many finds on its disk.
fn tablet_with(finds: Size) -> Tablet {
  Tablet.start(1, TabletDisk { lines: List.filled(finds, :find("shard")) }, 0s)
}

// An answer from a catalog that holds only finds.
fn page(start: Size, finds: [Note], has_more: Bool = false) -> Answer {
  entries = List.filled_by(finds.size, i => Entry { note: finds[i], number: start + i + 1 })
  Answer { tablet: 1, start, entries, has_more }
}

test "a find is uploaded as soon as it's saved, and not before" {
  var tablet = tablet_with(0)
  tablet.write(:find("shard"))
  expect tablet.next_request(0s) == Request { tablet: 1, have: 0, notes: [] }
  expect tablet.mark_saved(100ms) == [find(1, 1)]
  expect tablet.next_request(100ms) == Request { tablet: 1, have: 0, notes: [find(1, 1)] }
}

test "a find is uploaded again until it shows up in the catalog" {
  var tablet = tablet_with(1)
  expect tablet.next_request(0s)?.notes == [find(1, 1)]
  expect tablet.next_request(999ms) is none

  tablet.receive(page(0, [find(2, 1)]), 1s)
  expect tablet.catalog.number_of(id(1, 1)) is none
  expect tablet.next_request(1s) == Request { tablet: 1, have: 1, notes: [find(1, 1)] }

  tablet.receive(page(1, [find(1, 1)]), 2s)
  expect tablet.catalog.number_of(id(1, 1)) == 2
  expect tablet.due() == 6s
  expect tablet.next_request(6s) == Request { tablet: 1, have: 2, notes: [] }
}

test "a long backlog goes up in batches" {
  var tablet = tablet_with(33)
  first = tablet.next_request(0s) else panic("a new tablet calls at once")
  expect first.notes.size == 32
  tablet.receive(page(0, first.notes), 10ms)
  expect tablet.next_request(10ms)?.notes == [find(1, 33)]
}

test "the next page is fetched at once, but a repeated answer prompts nothing" {
  var tablet = tablet_with(0)
  answer = page(0, [find(2, 1)], has_more: true)
  tablet.receive(answer, 10ms)
  expect tablet.next_request(10ms)?.have == 1
  tablet.receive(answer, 20ms)
  expect tablet.next_request(20ms) is none
}

test "late copies of an answer don't keep a tablet from polling" {
  var tablet = tablet_with(0), calls = List<Duration>()
  for second in 0..=15 {
    now = 1s * second
    if tablet.next_request(now) is not none { calls.push(now) }
    tablet.receive(page(0, []), now)
  }

  expect calls == [0s, 5s, 10s, 15s]
}

test "answers may overlap, come late, or leave a gap" {
  var tablet = tablet_with(0)
  finds = [find(2, 1), find(3, 1), find(2, 2)]
  tablet.receive(page(2, finds[2..]), 0s)
  expect tablet.catalog.entries == []

  for answer in [page(0, finds[..2]), page(1, finds[1..]), page(0, finds[..1])] {
    tablet.receive(answer, 0s)
  }

  expect tablet.catalog.entries == page(0, finds).entries
}

test "after a restart, a tablet has its numbers and uploads only the rest" {
  var before = tablet_with(2)
  before.receive(page(0, [find(1, 1)]), 0s)
  disk = TabletDisk { lines: before.notebook.lines, entries: before.unsaved().entries }

  var tablet = Tablet.start(1, disk, 1m)
  expect tablet.catalog.number_of(id(1, 1)) == 1
  expect tablet.next_request(1m) == Request { tablet: 1, have: 1, notes: [find(1, 2)] }
}

test "a link to another tablet's find is pending until that find is learned" {
  var tablet = tablet_with(1)
  link = joins(id(1, 1), id(2, 1))
  tablet.write(:link(link))
  tablet.receive(page(0, [find(1, 1), find(3, 1)]), 0s)
  expect links.status(tablet.catalog, link) == :waiting(id(2, 1))
  tablet.receive(page(2, [find(2, 1)]), 0s)
  expect links.status(tablet.catalog, link) == :resolved(1, 3)
}

test "a quick restart gives just the tablet that starting from the disk does" {
  var tablet = tablet_with(3)
  tablet.write(:find("unsaved"))
  _ = tablet.next_request(0s)
  tablet.receive(page(0, [find(1, 1), find(2, 1), find(1, 3), find(1, 2)]), 1s)
  disk = TabletDisk {
    lines: tablet.notebook.lines[..each(3..=4)],
    entries: tablet.catalog.entries[..each(0..=4)],
  }

  expect tablet.restarted(disk, 9s) == Tablet.start(1, disk, 9s)
}

test "notes can be taken back as far as one that the catalog has" {
  var tablet = tablet_with(3)
  tablet.receive(page(0, [find(1, 1)]), 0s)
  expect tablet.undo() == find(1, 3)
  expect tablet.undo() == find(1, 2)
  expect tablet.undo() fails :nothing_to_undo
  expect not tablet.has_uploads()
}

test "a note still counts as sent when a later request stops short of it" {
  // A crash lost the entries for the first 32 notes, after the 33rd had been sent.
  var tablet =
    Tablet.start(1, TabletDisk { lines: List.filled(34, :find("shard")), last_sent: 33 }, 0s)
  expect tablet.next_request(0s)?.notes.last() == find(1, 32)
  expect tablet.undo() == find(1, 34)
  expect tablet.undo() fails :already_sent(named) and named == id(1, 33)
}

test "notes that were taken back take no room in a request" {
  var tablet = tablet_with(41)
  for _ in 0..40 { _ = tablet.undo() }
  for _ in 0..32 { tablet.write(:find("shard")) }
  _ = tablet.mark_saved(0s)
  expect tablet.next_request(0s)?.notes == [find(1, 1)] + List.filled_by(31, i => find(1, 42 + i))
}

test "a quick restart is the same too when a note was taken back" {
  var tablet = tablet_with(2)
  _ = tablet.undo()
  tablet.write(:find("shard"))
  _ = tablet.mark_saved(0s)
  tablet.receive(page(0, [find(1, 1), find(1, 3), find(2, 1)]), 1s)
  disk = TabletDisk {
    lines: tablet.notebook.lines,
    entries: tablet.catalog.entries[..each(0..=3)],
    taken_back: Set.of([2]),
  }

  expect tablet.restarted(disk, 9s) == Tablet.start(1, disk, 9s)
}
