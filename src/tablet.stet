// A tablet's rules. Whatever runs them passes each answer to `receive`, appends `unsaved` to the
// disk and calls `mark_saved`, and sends what `next_request` returns once it's `due`. It saves
// `last_sent` before that request leaves, and the line that `undo` takes back before it does
// anything else.
import ./catalog { Catalog, Entry, entries_decide, is_in_turn, is_sound }
import ./messages { Answer, Request, max_upload_notes }
import ./notebook { Notebook, earlier_lines_come_first, is_written, standing_is_decided }
import ./notes { Content, Line, Note, NoteId, TabletId }
import ./schedule { Schedule }

// What a tablet saves: its notebook, its copy of the catalog, which lines were taken back, and how
// far it has sent. Each only ever grows.
pub data TabletDisk {
  lines: List<Content> = [],
  entries: List<Entry> = [],
  taken_back: Set<Line> = Set(),
  last_sent: Size = 0,
}

// What a tablet has yet to append to its disk.
pub data Unsaved { lines: List<Content>, entries: List<Entry> }

pub type UndoRefusal = nothing_to_undo | already_sent(NoteId)

pub type Tablet {
  pub readonly notebook: Notebook,
  pub readonly catalog: Catalog,
  pub readonly saved_entries: Size,  // how many of the catalog's entries are on disk
  pub readonly entered: Size,        // how many of the standing notes it has seen in the catalog
  pub readonly last_sent: Size,      // the furthest line that any request has carried, or 0
  schedule: Schedule,
}
  claim @saved_entries <= @catalog.entries.size and @entered <= @notebook.standing.size

  // A tablet only stops uploading a note once it's in the catalog, or has been taken back.
  claim every at in 0..@entered { @catalog.has(@notebook.standing_id(at)) }

  // And it does stop then, so each batch starts with a note that it hasn't seen there.
  claim if @entered < @notebook.standing.size { not @catalog.has(@notebook.standing_id(@entered)) }

// Starts from what's on the disk, which is nothing the first time.
pub fn Tablet.start(id: TabletId, disk: TabletDisk, now: Duration) -> Tablet {
  require disk.taken_back.all(line => line <= disk.lines.size)

  claim succeeds == is_sound(disk.entries)
  claim if succeeds {
    result.notebook.lines == disk.lines
      and result.catalog.entries == disk.entries
      and result.notebook.taken_back == disk.taken_back
      and result.last_sent == disk.last_sent
  }

  claim if succeeds { result.due() == now and result.last_call() == now }
  claim if succeeds { result.schedule == Schedule.new(now) }

  notebook = Notebook.open(id, disk.lines, disk.taken_back)
  catalog = Catalog.restore(disk.entries)
  entered = count_entered(notebook, catalog, 0)
  Tablet {
    notebook,
    catalog,
    saved_entries: disk.entries.size,
    entered,
    last_sent: disk.last_sent,
    schedule: Schedule.new(now),
  }
}

// All that's on the disk is in the tablet's memory too, and the disk has the notes that it saved.
pub spec fn holds(tablet: Tablet, disk: TabletDisk) -> Bool {
  disk.lines.is_prefix_of(tablet.notebook.lines)
    and disk.entries.is_prefix_of(tablet.catalog.entries)
    and disk.taken_back == tablet.notebook.taken_back
    and tablet.notebook.saved <= disk.lines.size
}

// A quick way to `start` from the disk that this tablet left when it crashed. It doesn't read again
// what it already holds.
pub fn Tablet.restarted(take self, disk: TabletDisk, now: Duration) -> Tablet {
  proved require holds(self, disk)

  claim result.notebook == Notebook.open(old @notebook.tablet, disk.lines, disk.taken_back)
  claim result.catalog.entries == disk.entries and result.saved_entries == disk.entries.size
  claim result.last_sent == disk.last_sent and result.schedule == Schedule.new(now)

  // A note whose entry was lost has to be uploaded again.
  var known = @entered
  for at, lost in @catalog.entries[disk.entries.size..] {
    invariant known <= @entered
    invariant every entry in @catalog.entries[disk.entries.size..][..at] {
      every i in 0..known { entry.note.id != @notebook.standing_id(i) }
    }

    id = lost.note.id
    if id.tablet != @notebook.tablet { continue }
    while known > 0 and @notebook.standing[known - 1] >= id.line { known -= 1 }
  }

  notebook = @notebook.reopened(disk.lines.size)
  proof standing_is_decided(
    notebook.standing,
    Notebook.open(notebook.tablet, disk.lines, disk.taken_back).standing,
    disk.lines.size,
    disk.taken_back,
  )
  catalog = @catalog.rewound(disk.entries.size)
  entered = count_entered(notebook, catalog, known)
  Tablet {
    notebook,
    catalog,
    saved_entries: disk.entries.size,
    entered,
    last_sent: disk.last_sent,
    schedule: Schedule.new(now),
  }
}

// Nothing that wasn't on the disk outlives a crash.
pub proof fn restart_is_fresh(crashed: Tablet, disk: TabletDisk, now: Duration) {
  require holds(crashed, disk)

  claim if Tablet.start(crashed.notebook.tablet, disk, now) returns fresh {
    crashed.restarted(disk, now) == fresh
  }

  if Tablet.start(crashed.notebook.tablet, disk, now) returns fresh {
    restarted = crashed.restarted(disk, now)
    entries_decide(restarted.catalog, fresh.catalog)
  }
}

pub fn Tablet.write(edit self, content: Content) {
  claim @due() == (old self).due() and @last_call() == (old self).last_call()

  @notebook.write(content)
}

// Takes back the last note, unless it has been sent. Nothing calls a request back, and one that
// seems lost may still arrive.
pub fn Tablet.undo(edit self) -> Note {
  require @notebook.unsaved().is_empty()

  if @notebook.standing.is_empty() { fail UndoRefusal.nothing_to_undo }
  last = @notebook.standing_id(@notebook.standing.size - 1)
  if @catalog.has(last) { fail UndoRefusal.nothing_to_undo }

  // Notes go up oldest first, so each standing one up to `last_sent` has been in a request.
  if last.line <= @last_sent { fail UndoRefusal.already_sent(last) }
  @notebook.take_back()
}

pub fn Tablet.has_unsaved(self) -> Bool {
  @notebook.saved < @notebook.lines.size or @saved_entries < @catalog.entries.size
}

pub fn Tablet.unsaved(self) -> Unsaved {
  Unsaved { lines: @notebook.unsaved(), entries: @catalog.entries[@saved_entries..] }
}

// Says that everything in `unsaved` is now on disk. Returns the new notes, whose provisional
// numbers the recorder may now write on the bags. Don't call `write` or `receive` between reading
// `unsaved` and calling this, or what they add would count as saved.
pub fn Tablet.mark_saved(edit self, now: Duration) -> List<Note> {
  // A new note is due to be uploaded at once.
  claim @due()
    == if old @notebook.saved < @notebook.lines.size {
      min((old self).due(), now)
    } else {
      (old self).due()
    }

  claim @last_call() == (old self).last_call()

  before = @notebook.standing.size
  @notebook.mark_saved()
  @entered = count_entered(@notebook, @catalog, @entered)
  @saved_entries = @catalog.entries.size
  if @notebook.standing.size > before { @schedule.hurry(now) }
  @notebook.standing_after(before)
}

pub fn Tablet.has_uploads(self) -> Bool { @entered < @notebook.standing.size }

// The standing notes that its catalog lacks, in the notebook's order.
pub fn Tablet.unentered(self) -> List<Note> {
  @notebook.standing_after(@entered).filter(note => not @catalog.has(note.id))
}

pub fn Tablet.due(self) -> Duration { @schedule.due }

pub fn Tablet.last_call(self) -> Duration { @schedule.last_call }

// The request has as many of the waiting notes as fit, oldest first, and asks for what's lacking.
pub spec fn is_next_request(request: Request, tablet: Tablet) -> Bool {
  request.tablet == tablet.notebook.tablet
    and request.have == tablet.catalog.entries.size
    and request.notes.size == min(max_upload_notes, tablet.notebook.standing.size - tablet.entered)
    and every i, note in request.notes {
      note.id == tablet.notebook.standing_id(tablet.entered + i)
    }
}

pub fn Tablet.next_request(edit self, now: Duration) -> Request? {
  claim (result is not none) == (now >= (old self).due())

  // Only notes that are on disk leave the tablet.
  claim if result is some(request) {
    every note in request.notes {
      is_written(note, @notebook.tablet, @notebook.lines[..@notebook.saved])
    }
  }

  // Nor does one that was taken back.
  claim if result is some(request) {
    every note in request.notes { not @notebook.taken_back.has(note.id.line) }
  }

  // It remembers how far it has sent.
  claim @last_sent == max(old @last_sent, result?.notes.last()?.id.line else 0)
  claim if result is some(request) {
    every note in request.notes { note.id.line <= @last_sent }
  }

  // It leaves out nothing that it should upload or ask for.
  claim if result is some(request) { is_next_request(request, self) }

  // So it only passes over a note that was taken back, or that the catalog has.
  claim if result is some(request) {
    every at, note in request.notes {
      is_in_turn(note.id, @notebook.taken_back, @catalog.entries, request.notes[..at])
    }
  }

  // It never gives up, and never floods the registrar: the next try is 1 to 30 seconds away.
  claim if result is none { @due() == (old self).due() } else { now + 1s <= @due() <= now + 30s }
  claim @last_call() == if result is none { (old self).last_call() } else { now }

  if now < @due() { return none }
  @schedule.back_off(now)
  notes = @notebook.standing_batch(@entered, max_upload_notes)
  proof earlier_lines_come_first(@notebook)

  // After a crash that lost entries, a request may end before an earlier one did.
  if notes.last() is some(last) { @last_sent = max(@last_sent, last.id.line) }
  Request { tablet: @notebook.tablet, have: @catalog.entries.size, notes }
}

// The part of an answer that follows on directly from the first `have` entries of the catalog.
pub spec fn news(answer: Answer, have: Int) -> [Entry] {
  skipped = have - answer.start
  if 0 <= skipped <= answer.entries.size { answer.entries[skipped..] } else { [] }
}

pub fn Tablet.receive(edit self, answer: Answer, now: Duration) {
  claim identical(@notebook, old @notebook) and @saved_entries == old @saved_entries
  claim (old @catalog.entries).is_prefix_of(@catalog.entries)

  // What it learns is what the answer has at the same positions.
  claim every i in (old @catalog.entries.size)..@catalog.entries.size {
    answer.start <= i < answer.start + answer.entries.size
      and @catalog.entries[i] == answer.entries[i - answer.start]
  }

  // It learns all that's new in the answer, unless that would leave a gap or an unsound catalog.
  claim succeeds == is_sound(old @catalog.entries + news(answer, old @catalog.entries.size))
  claim if succeeds {
    @catalog.entries == old @catalog.entries + news(answer, old @catalog.entries.size)
  }

  // An answer only puts off the next call if nothing is left to upload, and then until 5 seconds
  // after the last.
  claim @due() == (old self).due()
    or @due() == min((old self).due(), now)
    or (@due() == @last_call() + 5s and @entered == @notebook.standing.size)
  claim @last_call() == (old self).last_call()

  // An answer to a request from before a crash may start after entries that the crash lost.
  have = @catalog.entries.size
  if answer.start > have { return }

  for i in (have - answer.start)..answer.entries.size {
    @catalog.copy_entry(answer.entries[i])
    @entered = count_entered(@notebook, @catalog, @entered)
  }

  // Only news prompts another request, or each repeated answer would start an exchange of its own.
  if not answer.has_more and not @has_uploads() {
    @schedule.rest()
  } else if @catalog.entries.size > have {
    @schedule.hurry(now)
  }
}

// Counts the standing notes up to the first that isn't in the catalog. The first `known` are.
fn count_entered(notebook: Notebook, catalog: Catalog, known: Size) -> Size {
  var count = known
  while count < notebook.standing.size and catalog.has(notebook.standing_id(count)) { count += 1 }

  count
}
