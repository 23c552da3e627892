// The registrar's rules. Whatever runs them passes each request to `receive`, appends `unsaved` to
// the disk and calls `mark_saved`, and sends what `take_answers` returns.
import ./catalog { Catalog, Entry, is_sound }
import ./messages { Answer, Request, is_excerpt, max_answer_entries }
import ./notes { TabletId }

// A tablet has more of the catalog than the registrar has saved, which a crash can't cause.
pub data TabletIsAhead { tablet: TabletId }

// A request that hasn't been answered yet.
pub data Waiter { tablet: TabletId, have: Size }

pub type Registrar {
  pub readonly catalog: Catalog,
  pub readonly saved: Size,  // how many of the catalog's entries are on disk
  pub readonly waiting: List<Waiter> = [],
}
  claim @saved <= @catalog.entries.size
  claim every waiter in @waiting { waiter.have <= @saved }

// Starts from what's on the disk, which is nothing the first time.
pub fn Registrar.start(disk: [Entry]) -> Registrar {
  claim succeeds == is_sound(disk)
  claim if succeeds { result.catalog.entries == disk and result.saved == disk.size }

  Registrar { catalog: Catalog.restore(disk), saved: disk.size }
}

// A quick way to `start` from the disk that this registrar left when it crashed. It doesn't read
// again what it already holds.
pub fn Registrar.restarted(take self, disk: [Entry]) -> Registrar {
  proved require disk.is_prefix_of(@catalog.entries)

  claim result.catalog.entries == disk and result.saved == disk.size and result.waiting.is_empty()

  Registrar { catalog: @catalog.rewound(disk.size), saved: disk.size }
}

// Nothing that wasn't on the disk outlives a crash.
pub proof fn restart_is_fresh(crashed: Registrar, disk: [Entry]) {
  require disk.is_prefix_of(crashed.catalog.entries)

  claim crashed.restarted(disk) == Registrar.start(disk)
}

pub fn Registrar.receive(edit self, request: Request) {
  claim fails == (request.have > @saved)
  claim @saved == old @saved and (old @catalog.entries).is_prefix_of(@catalog.entries)

  // Every uploaded note is entered, and nothing else is.
  claim if succeeds {
    every note in request.notes { @catalog.has(note.id) }
  }

  claim every i in (old @catalog.entries.size)..@catalog.entries.size {
    request.notes.has(@catalog.entries[i].note)
  }

  // None is entered ahead of one that's before it in the request.
  claim every at in (old @catalog.entries.size)..@catalog.entries.size {
    any i, note in request.notes {
      @catalog.entries[at].note == note and every j in 0..i {
        any before in 0..at { @catalog.entries[before].note.id == request.notes[j].id }
      }
    }
  }

  // The tablet joins the queue for an answer. A refused request changes nothing.
  claim if succeeds {
    @waiting == old @waiting + [Waiter { tablet: request.tablet, have: request.have }]
  } else {
    identical(self, old self)
  }

  if request.have > @saved { fail TabletIsAhead { tablet: request.tablet } }
  for note in request.notes { @catalog.enter(note) }
  @waiting.push(Waiter { tablet: request.tablet, have: request.have })
}

pub fn Registrar.unsaved(self) -> [Entry] { @catalog.entries[@saved..] }

// Says that everything in `unsaved` is now on disk. So don't call `receive` between reading
// `unsaved` and calling this, or a number that was never written would be announced.
pub fn Registrar.mark_saved(edit self) { @saved = @catalog.entries.size }

// The answer goes to that tablet, has as much as fits of what it lacks, and says if there's more.
pub spec fn is_next_page(page: Answer, waiter: Waiter, saved: Int) -> Bool {
  page.tablet == waiter.tablet
    and page.start == waiter.have
    and page.entries.size == min(max_answer_entries, saved - waiter.have)
    and page.has_more == (page.start + page.entries.size < saved)
}

// Requests wait while anything is unsaved, so one write serves all that arrived before it.
pub fn Registrar.take_answers(edit self) -> List<Answer> {
  // An answer holds only entries that are on disk.
  claim every answer in result { is_excerpt(answer, @catalog.entries[..@saved]) }
  claim identical(@catalog, old @catalog) and @saved == old @saved

  // Once all is saved, each waiting request gets one answer. Until then, none is dropped.
  claim if @saved == @catalog.entries.size {
    @waiting.is_empty()
      and result.size == old @waiting.size
      and every i, waiter in old @waiting { is_next_page(result[i], waiter, @saved) }
  } else {
    result.is_empty() and @waiting == old @waiting
  }

  if @saved < @catalog.entries.size { return [] }
  answers = @waiting.map(waiter => answer(waiter, @catalog.entries[..@saved]))
  @waiting.clear()
  answers
}

fn answer(waiter: Waiter, saved: [Entry]) -> Answer {
  rest = saved[waiter.have..]
  Answer {
    tablet: waiter.tablet,
    start: waiter.have,
    entries: rest.first_items(max_answer_entries),
    has_more: rest.size > max_answer_entries,
  }
}
