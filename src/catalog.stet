// The catalog: every note that has reached the registrar, in the order of arrival, with a permanent
// number for each find. It only ever grows, so a tablet's copy is just the first part of it.
import ./notes { Line, Note, NoteId, precedes }

// A permanent number.
pub type Number = Int where it >= 1

// Only a find has a number.
pub data Entry { note: Note, number: Number? }

// The entry isn't one that the registrar could have written next.
pub data Misfit { note: NoteId }

pub spec fn find_count(entries: [Entry]) -> Int {
  entries.count(entry => entry.note.content is :find(_))
}

pub spec fn is_entered(id: NoteId, entries: [Entry]) -> Bool {
  any entry in entries { entry.note.id == id }
}

// A tablet's notes are entered in order. So it's a note's turn once each earlier one has been taken
// back, has been entered, or is ahead of it in the same request.
pub spec fn is_in_turn(id: NoteId, taken_back: Set<Line>, entries: [Entry], ahead: [Note]) -> Bool {
  every earlier: NoteId {
    if precedes(earlier, id) {
      taken_back.has(earlier.line)
        or is_entered(earlier, entries)
        or any note in ahead { note.id == earlier }
    }
  }
}

// No note is entered twice, and the finds are numbered 1, 2, 3 and so on.
pub spec fn is_sound(entries: [Entry]) -> Bool {
  every i, entry in entries {
    (entry.number is not none) == (entry.note.content is :find(_))
      and (if entry.number is some(number) { number == find_count(entries[..i]) + 1 })
      and every j in 0..i { entries[j].note.id != entry.note.id }
  }
}

// A find has one number, and a number has one find.
pub proof fn numbers_are_exclusive(entries: [Entry], i: Int, j: Int) {
  require is_sound(entries), 0 <= i < j < entries.size

  claim entries[i].note.id != entries[j].note.id
  claim if entries[i].number is some(number) { entries[j].number != number }
}

pub type Catalog {
  pub readonly entries: List<Entry> = [],
  pub readonly finds: Size = 0,
  positions: Map<NoteId, Size> = Map(),
}
  claim is_sound(@entries)
  claim @finds == find_count(@entries)
  claim every position, entry in @entries { @positions.get(entry.note.id) == position }
  claim every id, position in @positions {
    position < @entries.size and @entries[position].note.id == id
  }

  // An entry is never changed or removed.
  claim every method { (old @entries).is_prefix_of(@entries) }

// All else in a catalog follows from its entries.
pub proof fn entries_decide(a: Catalog, b: Catalog) {
  require a.entries == b.entries

  claim a == b
}

pub fn Catalog.new() -> Catalog {
  claim result.entries.is_empty()

  Catalog {}
}

// Rebuilds a catalog from the entries that were saved.
pub fn Catalog.restore(saved: [Entry]) -> Catalog {
  claim succeeds == is_sound(saved)
  claim if succeeds { result.entries == saved }

  var catalog = Catalog.new()
  for at, entry in saved {
    invariant catalog.entries == saved[..at]

    catalog.copy_entry(entry)
  }

  catalog
}

// The catalog as it was when it had this many entries. It only takes time for those that it drops.
pub fn Catalog.rewound(take self, size: Size) -> Catalog {
  require size <= @entries.size

  claim result.entries == (old @entries)[..size]

  var catalog = self
  while catalog.entries.size > size { catalog = catalog.without_last() }
  catalog
}

fn Catalog.without_last(take self) -> Catalog {
  require @entries.size > 0

  claim result.entries == (old @entries)[..(old @entries).size - 1]

  last = @entries.pop() else panic("there's an entry")
  @positions.swap_remove(last.note.id)
  if last.number is some(number) { @finds = number - 1 }
  self
}

pub fn Catalog.has(self, id: NoteId) -> Bool {
  claim result == is_entered(id, @entries)

  @positions.has(id)
}

pub fn Catalog.number_of(self, id: NoteId) -> Number? {
  claim every entry in @entries {
    if entry.note.id == id { result == entry.number }
  }

  claim if result is not none { is_entered(id, @entries) }

  @entries[try @positions.get(id)].number
}

// Enters a note, and gives a find the next number. A note that's already here changes nothing.
pub fn Catalog.enter(edit self, note: Note) {
  claim if (old self).has(note.id) {
    @entries == old @entries
  } else {
    @entries == old @entries + [(old self).next_entry(note)]
  }

  if @has(note.id) { return }
  entry = @next_entry(note)
  if entry.number is some(number) { @finds = number }
  @positions[note.id] = @entries.size
  @entries.push(entry)
}

// Adds an entry that the registrar made, as it comes from a disk or the network.
pub fn Catalog.copy_entry(edit self, entry: Entry) {
  claim succeeds == is_sound(old @entries + [entry])
  claim @entries == if succeeds { old @entries + [entry] } else { old @entries }

  if @has(entry.note.id) or entry != @next_entry(entry.note) { fail Misfit { note: entry.note.id } }
  @enter(entry.note)
}

fn Catalog.next_entry(self, note: Note) -> Entry {
  match note.content {
    :find(_) => Entry { note, number: @finds + 1 }
    :link(_) => Entry { note, number: none }
  }
}
