// Short ways to write notes, catalogs and answers in tests.
import ./catalog { Catalog, Entry, Number }
import ./messages { Answer }
import ./notes { Line, Link, Note, NoteId, TabletId }

pub fn id(tablet: TabletId, line: Line) -> NoteId { NoteId { tablet, line } }

// Every find has the same label unless a test says otherwise, so that none can be told apart by it.
pub fn find(tablet: TabletId, line: Line, label: Str = "shard") -> Note {
  Note { id: id(tablet, line), content: :find(label) }
}

pub fn joins(from: NoteId, to: NoteId) -> Link { Link { from, relation: :joins, to } }

pub fn link(tablet: TabletId, line: Line, from: NoteId, to: NoteId) -> Note {
  Note { id: id(tablet, line), content: :link(joins(from, to)) }
}

pub fn catalog_of(uploads: [Note]) -> Catalog {
  var catalog = Catalog.new()
  for note in uploads { catalog.enter(note) }
  catalog
}

// Tablet 1's answer from a catalog that has just this entry.
pub fn answer_with(take note: Note, number: Number?) -> Answer {
  Answer { tablet: 1, start: 0, entries: [Entry { note, number }], has_more: false }
}
