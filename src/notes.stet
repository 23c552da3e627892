// What recorders write on their tablets: finds, and links between finds.

pub type TabletId = Int where it >= 1
pub type Line = Int where it >= 1

// A place in one tablet's notebook, shown as "T2-7". A find's is its provisional number.
pub data NoteId { tablet: TabletId, line: Line }

pub NoteId is Shown {
  fn text(self) -> Text { "T{@tablet}-{@line}" }
}

// The two are in one notebook, and the first is on an earlier line.
pub spec fn precedes(first: NoteId, second: NoteId) -> Bool {
  first.tablet == second.tablet and first.line < second.line
}

pub table Relation | words: Str {
  joins            | "joins"
  lay_with         | "lay with"
  lay_inside       | "lay inside"
}

// A link names its finds by provisional number, and is never rewritten.
pub data Link { from: NoteId, relation: Relation, to: NoteId }

// A label is the recorder's own words, such as "shard 3". Many finds may have the same one.
pub type Content = find(label: Text) | link(Link)

pub data Note { id: NoteId, content: Content }

expect "{NoteId { tablet: 2, line: 7 }}" == "T2-7"
expect "{NoteId { tablet: 1, line: 11 }}" != "{NoteId { tablet: 11, line: 1 }}"
