// Watches a run from outside. It keeps its own record of what recorders wrote on the bags and what
// the registrar announced, and fails as soon as a node disagrees with that.
import ./catalog { Catalog, Entry, Number }
import ./links
import ./messages { Answer }
import ./notes { Content, Link, NoteId, TabletId }

pub table Rule    | broken: Str {
  own_provisional | "was given to two notes"
  saved_first     | "was announced before it was on the registrar's disk"
  same_note       | "was announced with something that its recorder didn't write"
  one_number      | "has had two permanent numbers"
  one_find        | "was given another find's permanent number"
  complete        | "is missing from a settled tablet's catalog"
  same_mapping    | "has the wrong number on a settled tablet"
  right_link      | "is a link that a settled tablet shows wrongly"
}

pub data Violation { rule: Rule, note: NoteId }

pub type Audit {
  written: Map<NoteId, Content> = Map(),
  numbers: Map<NoteId, Number> = Map(),
  owners: Map<Number, NoteId> = Map(),
}

pub fn Audit.new() -> Audit { Audit {} }

fn insist(holds: Bool, rule: Rule, note: NoteId) {
  if not holds { fail Violation { rule, note } }
}

// A tablet has shown its recorder this id for what they entered.
pub fn Audit.check_receipt(edit self, id: NoteId, take content: Content) {
  insist(@written.put(id, content) is none, :own_provisional, id)
}

// The registrar is sending this answer, and `ledger` is what its disk holds now.
pub fn Audit.check_answer(edit self, answer: Answer, ledger: [Entry]) {
  for i, entry in answer.entries {
    id = entry.note.id
    insist(ledger.get(answer.start + i) == entry, :saved_first, id)
    insist(@written.get(id) == entry.note.content, :same_note, id)
    if entry.number is some(number) {
      insist(@numbers.get_or_insert(id, number) == number, :one_number, id)
      insist(@owners.get_or_insert(number, id) == id, :one_find, id)
    }
  }
}

// The network has settled, and this is one tablet's catalog. Tablets 1 to `reachable` are in range.
pub fn Audit.check_settled(self, catalog: Catalog, reachable: TabletId) {
  for id, content in @written {
    if id.tablet <= reachable { insist(catalog.has(id), :complete, id) }
    match content {
      :find(_) => insist(catalog.number_of(id) == @numbers.get(id), :same_mapping, id)
      :link(link) => insist(@agrees(link, links.status(catalog, link)), :right_link, id)
    }
  }
}

fn Audit.agrees(self, link: Link, status: links.Status) -> Bool {
  match status {
    :waiting(missing) => (missing == link.from or missing == link.to) and not @numbers.has(missing)
    :resolved(from, to) => @numbers.get(link.from) == from and @numbers.get(link.to) == to
    :names_link(_) | :names_taken_back(_) => false  // A run only links finds, and has no undo.
  }
}
