// How a link looks against a catalog. It's worked out each time it's asked for, so there's no
// stored state that could be stale, or lost in a crash.
import ./catalog { Catalog, Entry, Number }
import ./notes { Link, NoteId }

// A pending link names the first of its finds that hasn't turned up.
pub type Status = pending(missing: NoteId) | resolved(from: Number, to: Number)

pub spec fn has_find(entries: [Entry], id: NoteId) -> Bool {
  any entry in entries { entry.note.id == id and entry.note.content is :find(_) }
}

pub spec fn is_numbered(entries: [Entry], id: NoteId, number: Int) -> Bool {
  any entry in entries {
    entry.note.id == id and entry.number is some(own) and own == number
  }
}

pub fn status(catalog: Catalog, link: Link) -> Status {
  // A link is pending until both of the very finds that it names are in the catalog.
  claim (result is :resolved(_, _))
    == (has_find(catalog.entries, link.from) and has_find(catalog.entries, link.to))
  claim if result is :pending(missing) {
    (missing == link.from or missing == link.to) and not has_find(catalog.entries, missing)
  }

  // Then it shows their numbers, each at its own end.
  claim if result is :resolved(from, to) {
    is_numbered(catalog.entries, link.from, from) and is_numbered(catalog.entries, link.to, to)
  }

  from = catalog.number_of(link.from) else return :pending(link.from)
  to = catalog.number_of(link.to) else return :pending(link.to)
  :resolved(from, to)
}

// A link that has resolved never goes back, or moves to another find, as the catalog grows.
pub proof fn resolved_for_good(earlier: Catalog, later: Catalog, link: Link) {
  require earlier.entries.is_prefix_of(later.entries)

  claim if status(earlier, link) is :resolved(_, _) { status(later, link) == status(earlier, link) }
}
