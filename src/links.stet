// How a link looks against a catalog. It's worked out each time it's asked for, so there's no
// stored state that could be stale, or lost in a crash.
import ./catalog { Catalog, Entry, Number }
import ./notes { Link, NoteId }

// A link that hasn't resolved is pending, for one of three reasons. The last two are dead ends.
pub type Status =
  | resolved(from: Number, to: Number)
  | waiting(missing: NoteId)  // the first of its finds that hasn't turned up
  | names_link(end: NoteId)
  | names_taken_back(end: NoteId)

pub spec fn has_find(entries: [Entry], id: NoteId) -> Bool {
  any entry in entries { entry.note.id == id and entry.note.content is :find(_) }
}

pub spec fn is_numbered(entries: [Entry], id: NoteId, number: Int) -> Bool {
  any entry in entries {
    entry.note.id == id and entry.number is some(own) and own == number
  }
}

// Only looks up the two ends, so it takes a dead end for a find that's late. Where a link could be
// one, as in a script, ask a `dead_ends.Survey`, which reads the whole catalog.
pub fn status(catalog: Catalog, link: Link) -> Status {
  // A link is pending until both of the very finds that it names are in the catalog.
  claim (result is :resolved(_, _))
    == (has_find(catalog.entries, link.from) and has_find(catalog.entries, link.to))
  claim if result is not :resolved(_, _) {
    result is :waiting(missing)
      and (missing == link.from or missing == link.to)
      and not has_find(catalog.entries, missing)
  }

  // Then it shows their numbers, each at its own end.
  claim if result is :resolved(from, to) {
    is_numbered(catalog.entries, link.from, from) and is_numbered(catalog.entries, link.to, to)
  }

  from = catalog.number_of(link.from) else return :waiting(link.from)
  to = catalog.number_of(link.to) else return :waiting(link.to)
  :resolved(from, to)
}

// A link that has resolved never goes back, or moves to another find, as the catalog grows.
pub proof fn resolved_for_good(earlier: Catalog, later: Catalog, link: Link) {
  require earlier.entries.is_prefix_of(later.entries)

  claim if status(earlier, link) is :resolved(_, _) { status(later, link) == status(earlier, link) }
}
