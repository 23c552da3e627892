// Tells from a catalog alone that a pending link can never resolve.
import ./catalog { Catalog, Entry, is_entered }
import ./links { Status }
import ./notes { Line, Link, NoteId, TabletId, precedes }
import ./site { Site }
import ./station { is_taken_back }

spec fn has_link(entries: [Entry], id: NoteId) -> Bool {
  any entry in entries { entry.note.id == id and entry.note.content is :link(_) }
}

// The catalog lacks this note, and has a later one from the same tablet.
spec fn skips(entries: [Entry], id: NoteId) -> Bool {
  not is_entered(id, entries) and any entry in entries { precedes(id, entry.note.id) }
}

// A catalog, and the furthest line that it has from each tablet. Making one reads the whole
// catalog, so use the same one for all its links.
pub type Survey { pub readonly catalog: read Catalog, last_lines: Map<TabletId, Line> }
  claim every entry in @catalog.entries {
    @last_lines.get(entry.note.id.tablet) is some(last) and entry.note.id.line <= last
  }
  claim every tablet, line in @last_lines {
    any entry in @catalog.entries { entry.note.id == NoteId { tablet, line } }
  }

pub fn Survey.of(catalog: Catalog) -> Survey {
  claim result.catalog == catalog

  var last_lines = Map<TabletId, Line>()
  for entry in catalog.entries {
    id = entry.note.id
    last_lines[id.tablet] = max(last_lines.get(id.tablet) else id.line, id.line)
  }

  Survey { catalog, last_lines }
}

// Names the first end of the link that's known to be dead, even if the other is merely late.
pub fn Survey.status(self, link: Link) -> Status {
  // Looking for dead ends never hides a link that has resolved.
  claim if links.status(@catalog, link) is :resolved(_, _) {
    result == links.status(@catalog, link)
  }

  @dead_end(link.from) else @dead_end(link.to) else links.status(@catalog, link)
}

// Says why this end of a link will never be a find in the catalog, if the catalog can tell.
fn Survey.dead_end(self, end: NoteId) -> Status? {
  claim result
    == if has_link(@catalog.entries, end) {
      :names_link(end)
    } else if skips(@catalog.entries, end) {
      :names_taken_back(end)
    } else {
      none
    }

  if @catalog.number_of(end) is not none { return none }
  if @catalog.has(end) { return :names_link(end) }

  // A tablet's notes are entered in order, so only one that was taken back is ever passed over.
  if @last_lines.get(end.tablet) is some(last) and end.line < last {
    :names_taken_back(end)
  } else {
    none
  }
}

// Every catalog that a node has ever shown is the first part of the site's ledger. What was said of
// a link then is true, and the link is pending in every other such catalog.
pub proof fn dead_end_is_true(site: Site, shown: Survey, later: Catalog, link: Link) {
  require shown.catalog.entries.is_prefix_of(site.ledger), later.entries.is_prefix_of(site.ledger)

  claim if shown.status(link) is :names_taken_back(end) {
    (end == link.from or end == link.to) and is_taken_back(end, site.stations)
  }

  claim if shown.status(link) is :names_link(end) {
    (end == link.from or end == link.to)
      and site.stations[end.tablet].disk.lines[end.line - 1] is :link(_)
  }

  claim if shown.status(link) is :names_link(_) | :names_taken_back(_) {
    links.status(later, link) is :waiting(_)
  }
}
