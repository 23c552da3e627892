// Follows the registrar's catalog as it grows, to tell which finds were numbered and when each link
// was pending or resolved. It's only for the report, and no node depends on it.
import ./catalog { Catalog }
import ./history { Happening }
import ./links
import ./notes { Link, NoteId }

pub type LedgerNews {
  seen: Size = 0,
  last_number: Int = 0,
  waiting: Map<NoteId, List<(NoteId, Link)>> = Map(),  // pending links, by the find that they lack
}

pub fn LedgerNews.new() -> LedgerNews { LedgerNews {} }

// Call this only when the whole catalog is saved, so that a crash can't take back the news.
pub fn LedgerNews.catch_up(edit self, catalog: Catalog) -> List<Happening> {
  var news = List<Happening>(), changed = List<(NoteId, Link)>()
  for entry in catalog.entries[@seen..] {
    id = entry.note.id
    if entry.number is some(number) {
      @last_number = number
      news.push(:numbered(id, number))
      if @waiting.swap_remove(id) is some(waiting) { changed.extend(waiting) }
    }

    if entry.note.content is :link(link) {
      changed.push((id, link))
      if is_early(links.status(catalog, link), @last_number) { news.push(:early_link(id)) }
    }
  }

  for (id, link) in changed {
    status = links.status(catalog, link)
    news.push(:link_changed(id, link, status))
    if status is :waiting(missing) { @waiting.get_or_insert(missing, []).push((id, link)) }
  }

  @seen = catalog.entries.size
  news
}

// One write may save a link and then its find, so a link that has resolved can still be early.
// Finds are numbered as they arrive, and `last_number` is the last that came before the link.
fn is_early(status: links.Status, last_number: Int) -> Bool {
  match status {
    :waiting(_) | :names_link(_) | :names_taken_back(_) => true
    :resolved(from, to) => max(from, to) > last_number
  }
}
