// Lists a catalog's finds and links, for a run's report and a script's `show`.
import unicode
import ./catalog { Catalog }
import ./dead_ends { Survey }
import ./notes { Note }
import ./words { link_text, permanent, status_text }

// A table under its title, or nothing if it has no rows.
pub fn section(title: Str, rows: [List<Text>]) -> Text {
  if rows.is_empty() { return "" }
  "{title}\n" + unicode.format_table(rows.map(row => [""] + row), []) + "\n"
}

// A tablet's `unentered` notes, which its catalog lacks, come last.
pub fn catalog_text(catalog: Catalog, unentered: [Note] = []) -> Text {
  survey = Survey.of(catalog)
  var rows = Rows {}
  for entry in catalog.entries { rows.add(entry.note, survey) }
  for note in unentered { rows.add(note, survey) }
  section("Finds", rows.finds) + section("Links", rows.links)
}

data Rows { finds: List<List<Text>> = [], links: List<List<Text>> = [] }

fn Rows.add(edit self, note: Note, survey: Survey) {
  match note.content {
    :find(label) => {
      number = survey.catalog.number_of(note.id).map(number => permanent(number)) else "?"

      // The label needs no `label_text`, as `section` puts it through the same `format_table`.
      @finds.push([number, "{note.id}", label])
    }
    :link(link) =>
      @links.push(["{note.id}:", link_text(link), status_text(link, survey.status(link))])
  }
}
