// Puts a run's outcome into words.
import unicode
import ./catalog { Catalog, Number }
import ./dead_ends { Survey }
import ./history { Tally }
import ./links
import ./notes { Link, Note }
import ./simulation { Outcome, Verdict }
import ./site { Site }

pub fn permanent(number: Number) -> Text { "#{number}" }

// A label just as a table shows it, with U+FFFD for each control character. That isn't quite what
// printf.replace_control_chars gives, since a table leaves out the invisible direction marks.
pub fn label_text(label: Text) -> Text { unicode.format_table([[label]], []).trim_suffix("\n") }

pub fn link_text(link: Link) -> Text { "{link.from} {link.relation.words} {link.to}" }

pub fn status_text(link: Link, status: links.Status) -> Text {
  match status {
    :waiting(missing) => "PENDING, waiting for {missing}"
    :names_link(end) => "PENDING, but {end} is a link"
    :names_taken_back(end) => "PENDING, but {end} was taken back"
    :resolved(from, to) => "{permanent(from)} {link.relation.words} {permanent(to)}"
  }
}

pub fn clock(time: Duration) -> Text {
  "{time.seconds() / 60}:{(time.seconds() % 60).zero_pad(2)}.{(time.ms() % 1000).zero_pad(3)}"
}

pub fn verdict_text(verdict: Verdict, ended: Duration) -> Text {
  match verdict {
    :settled => "settled by {clock(ended)}, and every rule held"
    :never_settled => "FAILED: still not settled at {clock(ended)}"
    :broken(violation) => "FAILED at {clock(ended)}: {violation.note} {violation.rule.broken}"
  }
}

fn section(title: Str, rows: [List<Text>]) -> Text {
  if rows.is_empty() { return "" }
  "{title}\n" + unicode.format_table(rows.map(row => [""] + row), []) + "\n"
}

// A tablet's `unentered` notes, which its catalog lacks, come last.
pub fn catalog_text(catalog: Catalog, unentered: [Note] = []) -> Text {
  survey = Survey.of(catalog)
  var rows = Rows {}
  for entry in catalog.entries { rows.add(entry.note, survey) }
  for note in unentered { rows.add(note, survey) }
  section("Finds", rows.finds) + section("Links", rows.links)
}

data Rows { finds: List<List<Text>> = [], links: List<List<Text>> = [] }

fn Rows.add(edit self, note: Note, survey: Survey) {
  match note.content {
    :find(label) => {
      number = survey.catalog.number_of(note.id).map(number => permanent(number)) else "?"
      @finds.push([number, "{note.id}", label])
    }
    :link(link) =>
      @links.push(["{note.id}:", link_text(link), status_text(link, survey.status(link))])
  }
}

fn tablets_text(site: Site) -> Text {
  rows: List<List<Text>> = site.stations.map((id, station) => {
    tablet = station.running else return ["T{id}", "down"]
    waiting = tablet.notebook.standing.size - tablet.confirmed
    [
      "T{id}",
      "has {tablet.catalog.entries.size.with_commas()} of {site.ledger.size.with_noun("entry", "entries")}",
      "{waiting.with_noun("note", "notes")} still to upload",
    ]
  })

  section("Tablets", rows)
}

fn tally_text(tally: Tally) -> Text {
  "Finds: {tally.finds} recorded, {tally.numbered} numbered\n"
    + "Links: {tally.links} noted, {tally.resolved_links} resolved, "
    + "{tally.early_links} reached the registrar before their find\n"
    + "Messages: {tally.sent} sent, {tally.lost} lost, {tally.repeated} repeated\n"
    + "Outages: {tally.outages}\n"
    + "Crashes: {tally.crashes}, of which {tally.interrupted_writes} cut a write short\n"
}

// The catalog that's shown is the one on the registrar's disk.
pub fn outcome_text(outcome: Outcome) -> Text {
  catalog = Catalog.restore(outcome.site.ledger) catch _ { panic("a site's ledger is sound") }
  catalog_text(catalog)
    + tablets_text(outcome.site)
    + tally_text(outcome.tally)
    + "Result: {verdict_text(outcome.verdict, outcome.ended)}\n"
}
