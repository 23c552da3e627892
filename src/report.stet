// Puts a random run's outcome into words.
import ./catalog { Catalog }
import ./history { Tally }
import ./listing { catalog_text, section }
import ./simulation { Outcome, Verdict }
import ./site { Site }
import ./words { clock }

pub fn verdict_text(verdict: Verdict, ended: Duration) -> Text {
  match verdict {
    :settled => "settled by {clock(ended)}, and every rule held"
    :never_settled => "FAILED: still not settled at {clock(ended)}"
    :broken(violation) => "FAILED at {clock(ended)}: {violation.note} {violation.rule.broken}"
  }
}

fn tablets_text(site: Site) -> Text {
  rows: List<List<Text>> = site.stations.map((id, station) => {
    tablet = station.running else return ["T{id}", "down"]
    waiting = tablet.notebook.standing.size - tablet.entered
    [
      "T{id}",
      "has {tablet.catalog.entries.size.with_commas()} of {site.ledger.size.with_noun("entry", "entries")}",
      "{waiting.with_noun("note", "notes")} still to upload",
    ]
  })

  section("Tablets", rows)
}

fn tally_text(tally: Tally) -> Text {
  "Finds: {tally.finds} recorded, {tally.numbered} numbered\n"
    + "Links: {tally.links} noted, {tally.resolved_links} resolved, "
    + "{tally.early_links} reached the registrar before their find\n"
    + "Messages: {tally.sent} sent, {tally.lost} lost, {tally.repeated} repeated\n"
    + "Outages: {tally.outages}\n"
    + "Crashes: {tally.crashes}, of which {tally.interrupted_writes} cut a write short\n"
}

// The catalog that's shown is the one on the registrar's disk.
pub fn outcome_text(outcome: Outcome) -> Text {
  catalog = Catalog.restore(outcome.site.ledger) catch _ { panic("a site's ledger is sound") }
  catalog_text(catalog)
    + tablets_text(outcome.site)
    + tally_text(outcome.tally)
    + "Result: {verdict_text(outcome.verdict, outcome.ended)}\n"
}
