type Tablets = Int where 1 <= it <= 4
type Finds = Int where 2 <= it <= 40
type Links = Int where 0 <= it <= 20

// Checks the end of a run without the audit's help.
fn expect_complete(settings: Settings) {
  outcome = run(settings)
  expect outcome.verdict == :settled

  ledger = outcome.site.ledger
  expect ledger.filter_map(entry => entry.number) == List.filled_by(settings.finds, i => i + 1)
  expect ledger.size == settings.finds + settings.links
  for id in 1..=settings.tablets { expect outcome.site.tablet(id)?.catalog.entries == ledger }
}

test "every find is numbered, and every tablet ends with the same catalog" (
  seed: Int,
  tablets: Tablets,
  finds: Finds,
  links: Links,
) {
  expect_complete(Settings { seed, tablets, finds, links })
}

test "a dig with no finds settles" { expect_complete(Settings { finds: 0, links: 0 }) }

test "more notes at once than one message holds" {
  expect_complete(Settings { finds: 600, links: 100, duration: 0s })
}

test "a seed repeats its run, and another seed gives another" {
  ledger = run(Settings { seed: 7 }).site.ledger
  expect run(Settings { seed: 7 }).site.ledger == ledger
  expect run(Settings { seed: 8 }).site.ledger != ledger
}
