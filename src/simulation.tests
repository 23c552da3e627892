import ./catalog { Catalog, Entry }
import ./dig { Dig }
import ./links
import ./samples { answer_with, find }
import ./settings { Percent }

type Tablets = Int where 1 <= it <= 4
type Finds = Int where 2 <= it <= 40
type Links = Int where 0 <= it <= 20

fn run(settings: Settings) -> Outcome {
  Simulation.new(settings).run((_, _) => {})
}

// The audit remembers a find that was already given the provisional number T1-1.
pub fn with_reused_number(settings: Settings) -> Simulation {
  var simulation = Simulation.new(settings)
  simulation.audit.check_receipt(NoteId { tablet: 1, line: 1 }, :find("an earlier find"))
  simulation
}

// The last tablet never comes into range, although the run waits for it.
pub fn with_lost_tablet(settings: Settings) -> Simulation {
  var simulation = Simulation.new(settings)
  simulation.weather = Weather.new(Settings { ..settings, stranded: 1 })
  simulation
}

// The ledger is in the order of arrival, so an early link names a find that isn't above it.
fn count_early_links(ledger: [Entry]) -> Int {
  var arrived = Set<NoteId>(), early = 0
  for entry in ledger {
    match entry.note.content {
      :find(_) => arrived.add(entry.note.id)
      :link(link) => if not (arrived.has(link.from) and arrived.has(link.to)) { early += 1 }
    }
  }

  early
}

// Checks the end of a run without the audit's help.
fn expect_complete(settings: Settings) {
  outcome = run(settings)
  expect outcome.verdict == :settled
  expect outcome.ended > settings.duration and outcome.site.registrar is not none

  ledger = outcome.site.ledger
  expect ledger.filter_map(entry => entry.number) == List.filled_by(settings.finds, i => i + 1)
  expect ledger.size == settings.finds + settings.links
  expect (outcome.tally.finds, outcome.tally.numbered) == (settings.finds, settings.finds)
  expect (outcome.tally.links, outcome.tally.resolved_links) == (settings.links, settings.links)
  expect outcome.tally.early_links == count_early_links(ledger)
  for id in 1..=settings.tablets { expect outcome.site.tablet(id)?.catalog.entries == ledger }
}

test "every find is numbered, and every tablet ends with the same catalog" (
  seed: Int,
  tablets: Tablets,
  finds: Finds,
  link_count: Links,
  loss: Percent,
  repeat: Percent,
  delay_seconds: u8,
  crashes: u8,
) {
  delay = 1s * delay_seconds
  expect_complete(Settings {
    seed,
    tablets,
    finds,
    links: link_count,
    loss,
    repeat,
    delay,
    crashes,
  })
}

test "a dig with no finds settles" { expect_complete(Settings { finds: 0, links: 0 }) }

test "more notes at once than one message holds" {
  expect_complete(Settings { finds: 600, links: 100, duration: 0s })
}

test "a seed repeats its run, and another seed gives another" {
  ledger = run(Settings { seed: 7 }).site.ledger
  expect run(Settings { seed: 7 }).site.ledger == ledger
  expect run(Settings { seed: 8 }).site.ledger != ledger
}

test "a network that loses everything until evening, or repeats everything hours late" {
  expect_complete(Settings { loss: 100, duration: 8h })
  expect_complete(Settings { loss: 0, repeat: 100, delay: 2h })
}

test "the faults really happen, and every message is accounted for" {
  Outcome { tally, site, .. } = run(Settings {})
  expect tally.lost > 0 and tally.repeated > 0 and tally.outages == 3
  expect tally.crashes > 0
  expect tally.sent + tally.repeated == tally.lost + tally.delivered + site.network.in_flight.size
}

test "a crash may keep none, some or all of a write, in each file" {
  var kept = Set<(Text, Int)>()
  for seed in 1..=30 {
    // Tablet 1 has two lines and two entries to save, and the registrar has two entries.
    var dig = Dig {}
    for _ in 0..2 { _ = dig.record(1, :find("saved")) }
    dig.fetch(1)
    for _ in 0..2 {
      dig.site.write(1, :find("later"))
      _ = dig.record(2, :find("later"))
    }

    dig.upload(2)

    var simulation = Simulation.new(Settings { seed })
    simulation.site = dig.site
    simulation.crash(:registrar)
    simulation.crash(:tablet(1))
    disk = simulation.site.stations[1].disk
    kept.add(("ledger", simulation.site.ledger.size - 2))
    kept.add(("lines", disk.lines.size - 2))
    kept.add(("entries", disk.entries.size))
  }

  for file in ["ledger", "lines", "entries"] {
    for count in 0..=2 { expect kept.has((file, count)) }
  }
}

test "every node crashes, only during the digging, and nothing reaches one that's down or away" {
  settings = Settings { seed: each(1..=5), finds: 300, duration: 1m, crashes: 60, outages: 6 }
  var crashed = Set<Node>(), down = Set<Node>(), away = Map<TabletId, Duration>()
  _ = Simulation.new(settings).run((time, happening) => match happening {
    :crashed(node, _) => {
      expect time <= settings.duration
      crashed.add(node)
      down.add(node)
    }
    :restarted(node) => _ = down.swap_remove(node)
    :out_of_range(id, until) => away[id] = max(until, away.get(id) else 0s)
    :delivered(:request(_, _, _)) => expect not down.has(:registrar)
    :delivered(:answer(id, _, _)) =>
      expect not down.has(:tablet(id)) and time >= (away.get(id) else 0s)
    else => {}
  })

  expect crashed.size == settings.tablets + 1
}

test "just the links to a stranded tablet's finds stay pending" {
  outcome = run(Settings { seed: each(1..=10), finds: 40, links: 60, stranded: 1 })
  expect outcome.verdict == :settled
  expect outcome.site.tablet(3)?.catalog.entries == []

  catalog = Catalog.restore(outcome.site.ledger)
  var pending = 0
  for entry in catalog.entries {
    :link(link) = entry.note.content else continue
    status = links.status(catalog, link)
    if [link.from, link.to].first_where(end => end.tablet == 3) is some(stranded) {
      expect status == :waiting(stranded)
      pending += 1
    } else {
      expect status is :resolved(_, _)
    }
  }

  expect pending > 0
}

test "a busy dig whose nodes keep crashing in the middle of writes" {
  settings = Settings { seed: each(1..=5), finds: 300, links: 100, duration: 1m, crashes: 60 }
  expect_complete(settings)
  tally = run(settings).tally
  expect tally.interrupted_writes >= 5 and tally.early_links > 0
}

test "most ordinary runs have a link that arrives before its find" {
  early = List.filled_by(20, seed => run(Settings { seed }).tally.early_links)
  expect early.count(count => count > 0) > 10
}

type End = first | second

test "links wait for their first find, their second or both, and then resolve" {
  // For each link, the ends that it was seen waiting for, in order.
  var waits = Map<NoteId, List<End>>(), resolved = Set<NoteId>(), numbers = Map<NoteId, Int>()
  settings = Settings {
    seed: each(1..=5),
    tablets: 5,
    finds: 60,
    links: 200,
    outages: 10,
    loss: 90,
  }

  _ = Simulation.new(settings).run((_, happening) => {
    if happening is :numbered(id, number) { numbers[id] = number }
    :link_changed(id, link, status) = happening else return
    expect not resolved.has(id)
    edit ends = waits.get_or_insert(id, [])
    match status {
      :waiting(missing) => {
        expect not numbers.has(missing) and [link.from, link.to].has(missing)
        ends.push(if missing == link.from { :first } else { :second })
      }
      :resolved(from, to) => {
        expect (from, to) == (numbers[link.from], numbers[link.to])
        resolved.add(id)
      }
      :names_link(_) | :names_taken_back(_) => panic("a run has no dead ends")
    }
  })

  expect resolved.size == settings.links
  expected: List<List<End>> = [[], [:first], [:second], [:first, :second]]
  expect Set.of(waits.values()) == Set.of(expected)
}

test "a run that breaks a rule is reported as failed" {
  expect with_reused_number(Settings { tablets: 1 }).run((_, _) => {}).verdict
    == :broken(Violation { rule: :own_provisional, note: NoteId { tablet: 1, line: 1 } })
}

test "the audit sees what the registrar announces, and what settled tablets hold" {
  // The audit knows of a find that no node has.
  ghost = find(3, 999)
  var simulation = Simulation.new(Settings {})
  simulation.audit.check_receipt(ghost.id, ghost.content)
  expect simulation.run((_, _) => {}).verdict
    == :broken(Violation { rule: :complete, note: ghost.id })

  answer = answer_with(ghost, 1)
  simulation.audit.check_answer(answer, answer.entries)
  expect simulation.run((_, _) => {}).verdict is :broken(Violation { rule: :one_find, .. })
}

test "a run doesn't end while a node is down, or a note is still to be written" {
  seed = each(1..=100)
  expect_complete(Settings { seed, tablets: 1, finds: 2, links: 1, duration: 1s, crashes: 2 })
  expect_complete(Settings { seed, tablets: 1, finds: 0, links: 0, duration: 1s, crashes: 2 })
}

test "a run doesn't end while a delayed message is still to land" {
  expect run(Settings { loss: 0, delay: 2h }).ended > 1h
}

test "a run that can't settle ends, and is reported as failed" {
  expect with_lost_tablet(Settings {}).run((_, _) => {}).verdict == :never_settled
}
