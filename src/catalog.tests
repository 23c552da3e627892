import ./samples { catalog_of, find, id, link }

test "finds are numbered in order of arrival, and links take no number" {
  catalog = catalog_of([find(2, 1), link(2, 2, id(2, 1), id(1, 1)), find(1, 1)])
  expect catalog.number_of(id(2, 1)) == 1
  expect catalog.number_of(id(2, 2)) is none
  expect catalog.number_of(id(1, 1)) == 2
  expect catalog.number_of(id(1, 2)) is none
}

type Small = Int where 1 <= it <= 3

test "a find's number is its place among first uploads" (uploads: List<(Small, Small)>) {
  var catalog = Catalog.new(), arrivals = List<NoteId>()
  for (tablet, line) in uploads {
    catalog.enter(find(tablet, line))
    arrivals.push_unique(id(tablet, line))
    for place, arrival in arrivals { expect catalog.number_of(arrival) == place + 1 }
  }

  expect catalog.entries.size == arrivals.size
}

test "a restored catalog keeps its numbers and carries on from the last" {
  var catalog = Catalog.restore(catalog_of([find(1, 1), find(2, 1)]).entries)
  catalog.enter(find(2, 1))
  catalog.enter(find(1, 2))
  expect catalog.entries.map(entry => entry.number) == [1, 2, 3]
}

test "an entry that repeats a find, or reuses, skips or lacks a number, is refused" {
  first = Entry { note: find(1, 1), number: 1 }
  second = each(
    Entry { note: find(1, 1), number: 2 },
    Entry { note: find(2, 1), number: 1 },
    Entry { note: find(2, 1), number: 3 },
    Entry { note: find(2, 1), number: none },
    Entry { note: link(2, 1, id(1, 1), id(3, 1)), number: 2 },
  )

  expect Catalog.restore([first, second]) fails Misfit { .. }
}
