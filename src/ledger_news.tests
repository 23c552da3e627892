import ./samples { catalog_of, find, id, joins, link }

test "a link that comes before both its finds waits for each in turn" {
  var catalog = Catalog.new(), news = LedgerNews.new()
  joined = joins(id(1, 1), id(2, 1))
  catalog.enter(link(3, 1, joined.from, joined.to))
  expect news.catch_up(catalog)
    == [:early_link(id(3, 1)), :link_changed(id(3, 1), joined, :waiting(id(1, 1)))]
  expect news.catch_up(catalog) == []

  catalog.enter(find(1, 1))
  expect news.catch_up(catalog)
    == [:numbered(id(1, 1), 1), :link_changed(id(3, 1), joined, :waiting(id(2, 1)))]

  catalog.enter(find(2, 1))
  expect news.catch_up(catalog)
    == [:numbered(id(2, 1), 2), :link_changed(id(3, 1), joined, :resolved(1, 2))]
}

test "a link that comes before its find is early, although one write saves both" {
  var news = LedgerNews.new()
  catalog = catalog_of([find(1, 1), link(1, 2, id(1, 1), id(2, 1)), find(2, 1)])
  expect news.catch_up(catalog).has(:early_link(id(1, 2)))
}
