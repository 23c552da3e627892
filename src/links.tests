import ./samples { find, id, joins, link }

test "a link waits for its own find, and not for one with a similar label" {
  wanted = joins(id(1, 1), id(2, 11))
  var catalog = Catalog.new()
  expect status(catalog, wanted) == :waiting(id(1, 1))

  catalog.enter(find(1, 1))
  for lookalike in [find(3, 11), find(2, 1), find(21, 1), find(11, 2)] {
    catalog.enter(lookalike)
    expect status(catalog, wanted) == :waiting(id(2, 11))
  }

  catalog.enter(find(2, 11))
  expect status(catalog, wanted) == :resolved(1, 6)
}

test "a link waits for its first find as well as its second" {
  var catalog = Catalog.new()
  catalog.enter(find(2, 1))
  expect status(catalog, joins(id(1, 1), id(2, 1))) == :waiting(id(1, 1))

  catalog.enter(find(1, 1))
  expect status(catalog, joins(id(1, 1), id(2, 1))) == :resolved(2, 1)
}

test "a link to a line that holds no find stays pending" {
  var catalog = Catalog.new()
  catalog.enter(find(1, 1))
  catalog.enter(link(2, 1, id(1, 1), id(3, 1)))
  expect status(catalog, joins(id(1, 1), id(2, 1))) == :waiting(id(2, 1))
}
