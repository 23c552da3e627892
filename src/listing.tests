import ./samples { catalog_of, find, id, link }

test "a catalog shows each find's numbers, and which links are pending" {
  catalog = catalog_of([
    find(2, 1, "coin 1"),
    link(2, 2, id(2, 1), id(3, 1)),
    link(2, 3, id(1, 10), id(2, 1)),
    find(1, 10, "shard 2"),
  ])

  expect catalog_text(catalog) == """
    Finds
      #1  T2-1   coin 1
      #2  T1-10  shard 2

    Links
      T2-2:  T2-1 joins T3-1   PENDING, waiting for T3-1
      T2-3:  T1-10 joins T2-1  #2 joins #1


    """
}
