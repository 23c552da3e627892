import ./samples { find, id, joins }

test "a find has no provisional number until it's saved" {
  var notebook = Notebook.open(2, [])
  notebook.write(:find("coin"))
  expect notebook.standing_after(0) == []
  expect notebook.unsaved() == [:find("coin")]

  notebook.mark_saved()
  expect notebook.standing_after(0) == [find(2, 1, "coin")]
  expect notebook.unsaved() == []
}

test "provisional numbers carry on after a restart" {
  var notebook = Notebook.open(2, [:find("coin")])
  notebook.write(:find("bead"))
  notebook.write(:find("nail"))
  notebook.mark_saved()
  expect notebook.standing_batch(0, 2) == [find(2, 1, "coin"), find(2, 2, "bead")]
  expect notebook.standing_batch(2, 2) == [find(2, 3, "nail")]
}

test "a link may name any other tablet's find, but only saved finds of its own" {
  var notebook = Notebook.open(1, [:find("shard")])
  notebook.write(:link(joins(id(1, 1), id(2, 99))))
  notebook.mark_saved()
  notebook.write(:find("shard"))

  expect notebook.write(:link(joins(id(2, 1), id(2, 1)))) fails :links_to_itself
  for line in [2, 3, 4] {
    wrong = id(1, line)
    for link in [joins(id(1, 1), wrong), joins(wrong, id(2, 1))] {
      expect notebook.write(:link(link)) fails :no_such_find(named) and named == wrong
    }
  }

  expect notebook.lines.size == 3
}

test "a link may join two of the tablet's own finds, or two finds from elsewhere" {
  var notebook = Notebook.open(1, [:find("shard"), :find("shard")])
  link = each(joins(id(1, 2), id(1, 1)), joins(id(2, 1), id(3, 1)), joins(id(2, 5), id(1, 2)))
  notebook.write(:link(link))
  expect notebook.unsaved() == [:link(link)]
}

test "notes are taken back last first, and their lines aren't used again" {
  var notebook = Notebook.open(2, [:find("coin"), :find("bead"), :find("nail")])
  expect notebook.take_back() == find(2, 3, "nail")
  notebook.write(:find("pin"))
  notebook.mark_saved()
  expect notebook.standing_batch(1, 2) == [find(2, 2, "bead"), find(2, 4, "pin")]

  expect notebook.take_back() == find(2, 4, "pin")
  expect notebook.take_back() == find(2, 2, "bead")
  expect notebook.standing_after(0) == [find(2, 1, "coin")]
  expect notebook == Notebook.open(2, notebook.lines, Set.of([2, 3, 4]))
}

test "a link may not name a find of its own that was taken back" {
  var notebook = Notebook.open(1, [:find("jar"), :find("lid")])
  _ = notebook.take_back()
  link = each(joins(id(1, 1), id(1, 2)), joins(id(1, 2), id(2, 1)))
  expect notebook.write(:link(link)) fails :no_such_find(named) and named == id(1, 2)

  notebook.write(:link(joins(id(1, 1), id(2, 2))))
}
