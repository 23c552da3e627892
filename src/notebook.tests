import ./samples { find, id, joins }

test "a find has no provisional number until it's saved" {
  var notebook = Notebook.open(2, [])
  notebook.write(:find("coin"))
  expect notebook.saved_notes(0, 9) == []
  expect notebook.unsaved() == [:find("coin")]

  notebook.mark_saved()
  expect notebook.saved_notes(0, 9) == [find(2, 1, "coin")]
  expect notebook.unsaved() == []
}

test "provisional numbers carry on after a restart" {
  var notebook = Notebook.open(2, [:find("coin")])
  notebook.write(:find("bead"))
  notebook.write(:find("nail"))
  notebook.mark_saved()
  expect notebook.saved_notes(0, 2) == [find(2, 1, "coin"), find(2, 2, "bead")]
  expect notebook.saved_notes(2, 2) == [find(2, 3, "nail")]
}

test "a link may name any other tablet's find, but only saved finds of its own" {
  var notebook = Notebook.open(1, [:find("shard")])
  notebook.write(:link(joins(id(1, 1), id(2, 99))))
  notebook.mark_saved()
  notebook.write(:find("shard"))

  expect notebook.write(:link(joins(id(2, 1), id(2, 1)))) fails :links_to_itself
  for line in [2, 3, 4] {
    expect notebook.write(:link(joins(id(1, 1), id(1, line)))) fails :no_such_find(_)
    expect notebook.write(:link(joins(id(1, line), id(2, 1)))) fails :no_such_find(_)
  }

  expect notebook.lines.size == 3
}
