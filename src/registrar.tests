import ./notes { Note }
import ./samples { find }

fn upload(take note: Note) -> Request { Request { tablet: note.id.tablet, have: 0, notes: [note] } }

test "no answer leaves until the assignment is saved, even to a repeated request" {
  var registrar = Registrar.start([])
  for _ in 0..2 {
    registrar.receive(upload(find(1, 1)))
    expect registrar.take_answers() == []
  }

  assigned = Entry { note: find(1, 1), number: 1 }
  expect registrar.unsaved() == [assigned]

  registrar.mark_saved()
  expected = Answer { tablet: 1, start: 0, entries: [assigned], has_more: false }
  expect registrar.take_answers() == [expected, expected]
  expect registrar.take_answers() == []
}

test "a crash between saving and answering doesn't change the number" {
  var registrar = Registrar.start([])
  registrar.receive(upload(find(1, 1)))
  disk = copy registrar.unsaved()

  var restarted = Registrar.start(disk)
  restarted.receive(upload(find(2, 1)))
  restarted.receive(upload(find(1, 1)))
  restarted.mark_saved()
  expect restarted.take_answers()[1].entries
    == [Entry { note: find(1, 1), number: 1 }, Entry { note: find(2, 1), number: 2 }]
}

test "a long catalog is sent a page at a time" {
  var registrar = Registrar.start([])
  registrar.receive(Request { tablet: 1, have: 0, notes: List.filled_by(300, i => find(1, i + 1)) })
  registrar.mark_saved()
  for have in [43, 44, 256, 300] { registrar.receive(Request { tablet: 2, have, notes: [] }) }

  expect registrar.take_answers().map(page => (page.start, page.entries.size, page.has_more))
    == [(0, 256, true), (43, 256, true), (44, 256, false), (256, 44, false), (300, 0, false)]
}

test "a request from a tablet that's ahead of the registrar is refused" {
  var registrar = Registrar.start([])
  expect registrar.receive(Request {
    tablet: 4,
    have: 1,
    notes: [find(4, 1)],
  }) fails TabletIsAhead { tablet: 4 }

  expect registrar.catalog.entries == []
}
