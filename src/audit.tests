// The real nodes never break a rule, so these tests show the audit some that do.
import ./notes { Note }
import ./samples { answer_with, catalog_of, find, id, joins, link }

fn Audit.announce(edit self, take note: Note, number: Number?) {
  answer = answer_with(note, number)
  @check_answer(answer, answer.entries)
}

// Tablets 1 and 2 each have a find, and the first has been announced as number 1.
fn audit_so_far() -> Audit {
  var audit = Audit.new()
  for note in [find(1, 1), find(2, 1)] { audit.check_receipt(note.id, note.content) }
  audit.announce(find(1, 1), 1)
  audit
}

test "it catches a reused provisional number" {
  var audit = audit_so_far()
  expect audit.check_receipt(id(1, 1), :find("shard")) fails Violation {
    rule: :own_provisional,
    ..,
  }
}

test "it catches an answer that isn't on disk" {
  var audit = audit_so_far()
  answer = answer_with(find(1, 1), 1)
  ledger: List<Entry> = each([], [Entry { note: find(2, 1), number: 1 }])
  expect audit.check_answer(answer, ledger) fails Violation { rule: :saved_first, .. }
}

test "it catches a changed find, a second number and a shared number" {
  var audit = audit_so_far()
  expect audit.announce(find(1, 1), 1) succeeds
  expect audit.announce(find(1, 1, "coin"), 1) fails Violation { rule: :same_note, .. }
  expect audit.announce(find(1, 1), 2) fails Violation { rule: :one_number, .. }
  expect audit.announce(find(2, 1), 1) fails Violation { rule: :one_find, .. }
}

test "it catches a settled tablet that lacks a find or has other numbers" {
  var audit = audit_so_far()
  expect audit.check_settled(catalog_of([find(1, 1)]), 1) succeeds
  expect audit.check_settled(catalog_of([find(1, 1)]), 2) fails Violation { rule: :complete, .. }

  audit.announce(find(2, 1), 2)
  expect audit.check_settled(catalog_of([find(1, 1), find(2, 1)]), 2) succeeds
  expect audit.check_settled(catalog_of([find(2, 1), find(1, 1)]), 2) fails Violation {
    rule: :same_mapping,
    ..,
  }
}

test "it catches a link that resolves to a find that never turned up" {
  var audit = audit_so_far()
  joined = link(1, 2, id(1, 1), id(3, 1))
  audit.check_receipt(joined.id, joined.content)
  expect audit.check_settled(catalog_of([find(1, 1), joined]), 1) succeeds
  expect audit.check_settled(catalog_of([find(1, 1), joined, find(3, 1)]), 1) fails Violation {
    rule: :right_link,
    ..,
  }
}

test "a link's status has to name a find that's missing, or both finds' own numbers" {
  var audit = audit_so_far()
  joined = joins(id(1, 1), id(2, 1))
  expect audit.agrees(joined, :waiting(id(2, 1)))
  for wrong in [id(1, 1), id(3, 1)] { expect not audit.agrees(joined, :waiting(wrong)) }

  audit.announce(find(2, 1), 2)
  expect audit.agrees(joined, :resolved(1, 2))
  for (from, to) in [(2, 1), (1, 1), (2, 2)] {
    expect not audit.agrees(joined, :resolved(from, to))
  }
}
