// The two messages. Each makes sense alone, so either may be lost, delayed or repeated.
import ./catalog { Entry }
import ./nodes { Node }
import ./notes { Note, TabletId }

// These keep one message small. Whatever doesn't fit goes in the next exchange.
pub const max_upload_notes = 32
pub const max_answer_entries = 256

// A tablet uploads its notes, if it has any, and asks for the catalog after the entries it has.
pub data Request { tablet: TabletId, have: Size, notes: List<Note> }

// Part of the catalog, from position `start`. There's no other receipt: a tablet knows that a note
// has arrived when it sees it in the catalog.
pub data Answer { tablet: TabletId, start: Size, entries: List<Entry>, has_more: Bool }

pub type Message = request(Request) | answer(Answer)

pub fn Message.receiver(self) -> Node {
  match self {
    :request(_) => :registrar
    :answer(answer) => :tablet(answer.tablet)
  }
}

pub spec fn is_excerpt(answer: Answer, entries: [Entry]) -> Bool {
  answer.start + answer.entries.size <= entries.size
    and every i, entry in answer.entries { entries[answer.start + i] == entry }
}

// An answer without its entries. The catalog keeps those for good, so this is all that it takes to
// remember one.
pub data Stub { tablet: TabletId, start: Size, size: Size, has_more: Bool }

pub fn Answer.stub(self) -> Stub {
  Stub { tablet: @tablet, start: @start, size: @entries.size, has_more: @has_more }
}

pub fn Stub.fits(self, entries: [Entry]) -> Bool { @start + @size <= entries.size }

pub fn Stub.answer(self, entries: [Entry]) -> Answer {
  require @fits(entries)

  claim is_excerpt(result, entries)

  Answer {
    tablet: @tablet,
    start: @start,
    entries: entries[@start..@start + @size],
    has_more: @has_more,
  }
}

// A stub gives back the answer just as it was sent, however the catalog has grown since.
pub proof fn stub_restores(answer: Answer, earlier: [Entry], later: [Entry]) {
  require is_excerpt(answer, earlier), earlier.is_prefix_of(later)

  claim answer.stub().answer(later) == answer
}
