// The two messages. Each makes sense alone, so either may be lost, delayed or repeated.
import ./catalog { Entry }
import ./notes { Note, TabletId }

// These keep one message small. Whatever doesn't fit goes in the next exchange.
pub const max_upload_notes = 32
pub const max_answer_entries = 256

// A tablet uploads its notes, if it has any, and asks for the catalog after the entries it has.
pub data Request { tablet: TabletId, have: Size, notes: List<Note> }

// Part of the catalog, from position `start`. There's no other receipt: a tablet knows that a note
// has arrived when it sees it in the catalog.
pub data Answer { tablet: TabletId, start: Size, entries: List<Entry>, has_more: Bool }

pub spec fn is_excerpt(answer: Answer, entries: [Entry]) -> Bool {
  answer.start + answer.entries.size <= entries.size
    and every i, entry in answer.entries { entries[answer.start + i] == entry }
}
