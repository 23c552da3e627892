// The things that happen in a run, and a count of them.
import ./catalog { Number }
import ./links
import ./messages { Message }
import ./nodes { Node }
import ./notes { Link, Note, NoteId, TabletId }

// What a message is about, without its contents.
pub type Envelope =
  | request(tablet: TabletId, have: Size, notes: Size)
  | answer(tablet: TabletId, start: Size, entries: Size)

pub fn Envelope.of(message: Message) -> Envelope {
  match message {
    :request(request) => :request(request.tablet, request.have, request.notes.size)
    :answer(answer) => :answer(answer.tablet, answer.start, answer.entries.size)
  }
}

pub fn Envelope.tablet(self) -> TabletId {
  match self {
    :request(tablet, _, _) | :answer(tablet, _, _) => tablet
  }
}

pub type Happening =
  | noted(Note)
  | numbered(NoteId, Number)
  | early_link(NoteId)  // it reached the registrar before a find that it names
  | link_changed(NoteId, Link, links.Status)
  | sent(Envelope)
  | lost(Envelope)
  | repeated(Envelope)
  | delivered(Envelope)
  | out_of_range(TabletId, until: Duration)
  | crashed(Node, was_writing: Bool)
  | restarted(Node)

pub data Tally {
  finds: Int = 0,
  numbered: Int = 0,
  links: Int = 0,
  early_links: Int = 0,
  resolved_links: Int = 0,
  sent: Int = 0,
  lost: Int = 0,
  repeated: Int = 0,
  delivered: Int = 0,
  outages: Int = 0,
  crashes: Int = 0,
  interrupted_writes: Int = 0,
}

pub fn Tally.count(edit self, happening: Happening) {
  match happening {
    :noted(note) => if note.content is :find(_) { @finds += 1 } else { @links += 1 }
    :numbered(_, _) => @numbered += 1
    :early_link(_) => @early_links += 1
    :link_changed(_, _, status) => if status is :resolved(_, _) { @resolved_links += 1 }
    :sent(_) => @sent += 1
    :lost(_) => @lost += 1
    :repeated(_) => @repeated += 1
    :delivered(_) => @delivered += 1
    :out_of_range(_, _) => @outages += 1
    :crashed(_, was_writing) => {
      @crashes += 1
      if was_writing { @interrupted_writes += 1 }
    }
    :restarted(_) => {}
  }
}
