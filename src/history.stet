// The things that happen in a run, and a count of them.
import ./notes { TabletId }
import ./site { Message }

pub type Node = registrar | tablet(TabletId)

// What a message is about, without its contents.
pub type Envelope =
  | request(tablet: TabletId, have: Size, notes: Size)
  | answer(tablet: TabletId, start: Size, entries: Size)

pub fn Envelope.of(message: Message) -> Envelope {
  match message {
    :request(request) => :request(request.tablet, request.have, request.notes.size)
    :answer(answer) => :answer(answer.tablet, answer.start, answer.entries.size)
  }
}

pub fn Envelope.tablet(self) -> TabletId {
  match self {
    :request(tablet, _, _) | :answer(tablet, _, _) => tablet
  }
}

pub type Happening =
  | sent(Envelope)
  | lost(Envelope)
  | repeated(Envelope)
  | delivered(Envelope)
  | out_of_range(TabletId, until: Duration)
  | crashed(Node, was_writing: Bool)
  | restarted(Node)

pub data Tally {
  sent: Int = 0,
  lost: Int = 0,
  repeated: Int = 0,
  delivered: Int = 0,
  outages: Int = 0,
  crashes: Int = 0,
  interrupted_writes: Int = 0,
}

pub fn Tally.count(edit self, happening: Happening) {
  match happening {
    :sent(_) => @sent += 1
    :lost(_) => @lost += 1
    :repeated(_) => @repeated += 1
    :delivered(_) => @delivered += 1
    :out_of_range(_, _) => @outages += 1
    :crashed(_, was_writing) => {
      @crashes += 1
      if was_writing { @interrupted_writes += 1 }
    }
    :restarted(_) => {}
  }
}
