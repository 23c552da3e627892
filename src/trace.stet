// Puts each thing that happens into a line of words.
import ./history { Envelope, Happening, Node }
import ./notes { Note }
import ./report { clock, label_text, link_text, permanent, status_text }

pub fn line(time: Duration, happening: Happening) -> Text {
  "{clock(time).pad_start(9)}  {happening_text(happening)}\n"
}

pub fn happening_text(happening: Happening) -> Text {
  match happening {
    :noted(note) => "T{note.id.tablet} saved {note_text(note)}"
    :numbered(id, number) => "registrar saved find {id} as {permanent(number)}"
    :early_link(id) => "registrar got link {id} before its find"
    :link_changed(id, link, status) => "link {id}, {link_text(link)}: {status_text(link, status)}"
    :sent(envelope) => "  sent       {envelope_text(envelope)}"
    :lost(envelope) => "  lost       {envelope_text(envelope)}"
    :repeated(envelope) => "  repeated   {envelope_text(envelope)}"
    :delivered(envelope) => "  delivered  {envelope_text(envelope)}"
    :out_of_range(id, until) => "T{id} is out of range until {clock(until)}"
    :crashed(node, true) => "{node_text(node)} crashed in the middle of a write"
    :crashed(node, false) => "{node_text(node)} crashed"
    :restarted(node) => "{node_text(node)} restarted"
  }
}

pub fn note_text(note: Note) -> Text {
  match note.content {
    :find(label) => "find {note.id}, {label_text(label)}"
    :link(link) => "link {note.id}, {link_text(link)}"
  }
}

pub fn node_text(node: Node) -> Text {
  match node {
    :registrar => "registrar"
    :tablet(id) => "T{id}"
  }
}

pub fn envelope_text(envelope: Envelope) -> Text {
  match envelope {
    :request(id, have, notes) =>
      "T{id} -> registrar: {notes.with_noun("note", "notes")}, has {have}"
    :answer(id, start, entries) => {
      "registrar -> T{id}: {entries.with_noun("entry", "entries")} after {start}"
    }
  }
}

test line {
  1500ms, :lost(:request(2, 5, 1)) => " 0:01.500    lost       T2 -> registrar: 1 note, has 5\n"
  0s, :sent(:answer(2, 5, 3))      => " 0:00.000    sent       registrar -> T2: 3 entries after 5\n"
  10m, :crashed(:registrar, true)  => "10:00.000  registrar crashed in the middle of a write\n"
}
