// The words that a report, a trace and a script have in common.
import unicode
import ./catalog { Number }
import ./history { Envelope }
import ./links
import ./nodes { Node }
import ./notes { Link, Note }

pub fn permanent(number: Number) -> Text { "#{number}" }

// A label just as a table shows it, with U+FFFD for each control character. That isn't quite what
// printf.replace_control_chars gives, since a table leaves out the invisible direction marks.
fn label_text(label: Text) -> Text { unicode.format_table([[label]], []).trim_suffix("\n") }

pub fn link_text(link: Link) -> Text { "{link.from} {link.relation.words} {link.to}" }

pub fn status_text(link: Link, status: links.Status) -> Text {
  match status {
    :waiting(missing) => "PENDING, waiting for {missing}"
    :names_link(end) => "PENDING, but {end} is a link"
    :names_taken_back(end) => "PENDING, but {end} was taken back"
    :resolved(from, to) => "{permanent(from)} {link.relation.words} {permanent(to)}"
  }
}

pub fn note_text(note: Note) -> Text {
  match note.content {
    :find(label) => "find {note.id}, {label_text(label)}"
    :link(link) => "link {note.id}, {link_text(link)}"
  }
}

pub fn saved_text(note: Note) -> Text { "T{note.id.tablet} saved {note_text(note)}" }

pub fn node_text(node: Node) -> Text {
  match node {
    :registrar => "registrar"
    :tablet(id) => "T{id}"
  }
}

pub fn crash_text(node: Node, was_writing: Bool) -> Text {
  "{node_text(node)} crashed" + if was_writing { " in the middle of a write" } else { "" }
}

pub fn restart_text(node: Node) -> Text { "{node_text(node)} restarted" }

pub fn envelope_text(envelope: Envelope) -> Text {
  match envelope {
    :request(id, have, notes) =>
      "T{id} -> registrar: {notes.with_noun("note", "notes")}, has {have}"
    :answer(id, start, entries) => {
      "registrar -> T{id}: {entries.with_noun("entry", "entries")} after {start}"
    }
  }
}

pub fn clock(time: Duration) -> Text {
  "{time.seconds() / 60}:{(time.seconds() % 60).zero_pad(2)}.{(time.ms() % 1000).zero_pad(3)}"
}
