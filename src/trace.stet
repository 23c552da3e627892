// Puts each thing that happens in a random run into a line of words.
import ./history { Happening }
import ./words {
  clock, crash_text, envelope_text, link_text, permanent, restart_text, saved_text, status_text,
}

pub fn line(time: Duration, happening: Happening) -> Text {
  "{clock(time).pad_start(9)}  {happening_text(happening)}\n"
}

fn happening_text(happening: Happening) -> Text {
  match happening {
    :noted(note) => saved_text(note)
    :numbered(id, number) => "registrar saved find {id} as {permanent(number)}"
    :early_link(id) => "registrar got link {id} before its find"
    :link_changed(id, link, status) => "link {id}, {link_text(link)}: {status_text(link, status)}"
    :sent(envelope) => "  sent       {envelope_text(envelope)}"
    :lost(envelope) => "  lost       {envelope_text(envelope)}"
    :repeated(envelope) => "  repeated   {envelope_text(envelope)}"
    :delivered(envelope) => "  delivered  {envelope_text(envelope)}"
    :out_of_range(id, until) => "T{id} is out of range until {clock(until)}"
    :crashed(node, was_writing) => crash_text(node, was_writing)
    :restarted(node) => restart_text(node)
  }
}

test line {
  1500ms, :lost(:request(2, 5, 1)) => " 0:01.500    lost       T2 -> registrar: 1 note, has 5\n"
  0s, :sent(:answer(2, 5, 3))      => " 0:00.000    sent       registrar -> T2: 3 entries after 5\n"
  10m, :crashed(:registrar, true)  => "10:00.000  registrar crashed in the middle of a write\n"
}
