// Plays a script's steps on a site, with no clock and no chance.
import ./history { Envelope }
import ./listing { catalog_text }
import ./messages { Stub }
import ./network { PacketId }
import ./nodes { Node }
import ./notebook
import ./notes { Content, TabletId }
import ./script { Script, Step }
import ./settling
import ./site { Site, keeps_saved }
import ./station { is_idle }
import ./tablet { UndoRefusal }
import ./words { crash_text, envelope_text, node_text, note_text, restart_text, saved_text }

// A tablet's timer decides nothing in a script, so any time will do.
const now = 0s

// Why a step can't be done.
pub type Refusal =
  | no_message(Text)
  | down(Node)
  | running(Node)
  | bad_link(notebook.Refusal)
  | bad_undo(TabletId, UndoRefusal)

pub fn Refusal.reason(self) -> Text {
  match self {
    :no_message(name) => "no message {name}"
    :down(node) => "{node_text(node)} is down"
    :running(node) => "{node_text(node)} is running"
    :bad_link(:links_to_itself) => "a find can't link to itself"
    :bad_link(:no_such_find(id)) => "{id} isn't a find"
    :bad_undo(id, :nothing_to_undo) => "T{id} has nothing to undo"
    :bad_undo(_, :already_sent(note)) => "{note} has been sent"
  }
}

// A message that may be delivered again.
data Sent { receiver: Node, kept: Kept }

// A request stays in flight, and copies of it are delivered. Keeping every answer whole as well
// could take gigabytes.
type Kept = request(PacketId) | answer(Stub)

pub type Player { site: Site, messages: Map<Text, Sent> = Map() }
  // Each step saves what it changes, so all that a node can show is on its disk.
  claim every _, station in @site.stations { station.running is none or is_idle(station) }
  claim settling.is_registrar_saved(@site)

  // Each message is filed with its true receiver, and each request is still in flight.
  claim every _, sent in @messages {
    match sent.kept {
      :request(packet) =>
        sent.receiver == :registrar and @site.network.in_flight.get(packet) is some(:request(_))
      :answer(stub) => sent.receiver == :tablet(stub.tablet)
    }
  }

  // No step changes or loses a saved assignment or note.
  claim every method { keeps_saved(old @site, @site) }

pub fn Player.new(tablets: Size) -> Player { Player { site: Site.new(tablets) } }

// Plays a whole script on a new site, and passes `print` each step's output.
pub fn play_script<E>(script: Script, print: fn(Str) fails E) {
  var player = Player.new(script.tablets)
  for (line, step) in script.steps { print(player.play_line(line, step)) }
}

// Plays the step on this line of the script, and returns what it prints.
pub fn Player.play_line(edit self, line: Int, step: Step) -> Text {
  @play(step) catch refusal { "line {line} refused: {refusal.reason()}\n" }
}

// The step hands this tablet an answer, or has it fetch one.
spec fn Player.reaches(self, step: Step, id: TabletId) -> Bool {
  match step {
    :deliver(name) | :deliver_cut(name, _) =>
      @messages.get(name) is some(sent) and sent.kept is :answer(stub) and stub.tablet == id
    :sync(synced) => synced == id
    :settle => true
    else => false
  }
}

fn Player.play(edit self, step: Step) -> Text {
  // A step that's refused, or a `show`, changes nothing.
  claim if fails or step is :show(_) { identical(self, old self) }

  // A tablet's catalog only grows when an answer reaches it.
  claim every id, before in old @site.stations {
    (old self).reaches(step, id) or @site.stations[id].disk.entries == before.disk.entries
  }

  // Only a tablet's own `undo` changes which of its notes are taken back.
  claim every id, before in old @site.stations {
    step == :undo(id) or @site.stations[id].disk.taken_back == before.disk.taken_back
  }

  match step {
    :write(id, content) => @write(id, content) + "\n"
    :undo(id) => @undo(id) + "\n"
    :send(id) => @send(id) + "\n"
    :deliver(name) => @deliver(name) + "\n"
    :deliver_cut(name, surviving) => @deliver_cut(name, surviving) + "\n"
    :crash(node) => @crash(node) + "\n"
    :restart(node) => @restart(node) + "\n"
    :sync(id) => @sync(id) + "\n"
    :settle => @settle() + "\n"
    :show(node) => @show(node)
  }
}

fn Player.refuse_if_down(self, node: Node) {
  if not @site.is_running(node) { fail Refusal.down(node) }
}

fn Player.write(edit self, id: TabletId, content: Content) -> Text {
  @refuse_if_down(:tablet(id))
  @site.write(id, content) catch reason { fail Refusal.bad_link(reason) }
  [note] = @site.save_tablet(id, now) else panic("all but this note was saved already")
  saved_text(note)
}

fn Player.undo(edit self, id: TabletId) -> Text {
  @refuse_if_down(:tablet(id))
  note = @site.undo(id) catch reason { fail Refusal.bad_undo(id, reason) }
  "T{id} took back {note_text(note)}"
}

fn Player.send(edit self, id: TabletId) -> Text {
  @refuse_if_down(:tablet(id))
  due = @site.running_tablet(id).due()
  @announce(@site.call(id, due) else panic("the tablet is due"))
}

// Gives a new message the next name.
fn Player.announce(edit self, packet: PacketId) -> Text {
  name = "m{@messages.size + 1}"
  envelope = Envelope.of(@site.network.in_flight[packet])
  receiver = @site.network.in_flight[packet].receiver()
  if @site.network.in_flight[packet] is :answer(answer) {
    @messages[name] = Sent { receiver, kept: :answer(answer.stub()) }
    @site.lose(packet)
  } else {
    @messages[name] = Sent { receiver, kept: :request(packet) }
  }

  "{name}: {envelope_text(envelope)}"
}

// Finds a message whose receiver is there to take it.
fn Player.deliverable(self, name: Str) -> Sent {
  sent = @messages.get(name) else fail Refusal.no_message(name)
  @refuse_if_down(sent.receiver)
  sent
}

// Puts a message in its receiver's memory, which has yet to save it.
fn hand_over(edit site: Site, sent: Sent) {
  packet = match sent.kept {
    :request(request) => site.repeat(request)
    :answer(stub) => site.repeat_answer(stub)
  }

  site.deliver(packet, now)
}

fn Player.deliver(edit self, name: Str) -> Text {
  sent = @deliverable(name)
  hand_over(edit @site, sent)
  match sent.receiver {
    :registrar => {
      @site.save_registrar()
      [answer] = @site.answer() else panic("only this request was waiting")
      @announce(answer)
    }
    :tablet(id) => {
      _ = @site.save_tablet(id, now)
      size_text(:tablet(id), @site.running_tablet(id).catalog.entries.size)
    }
  }
}

fn Player.deliver_cut(edit self, name: Str, surviving: Size) -> Text {
  sent = @deliverable(name)
  hand_over(edit @site, sent)

  // Only the receiver has anything unsaved, and it's about to go down.
  prove every id, station in @site.stations {
    sent.receiver == :tablet(id) or station.running is none or is_idle(station)
  }

  cut_power(edit @site, sent.receiver, surviving)
  crash_text(sent.receiver, was_writing: true)
}

fn Player.crash(edit self, node: Node) -> Text {
  @refuse_if_down(node)
  cut_power(edit @site, node, surviving: 0)
  crash_text(node, was_writing: false)
}

// Up to this many of the node's unsaved entries reach its disk.
fn cut_power(edit site: Site, node: Node, surviving: Size) {
  match node {
    :registrar => site.crash_registrar(surviving)
    :tablet(id) => site.crash_tablet(id, lines: 0, entries: surviving)
  }
}

fn Player.restart(edit self, node: Node) -> Text {
  if @site.is_running(node) { fail Refusal.running(node) }
  match node {
    :registrar => @site.restart_registrar()
    :tablet(id) => @site.restart_tablet(id, now)
  }

  restart_text(node)
}

fn Player.sync(edit self, id: TabletId) -> Text {
  @refuse_if_down(:tablet(id))
  @refuse_if_down(:registrar)
  settling.catch_up(edit @site, id, now)
  size_text(:tablet(id), @site.running_tablet(id).catalog.entries.size)
}

fn Player.settle(edit self) -> Text {
  settling.settle(edit @site, @site.stations.keys(), now)
  "settled with {@site.ledger.size.with_noun("entry", "entries")}"
}

fn Player.show(self, node: Node) -> Text {
  @refuse_if_down(node)
  match node {
    :registrar => {
      registrar = @site.registrar else panic("the registrar is running")
      catalog = registrar.catalog
      size_text(node, catalog.entries.size) + "\n" + catalog_text(catalog)
    }
    :tablet(id) => {
      tablet = @site.running_tablet(id)
      catalog = tablet.catalog
      size_text(node, catalog.entries.size) + "\n" + catalog_text(catalog, tablet.unentered())
    }
  }
}

fn size_text(node: Node, entries: Size) -> Text {
  "{node_text(node)} has {entries.with_noun("entry", "entries")}"
}
