// A slow, plain dig, written from the rules for scripts. It shares no code with the program. A node
// is a number, which is 0 for the registrar, and its catalog is a count of the one list of entries.
import unicode

// A find has a label, and a link has its relation's words and two ends.
data Jotting { id: Text, words: Text, ends: List<Text> = [] }

type Letter =
  | request(tablet: Int, has: Int, notes: List<Jotting>)
  | answer(tablet: Int, after: Int, entries: Int)

data Refused { reason: Text }

pub type Model {
  entries: List<Jotting> = [],
  has: List<Int> = [0, 0, 0, 0],
  notebooks: List<List<Jotting>> = [[], [], [], []],
  last_lines: List<Int> = [0, 0, 0, 0],
  down: Set<Int> = Set(),
  lines_played: Int = 0,
  pub readonly letters: List<Letter> = [],
}

pub fn Model.new() -> Model { Model {} }

// Plays the next line of a script, which has to be a step, and returns what it prints.
pub fn Model.play(edit self, line: Str) -> Text {
  @lines_played += 1
  @obey(line.words().list()) catch refused { "line {@lines_played} refused: {refused.reason}\n" }
}

fn Model.obey(edit self, words: [Str]) -> Text {
  match words {
    ["find", tablet, ..] => @find(node_named(tablet), words[2..].join(" "))
    ["link", tablet, from, "joins", to] => @link(node_named(tablet), from, "joins", to)
    ["link", tablet, from, "lay", how, to] => @link(node_named(tablet), from, "lay {how}", to)
    ["undo", tablet] => @undo(node_named(tablet))
    ["send", tablet] => @send(node_named(tablet))
    ["deliver", name] => @deliver(number_in(name[1..]), none)
    ["deliver", name, "cut", count] => @deliver(number_in(name[1..]), number_in(count))
    ["crash", node] => @crash(node_named(node))
    ["restart", node] => @restart(node_named(node))
    ["sync", tablet] => @sync(node_named(tablet))
    ["settle"] => @settle()
    ["show", node] => @show(node_named(node))
    else => panic("it's a step")
  }
}

fn number_in(digits: Str) -> Int { digits.to_int() else panic("it's a number") }

fn node_named(name: Str) -> Int {
  if name == "registrar" { 0 } else { number_in(name[1..]) }
}

pub fn node_name(node: Int) -> Text {
  if node == 0 { "registrar" } else { "T{node}" }
}

fn count_text(count: Int) -> Text { count.with_noun("entry", "entries") }

fn Model.need(self, node: Int) {
  if @down.has(node) { fail Refused { reason: "{node_name(node)} is down" } }
}

fn Model.size(self, node: Int) -> Text { "{node_name(node)} has {count_text(@has[node])}\n" }

fn Model.lacking(self, node: Int) -> List<Jotting> {
  held = Set.of(@entries[..@has[node]].map(entry => entry.id))
  @notebooks[node].filter(note => not held.has(note.id))
}

// An id is never given out twice, even if its note was taken back.
fn Model.next_id(edit self, tablet: Int) -> Text {
  @last_lines[tablet] += 1
  "T{tablet}-{@last_lines[tablet]}"
}

fn Model.find(edit self, tablet: Int, label: Str) -> Text {
  @need(tablet)
  id = @next_id(tablet)
  @notebooks[tablet].push(Jotting { id, words: label })
  "T{tablet} saved find {id}, {label}\n"
}

fn Model.link(edit self, tablet: Int, from: Text, words: Str, to: Text) -> Text {
  @need(tablet)
  if from == to { fail Refused { reason: "a find can't link to itself" } }
  for end in [from, to] {
    is_find = @notebooks[tablet].any(note => note.id == end and note.ends.is_empty())
    if end.starts_with("T{tablet}-") and not is_find {
      fail Refused { reason: "{end} isn't a find" }
    }
  }

  id = @next_id(tablet)
  @notebooks[tablet].push(Jotting { id, words, ends: [from, to] })
  "T{tablet} saved link {id}, {from} {words} {to}\n"
}

fn Model.undo(edit self, tablet: Int) -> Text {
  @need(tablet)
  nothing = Refused { reason: "T{tablet} has nothing to undo" }
  last = @notebooks[tablet].last() else fail nothing
  if @entries[..@has[tablet]].has(last) { fail nothing }
  if @letters.any(letter => letter is :request(_, _, notes) and notes.has(last)) {
    fail Refused { reason: "{last.id} has been sent" }
  }

  _ = @notebooks[tablet].pop()
  if last.ends is [from, to] {
    "T{tablet} took back link {last.id}, {from} {last.words} {to}\n"
  } else {
    "T{tablet} took back find {last.id}, {last.words}\n"
  }
}

fn Model.send(edit self, tablet: Int) -> Text {
  @need(tablet)
  notes = copy @lacking(tablet).first_items(32)
  @letters.push(:request(tablet, @has[tablet], notes))
  "m{@letters.size}: T{tablet} -> registrar: {notes.size.with_noun("note", "notes")}, "
    + "has {@has[tablet]}\n"
}

fn Model.enter(edit self, notes: [Jotting], most: Int?) {
  fresh = notes.filter(note => not @entries.has(note))
  @entries.extend(fresh.first_items(most else fresh.size))
  @has[0] = @entries.size
}

fn Model.deliver(edit self, number: Int, cut: Int?) -> Text {
  if number > @letters.size { fail Refused { reason: "no message m{number}" } }
  match copy @letters[number - 1] {
    :request(tablet, has, notes) => {
      @need(0)
      @enter(notes, cut)
      if cut is not none { return @cut(0) }
      entries = min(@entries.size - has, 256)
      @letters.push(:answer(tablet, has, entries))
      "m{@letters.size}: registrar -> T{tablet}: {count_text(entries)} after {has}\n"
    }
    :answer(tablet, after, entries) => {
      @need(tablet)
      fresh = max(after + entries - @has[tablet], 0)
      @has[tablet] += min(fresh, cut else fresh)
      if cut is not none { @cut(tablet) } else { @size(tablet) }
    }
  }
}

fn Model.cut(edit self, node: Int) -> Text {
  @down.add(node)
  "{node_name(node)} crashed in the middle of a write\n"
}

fn Model.crash(edit self, node: Int) -> Text {
  @need(node)
  @down.add(node)
  "{node_name(node)} crashed\n"
}

fn Model.restart(edit self, node: Int) -> Text {
  if not @down.has(node) { fail Refused { reason: "{node_name(node)} is running" } }
  @down.swap_remove(node)
  "{node_name(node)} restarted\n"
}

fn Model.sync(edit self, tablet: Int) -> Text {
  @need(tablet)
  @need(0)
  @enter(@lacking(tablet), none)
  @has[tablet] = @entries.size
  @size(tablet)
}

fn Model.settle(edit self) -> Text {
  @down = Set()
  for tablet in [1, 2, 3, 1, 2, 3] { _ = @sync(tablet) }
  "settled with {count_text(@entries.size)}\n"
}

// Why this end can never be a find, if that node's catalog can tell.
fn Model.hopeless(self, node: Int, end: Str) -> Text? {
  held = @entries[..@has[node]]
  if held.first_where(entry => entry.id == end) is some(entry) {
    return if entry.ends.is_empty() { none } else { "but {end} is a link" }
  }

  if held.any(entry => is_later(entry.id, end)) { "but {end} was taken back" } else { none }
}

fn is_later(id: Str, than: Str) -> Bool {
  id.cut('-').0 == than.cut('-').0 and line_of(id) > line_of(than)
}

fn line_of(id: Str) -> Int { id.cut('-').1?.to_int() else panic("an id has a line") }

fn Model.show(self, node: Int) -> Text {
  @need(node)
  var numbers = Map<Text, Text>(), finds = List<List<Text>>(), links = List<List<Text>>()
  for entry in @entries[..@has[node]] {
    if entry.ends.is_empty() { numbers[entry.id] = "#{numbers.size + 1}" }
  }

  for note in @entries[..@has[node]] + @lacking(node) {
    if note.ends is [from, to] {
      status = match note.ends.first_where(end => not numbers.has(end)) {
        some(missing) => "PENDING, "
          + (@hopeless(node, from) else @hopeless(node, to) else "waiting for {missing}")
        none => "{numbers[from]} {note.words} {numbers[to]}"
      }

      links.push(["", "{note.id}:", "{from} {note.words} {to}", status])
    } else {
      finds.push(["", numbers.get(note.id) else "?", note.id, note.words])
    }
  }

  var text = @size(node)
  if not finds.is_empty() { text.add("Finds\n{unicode.format_table(finds, [])}\n") }
  if not links.is_empty() { text.add("Links\n{unicode.format_table(links, [])}\n") }
  text
}
