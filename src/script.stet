// Reads a script, and numbers its lines.
import io
import ./nodes { Node }
import ./notes { Content, Line, Link, NoteId, Relation, TabletId }

pub type Step =
  | write(TabletId, Content)
  | undo(TabletId)
  | send(TabletId)
  | deliver(message: Text)
  | deliver_cut(message: Text, surviving: Size)
  | crash(Node)
  | restart(Node)
  | sync(TabletId)
  | settle
  | show(Node)

// Why a line isn't a step.
pub table Malformed | message: LogLine {
  not_utf8          | "this isn't UTF-8"
  lone_cr           | "a line ends with LF or CR LF, and not with CR alone"
  not_a_step        | "this isn't a step, or has too few or too many words"
  no_label          | "a find needs a label"
  not_a_tablet      | "a tablet is written like T1"
  beyond_tablets    | "the dig has no such tablet, so give more --tablets"
  not_an_id         | "a provisional number is written like T1-1"
  not_a_message     | "a message is written like m1"
  not_a_count       | "a cut needs a count of 0 or more"
  not_a_relation    | "a link says joins, lay with or lay inside"
}

pub data MalformedLine { number: Int, problem: Malformed }

// A script for a dig with this many tablets.
pub type Script {
  pub readonly tablets: Size,
  pub readonly steps: List<(Int, Step)> = [],  // each with the number of its line
  line_count: Int = 0,
}

pub fn Script.new(tablets: Size) -> Script { Script { tablets } }

// A line ends in LF or CR LF. This stops at the first that's malformed.
pub fn Script.read(path: Path, tablets: Size) -> Script {
  var script = Script.new(tablets)
  io.reader(path).each_line(line => script.add_line(line))
  script
}

// Lines are numbered from 1, and blank lines and comments count too.
pub fn Script.add_line(edit self, line: [u8]) {
  @line_count += 1
  parsed = parse_line(line, @tablets) catch problem {
    fail MalformedLine { number: @line_count, problem }
  }

  if take parsed is some(step) { @steps.push((@line_count, step)) }
}

// Reads a line for a dig with this many tablets. Returns none for a blank line or a comment.
fn parse_line(bytes: [u8], tablets: Size) -> Step? {
  line = (bytes.utf8() else fail Malformed.not_utf8).trim()

  // Even in a comment, as what follows it may have been meant as a step.
  if line.has('\r') { fail Malformed.lone_cr }
  if line.is_empty() or line.starts_with("#") { return none }

  words = line.words().list()
  match words {
    ["find", _] => fail Malformed.no_label
    ["find", tablet, ..] => {
      label = line.trim_prefix("find").trim().trim_prefix(tablet).trim()
      :write(parse_tablet(tablet, tablets), :find(label))
    }
    ["link", tablet, _, _, _, ..] =>
      :write(parse_tablet(tablet, tablets), :link(parse_link(words[2..])))
    ["undo", tablet] => :undo(parse_tablet(tablet, tablets))
    ["send", tablet] => :send(parse_tablet(tablet, tablets))
    ["deliver", message] => :deliver(parse_message(message))
    ["deliver", message, "cut", count] => {
      // A count that's too large for a Size is still just more than there are.
      surviving = count.parse_size_clamped() else fail Malformed.not_a_count
      :deliver_cut(parse_message(message), surviving)
    }
    ["crash", node] => :crash(parse_node(node, tablets))
    ["restart", node] => :restart(parse_node(node, tablets))
    ["sync", tablet] => :sync(parse_tablet(tablet, tablets))
    ["settle"] => :settle
    ["show", node] => :show(parse_node(node, tablets))
    else => fail Malformed.not_a_step
  }
}

fn parse_link(words: [Str]) -> Link {
  require words.size >= 2

  between = words[1..words.size - 1].join(" ")
  relation =
    Relation.all.first_where(each => each.words == between) else fail Malformed.not_a_relation
  from = note_id(words[0]) else fail Malformed.not_an_id
  to = note_id(words[words.size - 1]) else fail Malformed.not_an_id
  Link { from, relation, to }
}

// Whether it has been sent is only known in play.
fn parse_message(word: Str) -> Text {
  if word.strip_prefix("m")?.parse_size_clamped() is none { fail Malformed.not_a_message }
  word
}

fn parse_node(word: Str, tablets: Size) -> Node {
  if word == "registrar" { :registrar } else { :tablet(parse_tablet(word, tablets)) }
}

fn parse_tablet(word: Str, tablets: Size) -> TabletId {
  id = tablet_id(word) else fail Malformed.not_a_tablet
  if id > tablets { fail Malformed.beyond_tablets }
  id
}

// The tablet needn't be in this dig.
fn note_id(word: Str) -> NoteId? {
  (tablet, line) = word.cut('-')
  NoteId { tablet: try tablet_id(tablet), line: try Line.of(try plain_number(try line)) }
}

fn tablet_id(word: Str) -> TabletId? { TabletId.of(try plain_number(try word.strip_prefix("T"))) }

// With no leading zeros, a name has one spelling.
fn plain_number(digits: Str) -> Int? {
  if digits.starts_with("0") { none } else { digits.parse_digits(10) }
}
