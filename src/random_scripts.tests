// Plays scripts that are drawn at random.
import random { Rng }
import ./model { Model, node_name }
import ./notes { Relation }
import ./player { Player, played }
import ./script { Script }

type Verb = find | link | undo | send | deliver | cut | crash | restart | sync | settle | show

// A `faulty` dig has every kind of step, and a `careful` one takes nothing back. A `sloppy` one is
// mostly links and undos, so many of its links are dead ends.
type Mix = faulty | careful | sloppy

table weight(mix: Mix, verb: Verb) -> Size {
  :sloppy  | :link                      => 3
  :sloppy  | :find or :undo             => 2
  :sloppy  | :send or :deliver or :sync => 1
  :sloppy  | _                          => 0
  :careful | :undo                      => 0
  _        | :deliver or :restart       => 32
  _        | :undo                      => 27
  _        | :find                      => 24
  _        | :send                      => 20
  _        | :link or :cut              => 16
  _        | :show                      => 11
  _        | :crash or :sync            => 4
  _        | :settle                    => 1
}

// Draws the lines of a script for three tablets. `verbs` has each as often as its weight.
data Generator { rng: Rng, verbs: List<Verb> }

fn Generator.new(seed: Int, mix: Mix) -> Generator {
  verbs = Verb.all.flat_map(verb => List.filled(weight(mix, verb), verb))
  Generator { rng: random.new(seed), verbs }
}

fn Generator.line(edit self, last_message: Int) -> Text {
  (tablet, node) = (node_name(@rng.between(1, 3)), node_name(@rng.between(0, 3)))

  // A message is as often one of the last three as it's any at all.
  first_message = if @rng.below(2) == 0 { 1 } else { max(last_message - 2, 1) }
  message = "m{@rng.between(first_message, last_message)}"
  match @verbs[@rng.below(@verbs.size)] {
    :find => "find {tablet} shard {@rng.below(4)}"
    :link => "link {tablet} {@note_id()} {Relation.all[@rng.below(3)].words} {@note_id()}"
    :undo => "undo {tablet}"
    :send => "send {tablet}"
    :deliver => "deliver {message}"
    :cut => "deliver {message} cut {[0, 1, 2, 3, 31, 300][@rng.below(6)]}"
    :crash => "crash {node}"
    :restart => "restart {node}"
    :sync => "sync {tablet}"
    :settle => "settle"
    :show => "show {node}"
  }
}

// T4 is outside the dig.
fn Generator.note_id(edit self) -> Text { "T{@rng.between(1, 4)}-{@rng.between(1, 4)}" }

// A player and the model, which are given the same lines and have to print the same.
data Pair {
  script: Script = Script.new(3),
  player: Player = Player.new(3),
  model: Model = Model.new(),
}

fn Pair.check(edit self, text: Str) {
  @script.add_line(text)
  (line, step) = @script.steps.last() else panic("it's a step")
  expect (text, @player.play_line(line, step)) == (text, @model.play(text))
}

test "any script prints what a plain model does" {
  set_time_limit(120s)
  mix = each(Mix.careful, Mix.faulty)
  for seed in 0..200 {
    var generator = Generator.new(seed, mix), pair = Pair {}

    // Some digs begin with more notes than fit in a request, or in an answer.
    backlog = if seed % 10 == 0 { 270 } else if seed % 10 == 1 { 40 } else { 0 }
    for _ in 0..backlog { pair.check("find T2 bead") }

    // A step may name the next message, which hasn't been sent yet.
    for _ in 0..240 {
      pair.check(generator.line(last_message: pair.model.letters.size + 1))
    }

    pair.check("settle")
    for node in 0..=3 { pair.check("show {node_name(node)}") }
  }
}

test "in the end, a link only waits if it could still resolve, and else says truly why not" (
  seed: Int,
) {
  var generator = Generator.new(seed, :sloppy), script = ""
  for _ in 0..30 { script.add(generator.line(last_message: 4) + "\n") }

  // With a last find from each tablet, the catalog can tell all that was undone.
  printed = played(script + "find T1 end\nfind T2 end\nfind T3 end\nsettle\nshow T1\n")

  // What the recorders were told of each number that isn't a find's.
  var fates = Map<Text, Text>()
  for line in printed.lines() {
    // Without its "lay", each relation is one word.
    match line.replace(" lay ", " ").words().list() {
      [_, "saved", "link", id, ..] => fates[id.trim_suffix(",")] = "is a link"
      [_, "took", "back", _, id, ..] => fates[id.trim_suffix(",")] = "was taken back"
      [_, from, _, to, "PENDING,", "waiting", ..] =>
        expect not fates.has(from) and not fates.has(to)
      [_, from, _, to, "PENDING,", "but", end, ..] =>
        expect (end == from or end == to) and line.ends_with("but {end} {fates[end]}")
      else => {}
    }
  }
}
