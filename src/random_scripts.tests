// Plays scripts that are drawn at random.
import random { Rng }
import ./model { Model, Refused, node_name }
import ./notes { Relation }
import ./player { Player, played }
import ./script { Script }

// A player and the model, which are given the same steps and have to print the same.
data Pair {
  player: Player = Player.new(3),
  model: Model = Model.new(),
  script: Script = Script.new(3),
}

fn Pair.check(edit self, text: Str, in_model: fn(edit Model) -> Text fails Refused) {
  @script.add_line(text)
  (line, step) = @script.steps.last() else panic("it's a step")
  expected = in_model(edit @model) catch refused { "line {line} refused: {refused.reason}\n" }
  expect (text, @player.play_line(line, step)) == (text, expected)
}

fn Pair.check_any_step(edit self, edit rng: Rng) {
  (tablet, node) = (rng.between(1, 3), rng.between(0, 3))

  // A message is as often a recent one, or the next to be sent, as it's any at all.
  next = @model.letters.size + 1
  message = rng.between(if rng.below(2) == 0 { 1 } else { max(next - 2, 1) }, next)
  match rng.below(40) {
    0..=5 => @check("find T{tablet} shard {node}", model => model.find(tablet, "shard {node}"))
    6..=9 => {
      (from, to) = (any_id(edit rng), any_id(edit rng))
      words = Relation.all[rng.below(3)].words
      @check("link T{tablet} {from} {words} {to}", model => model.link(tablet, from, words, to))
    }
    10..=14 => @check("send T{tablet}", model => model.send(tablet))
    15..=22 => @check("deliver m{message}", model => model.deliver(message, none))
    23..=26 => {
      cut = [0, 1, 2, 3, 31, 300][rng.below(6)]
      @check("deliver m{message} cut {cut}", model => model.deliver(message, cut))
    }
    27 => @check("crash {node_name(node)}", model => model.crash(node))
    28..=35 => @check("restart {node_name(node)}", model => model.restart(node))
    36 => @check("sync T{tablet}", model => model.sync(tablet))
    37 if rng.below(4) == 0 => @check("settle", model => model.settle())
    else => @check("show {node_name(node)}", model => model.show(node))
  }
}

// T4 is outside the dig.
fn any_id(edit rng: Rng) -> Text { "T{rng.between(1, 4)}-{rng.between(1, 4)}" }

test "any script prints what a plain model does" {
  set_time_limit(120s)
  undoes = each(false, true)
  for seed in 0..200 {
    var rng = random.new(seed), pair = Pair {}

    // Some digs begin with more notes than fit in a request, or in an answer.
    backlog = if seed % 10 == 0 { 270 } else if seed % 10 == 1 { 40 } else { 0 }
    for _ in 0..backlog { pair.check("find T2 bead", model => model.find(2, "bead")) }
    for _ in 0..200 {
      pair.check_any_step(edit rng)
      if undoes and rng.below(6) == 0 {
        tablet = rng.between(1, 3)
        pair.check("undo T{tablet}", model => model.undo(tablet))
      }
    }

    pair.check("settle", model => model.settle())
    for node in 0..=3 {
      pair.check("show {node_name(node)}", model => model.show(node))
    }
  }
}

// A dig that ends with a last find from each tablet, so the catalog can tell all that was undone.
fn any_finished_dig(edit rng: Rng) -> Text {
  var script = ""
  for _ in 0..30 {
    tablet = "T{rng.between(1, 3)}"
    script.add(match rng.below(10) {
      0..=1 => "find {tablet} shard\n"
      2..=4 => "link {tablet} {any_id(edit rng)} joins {any_id(edit rng)}\n"
      5..=6 => "undo {tablet}\n"
      7 => "send {tablet}\n"
      8 => "deliver m{rng.between(1, 4)}\n"
      else => "sync {tablet}\n"
    })
  }

  script + "find T1 end\nfind T2 end\nfind T3 end\nsettle\nshow T1\n"
}

test "in the end, a link only waits if it could still resolve, and else says truly why not" (
  seed: Int,
) {
  var rng = random.new(seed)
  printed = played(any_finished_dig(edit rng))

  // What the recorders were told of each number that isn't a find's.
  var fates = Map<Text, Text>()
  for line in printed.lines() {
    match line.words().list() {
      [_, "saved", "link", id, ..] => fates[id.trim_suffix(",")] = "is a link"
      [_, "took", "back", _, id, ..] => fates[id.trim_suffix(",")] = "was taken back"
      [_, from, "joins", to, "PENDING,", "waiting", ..] =>
        expect not fates.has(from) and not fates.has(to)
      [_, from, "joins", to, "PENDING,", "but", end, ..] =>
        expect (end == from or end == to) and line.ends_with("but {end} {fates[end]}")
      else => {}
    }
  }
}
