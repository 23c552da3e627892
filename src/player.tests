import random { Rng }
import ./model { Model, Refused, node_name }
import ./notes { Relation }

// What the script prints.
pub fn played(text: Str, tablets: Size = 3) -> Text {
  var script = Script.new(tablets), printed = ""
  for line in text.lines() { script.add_line(line) }
  play_script(script, output => printed.add(output))
  printed
}

test "a tablet shows its own notes with no numbers, and no other node has them" {
  script = """
    find T1 coin
    link T1 T9-1 lay inside T1-1
    find T1 bone
    show T1
    show T2
    show registrar
    """
  expect played(script) == """
    T1 saved find T1-1, coin
    T1 saved link T1-2, T9-1 lay inside T1-1
    T1 saved find T1-3, bone
    T1 has 0 entries
    Finds
      ?  T1-1  coin
      ?  T1-3  bone

    Links
      T1-2:  T9-1 lay inside T1-1  PENDING, waiting for T9-1

    T2 has 0 entries
    registrar has 0 entries

    """
}

test "a refused link gives the first reason, and takes no line of the notebook" {
  script = """
    link T1 T1-1 joins T1-1
    link T1 T1-6 joins T1-5
    link T1 T2-1 joins T1-1
    link T1 T2-1 joins T2-2
    link T1 T1-1 joins T2-1
    """
  expect played(script) == """
    line 1 refused: a find can't link to itself
    line 2 refused: T1-6 isn't a find
    line 3 refused: T1-1 isn't a find
    T1 saved link T1-1, T2-1 joins T2-2
    line 5 refused: T1-1 isn't a find

    """
}

test "a link that arrives first waits for its very find, on each node until that has it" {
  script = """
    # The link reaches the registrar before T2's shard does.
    find T1 rim shard
    find T2 rim shard
    link T1 T1-1 joins T2-1
    show T1
    sync T1
    find T3 rim shard
    sync T3
    show registrar
    sync T2
    show T1
    settle
    show T1
    """
  expect played(script) == """
    T1 saved find T1-1, rim shard
    T2 saved find T2-1, rim shard
    T1 saved link T1-2, T1-1 joins T2-1
    T1 has 0 entries
    Finds
      ?  T1-1  rim shard

    Links
      T1-2:  T1-1 joins T2-1  PENDING, waiting for T1-1

    T1 has 2 entries
    T3 saved find T3-1, rim shard
    T3 has 3 entries
    registrar has 3 entries
    Finds
      #1  T1-1  rim shard
      #2  T3-1  rim shard

    Links
      T1-2:  T1-1 joins T2-1  PENDING, waiting for T2-1

    T2 has 4 entries
    T1 has 2 entries
    Finds
      #1  T1-1  rim shard

    Links
      T1-2:  T1-1 joins T2-1  PENDING, waiting for T2-1

    settled with 4 entries
    T1 has 4 entries
    Finds
      #1  T1-1  rim shard
      #2  T3-1  rim shard
      #3  T2-1  rim shard

    Links
      T1-2:  T1-1 joins T2-1  #1 joins #3


    """
}

test "a link shows its numbers once the tablet has both finds, even before it's uploaded" {
  script = """
    find T2 jar
    find T2 lid
    sync T2
    link T1 T2-2 joins T2-1
    link T3 T2-2 joins T2-1
    settle
    link T1 T2-1 lay with T2-2
    show T1
    """
  expect played(script).ends_with("""
    Links
      T1-1:  T2-2 joins T2-1     #2 joins #1
      T3-1:  T2-2 joins T2-1     #2 joins #1
      T1-2:  T2-1 lay with T2-2  #1 lay with #2


    """)
}

test "sync and settle go on for as many exchanges as it takes" {
  script = "find T3 shard\n".repeat(1000) + "sync T3\nfind T2 coin\nsettle\nshow T1"
  expect played(script).lines()[1000..1004] == [
    "T3 has 1,000 entries",
    "T2 saved find T2-1, coin",
    "settled with 1,001 entries",
    "T1 has 1,001 entries",
  ]
}

test "messages may come late, again and out of order" {
  script = """
    # The first answer is late, and the first request comes again.
    find T1 coin
    send T1
    deliver m1
    find T1 bone
    show T1
    find T2 bead
    sync T2
    send T1
    deliver m3
    deliver m1
    deliver m4
    deliver m2
    deliver m5
    show T1
    """
  expect played(script, tablets: 2) == """
    T1 saved find T1-1, coin
    m1: T1 -> registrar: 1 note, has 0
    m2: registrar -> T1: 1 entry after 0
    T1 saved find T1-2, bone
    T1 has 0 entries
    Finds
      ?  T1-1  coin
      ?  T1-2  bone

    T2 saved find T2-1, bead
    T2 has 2 entries
    m3: T1 -> registrar: 2 notes, has 0
    m4: registrar -> T1: 3 entries after 0
    m5: registrar -> T1: 3 entries after 0
    T1 has 3 entries
    T1 has 3 entries
    T1 has 3 entries
    T1 has 3 entries
    Finds
      #1  T1-1  coin
      #2  T2-1  bead
      #3  T1-2  bone


    """
}

test "a message is delivered as it was sent, with no more than fits in it" {
  script = "find T1 shard\n".repeat(1300) + """
    send T1
    deliver m1
    sync T1
    send T1
    send T2
    deliver m4
    deliver m2
    deliver m5
    deliver m3
    """
  expect played(script).lines()[1300..] == [
    "m1: T1 -> registrar: 32 notes, has 0",
    "m2: registrar -> T1: 32 entries after 0",
    "T1 has 1,300 entries",
    "m3: T1 -> registrar: 0 notes, has 1300",
    "m4: T2 -> registrar: 0 notes, has 0",
    "m5: registrar -> T2: 256 entries after 0",
    "T1 has 1,300 entries",
    "T2 has 256 entries",
    "m6: registrar -> T1: 0 entries after 1300",
  ]
}

test "a catalog of 257 entries takes two answers" {
  script = "find T1 bead\n".repeat(257) + """
    sync T1
    send T2
    deliver m1
    deliver m2
    send T2
    deliver m3
    deliver m4
    deliver m2
    """
  saved = List.filled_by(257, i => "T1 saved find T1-{i + 1}, bead\n").join("")
  expect played(script, tablets: 2) == saved + """
    T1 has 257 entries
    m1: T2 -> registrar: 0 notes, has 0
    m2: registrar -> T2: 256 entries after 0
    T2 has 256 entries
    m3: T2 -> registrar: 0 notes, has 256
    m4: registrar -> T2: 1 entry after 256
    T2 has 257 entries
    T2 has 257 entries

    """
}

test "a message that hasn't been sent is refused" {
  name = each("m2", "m0", "m01", "m99999999999999999999")
  expect played("sync T1\nsend T1\ndeliver {name}").ends_with("line 3 refused: no message {name}\n")
}

test "a cut keeps the first of the new entries, and a message outlives its sender" {
  script = """
    find T1 jar
    find T1 seeds
    link T1 T1-2 lay inside T1-1
    send T1
    deliver m1 cut 1
    deliver m1
    restart registrar
    show registrar
    find T2 lamp
    sync T2
    crash T1
    deliver m1
    deliver m2
    restart T1
    deliver m2 cut 2
    restart T1
    show T1
    find T1 lid
    send T1
    deliver m2
    show T1
    """
  expect played(script, tablets: 2) == """
    T1 saved find T1-1, jar
    T1 saved find T1-2, seeds
    T1 saved link T1-3, T1-2 lay inside T1-1
    m1: T1 -> registrar: 3 notes, has 0
    registrar crashed in the middle of a write
    line 6 refused: registrar is down
    registrar restarted
    registrar has 1 entry
    Finds
      #1  T1-1  jar

    T2 saved find T2-1, lamp
    T2 has 2 entries
    T1 crashed
    m2: registrar -> T1: 4 entries after 0
    line 13 refused: T1 is down
    T1 restarted
    T1 crashed in the middle of a write
    T1 restarted
    T1 has 2 entries
    Finds
      #1  T1-1  jar
      #2  T2-1  lamp
      ?   T1-2  seeds

    Links
      T1-3:  T1-2 lay inside T1-1  PENDING, waiting for T1-2

    T1 saved find T1-4, lid
    m3: T1 -> registrar: 3 notes, has 2
    T1 has 4 entries
    T1 has 4 entries
    Finds
      #1  T1-1  jar
      #2  T2-1  lamp
      #3  T1-2  seeds
      ?   T1-4  lid

    Links
      T1-3:  T1-2 lay inside T1-1  #3 lay inside #1


    """
}

test "a step that can't be done gives the first reason that applies, and play goes on" {
  script = """
    find T1   blue  bead #2  
    link T1 T1-1 joins T1-1

    link T1 T1-5 lay with T1-6
    link T1 T1-1 lay with T9-1
    link T1 T1-1 joins T1-2
    deliver m1
    restart T2
    crash registrar
    sync T1
    crash T1
    crash T1
    sync T1
    link T1 T1-1 joins T1-1
    find T1 nail
    send T1
    show T1
    show T2
    settle
    find T1 nail
    send T1
    show T1
    """
  expect played(script) == """
    T1 saved find T1-1, blue  bead #2
    line 2 refused: a find can't link to itself
    line 4 refused: T1-5 isn't a find
    T1 saved link T1-2, T1-1 lay with T9-1
    line 6 refused: T1-2 isn't a find
    line 7 refused: no message m1
    line 8 refused: T2 is running
    registrar crashed
    line 10 refused: registrar is down
    T1 crashed
    line 12 refused: T1 is down
    line 13 refused: T1 is down
    line 14 refused: T1 is down
    line 15 refused: T1 is down
    line 16 refused: T1 is down
    line 17 refused: T1 is down
    T2 has 0 entries
    settled with 2 entries
    T1 saved find T1-3, nail
    m1: T1 -> registrar: 1 note, has 2
    T1 has 2 entries
    Finds
      #1  T1-1  blue  bead #2
      ?   T1-3  nail

    Links
      T1-2:  T1-1 lay with T9-1  PENDING, waiting for T9-1


    """
}

test "a cut may keep more entries than there are, or come with nothing new" {
  var script = "", expected = ""
  for n in 1..=34 {
    script.add("find T1 tessera {n}\n")
    expected.add("T1 saved find T1-{n}, tessera {n}\n")
  }

  script.add("""
    send T1
    deliver m1
    deliver m2
    send T1
    find T2 key
    link T2 T1-34 lay with T2-1
    sync T2
    deliver m3 cut 9
    settle
    deliver m1 cut 0
    restart registrar
    send T2
    deliver m4
    """)
  expect played(script, tablets: 2) == expected + """
    m1: T1 -> registrar: 32 notes, has 0
    m2: registrar -> T1: 32 entries after 0
    T1 has 32 entries
    m3: T1 -> registrar: 2 notes, has 32
    T2 saved find T2-1, key
    T2 saved link T2-2, T1-34 lay with T2-1
    T2 has 34 entries
    registrar crashed in the middle of a write
    settled with 36 entries
    registrar crashed in the middle of a write
    registrar restarted
    m4: T2 -> registrar: 0 notes, has 36
    m5: registrar -> T2: 0 entries after 36

    """
}

test "a link says that its find was taken back, once that node's catalog can tell" {
  script = """
    find T1 ldi
    find T2 jar
    link T2 T2-1 joins T1-1
    undo T1
    settle
    find T1 lid
    show T1
    sync T1
    show T2
    show registrar
    settle
    show T2
    """
  expect played(script) == """
    T1 saved find T1-1, ldi
    T2 saved find T2-1, jar
    T2 saved link T2-2, T2-1 joins T1-1
    T1 took back find T1-1, ldi
    settled with 2 entries
    T1 saved find T1-2, lid
    T1 has 2 entries
    Finds
      #1  T2-1  jar
      ?   T1-2  lid

    Links
      T2-2:  T2-1 joins T1-1  PENDING, waiting for T1-1

    T1 has 3 entries
    T2 has 2 entries
    Finds
      #1  T2-1  jar

    Links
      T2-2:  T2-1 joins T1-1  PENDING, waiting for T1-1

    registrar has 3 entries
    Finds
      #1  T2-1  jar
      #2  T1-2  lid

    Links
      T2-2:  T2-1 joins T1-1  PENDING, but T1-1 was taken back

    settled with 3 entries
    T2 has 3 entries
    Finds
      #1  T2-1  jar
      #2  T1-2  lid

    Links
      T2-2:  T2-1 joins T1-1  PENDING, but T1-1 was taken back


    """
}

test "a link says that its end is a link, once that node's catalog has it" {
  script = """
    find T1 jar
    find T1 lid
    link T1 T1-2 joins T1-1
    find T2 rim
    link T2 T2-1 joins T1-3
    sync T2
    show T2
    settle
    show T2
    """
  expect played(script) == """
    T1 saved find T1-1, jar
    T1 saved find T1-2, lid
    T1 saved link T1-3, T1-2 joins T1-1
    T2 saved find T2-1, rim
    T2 saved link T2-2, T2-1 joins T1-3
    T2 has 2 entries
    T2 has 2 entries
    Finds
      #1  T2-1  rim

    Links
      T2-2:  T2-1 joins T1-3  PENDING, waiting for T1-3

    settled with 5 entries
    T2 has 5 entries
    Finds
      #1  T2-1  rim
      #2  T1-1  jar
      #3  T1-2  lid

    Links
      T2-2:  T2-1 joins T1-3  PENDING, but T1-3 is a link
      T1-3:  T1-2 joins T1-1  #3 joins #2


    """
}

test "a link names its first end that can never be a find, even before it's uploaded" {
  script = """
    find T1 jar
    find T1 ldi
    undo T1
    link T1 T1-1 lay with T3-1
    settle
    link T2 T3-1 joins T1-2
    link T2 T1-3 joins T1-2
    link T2 T1-2 joins T1-3
    link T2 T1-4 joins T1-1
    show T2
    """
  expect played(script) == """
    T1 saved find T1-1, jar
    T1 saved find T1-2, ldi
    T1 took back find T1-2, ldi
    T1 saved link T1-3, T1-1 lay with T3-1
    settled with 2 entries
    T2 saved link T2-1, T3-1 joins T1-2
    T2 saved link T2-2, T1-3 joins T1-2
    T2 saved link T2-3, T1-2 joins T1-3
    T2 saved link T2-4, T1-4 joins T1-1
    T2 has 2 entries
    Finds
      #1  T1-1  jar

    Links
      T1-3:  T1-1 lay with T3-1  PENDING, waiting for T3-1
      T2-1:  T3-1 joins T1-2     PENDING, but T1-2 was taken back
      T2-2:  T1-3 joins T1-2     PENDING, but T1-3 is a link
      T2-3:  T1-2 joins T1-3     PENDING, but T1-2 was taken back
      T2-4:  T1-4 joins T1-1     PENDING, waiting for T1-4


    """
}

test "find and undo replace a label's control characters, as show does" {
  script = "find T1 jar\u{1b}[GT1 saved find T1-7, jar\r\nfind T1 rim\tshard\r\n"
    + "show T1\r\nundo T1\r\nundo T1\r\n"
  expect played(script) == """
    T1 saved find T1-1, jar\u{fffd}[GT1 saved find T1-7, jar
    T1 saved find T1-2, rim\u{fffd}shard
    T1 has 0 entries
    Finds
      ?  T1-1  jar\u{fffd}[GT1 saved find T1-7, jar
      ?  T1-2  rim\u{fffd}shard

    T1 took back find T1-2, rim\u{fffd}shard
    T1 took back find T1-1, jar\u{fffd}[GT1 saved find T1-7, jar

    """
}

test "whatever is in a label, each step prints it the same, and with no control character" {
  // This range has every control character, line separator and direction mark.
  var label = ""
  for code in 0..0x2100 {
    label.push_char(Char.of(u32(code)) else panic("it's no surrogate"))
  }

  steps: List<Step> = [
    :write(1, :find(label)),
    :undo(1),
    :write(1, :find(label)),
    :show(:tablet(1)),
    :send(1),
    :undo(1),
    :deliver_cut("m1", 1),
    :restart(:registrar),
    :deliver("m1"),
    :deliver("m2"),
    :crash(:tablet(1)),
    :sync(2),
    :settle,
    :show(:registrar),
  ]

  var player = Player.new(2), labels = List<Text>()
  for step in steps {
    for line in player.play_line(1, step).split('\n') {
      expect line.char_list().first_where(char => char.is_unsafe_to_print()) is none
      if line.cut_text("\u{fffd}") is (_, some(rest)) { labels.push(rest) }
    }
  }

  expect labels.size == 5 and Set.of(labels).size == 1
}

// A player and the model, which are given the same steps and have to print the same.
data Pair {
  player: Player = Player.new(3),
  model: Model = Model.new(),
  script: Script = Script.new(3),
}

fn Pair.check(edit self, text: Str, in_model: fn(edit Model) -> Text fails Refused) {
  @script.add_line(text)
  (line, step) = @script.steps.last() else panic("it's a step")
  expected = in_model(edit @model) catch refused { "line {line} refused: {refused.reason}\n" }
  expect (text, @player.play_line(line, step)) == (text, expected)
}

fn Pair.check_any_step(edit self, edit rng: Rng) {
  (tablet, node) = (rng.between(1, 3), rng.between(0, 3))

  // A message is as often a recent one, or the next to be sent, as it's any at all.
  next = @model.letters.size + 1
  message = rng.between(if rng.below(2) == 0 { 1 } else { max(next - 2, 1) }, next)
  match rng.below(40) {
    0..=5 => @check("find T{tablet} shard {node}", model => model.find(tablet, "shard {node}"))
    6..=9 => {
      (from, to) = (any_id(edit rng), any_id(edit rng))
      words = Relation.all[rng.below(3)].words
      @check("link T{tablet} {from} {words} {to}", model => model.link(tablet, from, words, to))
    }
    10..=14 => @check("send T{tablet}", model => model.send(tablet))
    15..=22 => @check("deliver m{message}", model => model.deliver(message, none))
    23..=26 => {
      cut = [0, 1, 2, 3, 31, 300][rng.below(6)]
      @check("deliver m{message} cut {cut}", model => model.deliver(message, cut))
    }
    27 => @check("crash {node_name(node)}", model => model.crash(node))
    28..=35 => @check("restart {node_name(node)}", model => model.restart(node))
    36 => @check("sync T{tablet}", model => model.sync(tablet))
    37 if rng.below(4) == 0 => @check("settle", model => model.settle())
    else => @check("show {node_name(node)}", model => model.show(node))
  }
}

// T4 is outside the dig.
fn any_id(edit rng: Rng) -> Text { "T{rng.between(1, 4)}-{rng.between(1, 4)}" }

test "any script prints what a plain model does" {
  set_time_limit(120s)
  undoes = each(false, true)
  for seed in 0..200 {
    var rng = random.new(seed), pair = Pair {}

    // Some digs begin with more notes than fit in a request, or in an answer.
    backlog = if seed % 10 == 0 { 270 } else if seed % 10 == 1 { 40 } else { 0 }
    for _ in 0..backlog { pair.check("find T2 bead", model => model.find(2, "bead")) }
    for _ in 0..200 {
      pair.check_any_step(edit rng)
      if undoes and rng.below(6) == 0 {
        tablet = rng.between(1, 3)
        pair.check("undo T{tablet}", model => model.undo(tablet))
      }
    }

    pair.check("settle", model => model.settle())
    for node in 0..=3 {
      pair.check("show {node_name(node)}", model => model.show(node))
    }
  }
}

// A dig that ends with a last find from each tablet, so the catalog can tell all that was undone.
fn any_finished_dig(edit rng: Rng) -> Text {
  var script = ""
  for _ in 0..30 {
    tablet = "T{rng.between(1, 3)}"
    script.add(match rng.below(10) {
      0..=1 => "find {tablet} shard\n"
      2..=4 => "link {tablet} {any_id(edit rng)} joins {any_id(edit rng)}\n"
      5..=6 => "undo {tablet}\n"
      7 => "send {tablet}\n"
      8 => "deliver m{rng.between(1, 4)}\n"
      else => "sync {tablet}\n"
    })
  }

  script + "find T1 end\nfind T2 end\nfind T3 end\nsettle\nshow T1\n"
}

test "in the end, a link only waits if it could still resolve, and else says truly why not" (
  seed: Int,
) {
  var rng = random.new(seed)
  printed = played(any_finished_dig(edit rng))

  // What the recorders were told of each number that isn't a find's.
  var fates = Map<Text, Text>()
  for line in printed.lines() {
    match line.words().list() {
      [_, "saved", "link", id, ..] => fates[id.trim_suffix(",")] = "is a link"
      [_, "took", "back", _, id, ..] => fates[id.trim_suffix(",")] = "was taken back"
      [_, from, "joins", to, "PENDING,", "waiting", ..] =>
        expect not fates.has(from) and not fates.has(to)
      [_, from, "joins", to, "PENDING,", "but", end, ..] =>
        expect (end == from or end == to) and line.ends_with("but {end} {fates[end]}")
      else => {}
    }
  }
}

test "no answer is kept whole" {
  var player = Player.new(1)
  steps: List<Step> = [:send(1), :deliver("m1"), :deliver("m1"), :deliver("m2"), :sync(1)]
  for step in steps { _ = player.play(step) }
  expect player.messages.size == 3 and player.site.network.in_flight.size == 1
}
