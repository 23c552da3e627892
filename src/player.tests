// Worked examples of scripts. There are more in undo.tests, dead_ends.tests and labels.tests.

// What the script prints.
pub fn played(text: Str, tablets: Size = 3) -> Text {
  var script = Script.new(tablets), printed = ""
  for line in text.lines() { script.add_line(line) }
  play_script(script, output => printed.add(output))
  printed
}

test "a tablet shows its own notes with no numbers, and no other node has them" {
  script = """
    find T1 coin
    link T1 T9-1 lay inside T1-1
    find T1 bone
    show T1
    show T2
    show registrar
    """
  expect played(script) == """
    T1 saved find T1-1, coin
    T1 saved link T1-2, T9-1 lay inside T1-1
    T1 saved find T1-3, bone
    T1 has 0 entries
    Finds
      ?  T1-1  coin
      ?  T1-3  bone

    Links
      T1-2:  T9-1 lay inside T1-1  PENDING, waiting for T9-1

    T2 has 0 entries
    registrar has 0 entries

    """
}

test "a refused link gives the first reason, and takes no line of the notebook" {
  script = """
    link T1 T1-1 joins T1-1
    link T1 T1-6 joins T1-5
    link T1 T2-1 joins T1-1
    link T1 T2-1 joins T2-2
    link T1 T1-1 joins T2-1
    """
  expect played(script) == """
    line 1 refused: a find can't link to itself
    line 2 refused: T1-6 isn't a find
    line 3 refused: T1-1 isn't a find
    T1 saved link T1-1, T2-1 joins T2-2
    line 5 refused: T1-1 isn't a find

    """
}

test "a link that arrives first waits for its very find, on each node until that has it" {
  script = """
    # The link reaches the registrar before T2's shard does.
    find T1 rim shard
    find T2 rim shard
    link T1 T1-1 joins T2-1
    show T1
    sync T1
    find T3 rim shard
    sync T3
    show registrar
    sync T2
    show T1
    settle
    show T1
    """
  expect played(script) == """
    T1 saved find T1-1, rim shard
    T2 saved find T2-1, rim shard
    T1 saved link T1-2, T1-1 joins T2-1
    T1 has 0 entries
    Finds
      ?  T1-1  rim shard

    Links
      T1-2:  T1-1 joins T2-1  PENDING, waiting for T1-1

    T1 has 2 entries
    T3 saved find T3-1, rim shard
    T3 has 3 entries
    registrar has 3 entries
    Finds
      #1  T1-1  rim shard
      #2  T3-1  rim shard

    Links
      T1-2:  T1-1 joins T2-1  PENDING, waiting for T2-1

    T2 has 4 entries
    T1 has 2 entries
    Finds
      #1  T1-1  rim shard

    Links
      T1-2:  T1-1 joins T2-1  PENDING, waiting for T2-1

    settled with 4 entries
    T1 has 4 entries
    Finds
      #1  T1-1  rim shard
      #2  T3-1  rim shard
      #3  T2-1  rim shard

    Links
      T1-2:  T1-1 joins T2-1  #1 joins #3


    """
}

test "a link shows its numbers once the tablet has both finds, even before it's uploaded" {
  script = """
    find T2 jar
    find T2 lid
    sync T2
    link T1 T2-2 joins T2-1
    link T3 T2-2 joins T2-1
    settle
    link T1 T2-1 lay with T2-2
    show T1
    """
  expect played(script).ends_with("""
    Links
      T1-1:  T2-2 joins T2-1     #2 joins #1
      T3-1:  T2-2 joins T2-1     #2 joins #1
      T1-2:  T2-1 lay with T2-2  #1 lay with #2


    """)
}

test "sync and settle go on for as many exchanges as it takes" {
  script = "find T3 shard\n".repeat(1000) + "sync T3\nfind T2 coin\nsettle\nshow T1"
  expect played(script).lines()[1000..1004] == [
    "T3 has 1,000 entries",
    "T2 saved find T2-1, coin",
    "settled with 1,001 entries",
    "T1 has 1,001 entries",
  ]
}

test "messages may come late, again and out of order" {
  script = """
    # The first answer is late, and the first request comes again.
    find T1 coin
    send T1
    deliver m1
    find T1 bone
    show T1
    find T2 bead
    sync T2
    send T1
    deliver m3
    deliver m1
    deliver m4
    deliver m2
    deliver m5
    show T1
    """
  expect played(script, tablets: 2) == """
    T1 saved find T1-1, coin
    m1: T1 -> registrar: 1 note, has 0
    m2: registrar -> T1: 1 entry after 0
    T1 saved find T1-2, bone
    T1 has 0 entries
    Finds
      ?  T1-1  coin
      ?  T1-2  bone

    T2 saved find T2-1, bead
    T2 has 2 entries
    m3: T1 -> registrar: 2 notes, has 0
    m4: registrar -> T1: 3 entries after 0
    m5: registrar -> T1: 3 entries after 0
    T1 has 3 entries
    T1 has 3 entries
    T1 has 3 entries
    T1 has 3 entries
    Finds
      #1  T1-1  coin
      #2  T2-1  bead
      #3  T1-2  bone


    """
}

test "a message is delivered as it was sent, with no more than fits in it" {
  script = "find T1 shard\n".repeat(1300) + """
    send T1
    deliver m1
    sync T1
    send T1
    send T2
    deliver m4
    deliver m2
    deliver m5
    deliver m3
    """
  expect played(script).lines()[1300..] == [
    "m1: T1 -> registrar: 32 notes, has 0",
    "m2: registrar -> T1: 32 entries after 0",
    "T1 has 1,300 entries",
    "m3: T1 -> registrar: 0 notes, has 1300",
    "m4: T2 -> registrar: 0 notes, has 0",
    "m5: registrar -> T2: 256 entries after 0",
    "T1 has 1,300 entries",
    "T2 has 256 entries",
    "m6: registrar -> T1: 0 entries after 1300",
  ]
}

test "a catalog of 257 entries takes two answers" {
  script = "find T1 bead\n".repeat(257) + """
    sync T1
    send T2
    deliver m1
    deliver m2
    send T2
    deliver m3
    deliver m4
    deliver m2
    """
  saved = List.filled_by(257, i => "T1 saved find T1-{i + 1}, bead\n").join("")
  expect played(script, tablets: 2) == saved + """
    T1 has 257 entries
    m1: T2 -> registrar: 0 notes, has 0
    m2: registrar -> T2: 256 entries after 0
    T2 has 256 entries
    m3: T2 -> registrar: 0 notes, has 256
    m4: registrar -> T2: 1 entry after 256
    T2 has 257 entries
    T2 has 257 entries

    """
}

test "a message that hasn't been sent is refused" {
  name = each("m2", "m0", "m01", "m99999999999999999999")
  expect played("sync T1\nsend T1\ndeliver {name}").ends_with("line 3 refused: no message {name}\n")
}

test "a cut keeps the first of the new entries, and a message outlives its sender" {
  script = """
    find T1 jar
    find T1 seeds
    link T1 T1-2 lay inside T1-1
    send T1
    deliver m1 cut 1
    deliver m1
    restart registrar
    show registrar
    find T2 lamp
    sync T2
    crash T1
    deliver m1
    deliver m2
    restart T1
    deliver m2 cut 2
    restart T1
    show T1
    find T1 lid
    send T1
    deliver m2
    show T1
    """
  expect played(script, tablets: 2) == """
    T1 saved find T1-1, jar
    T1 saved find T1-2, seeds
    T1 saved link T1-3, T1-2 lay inside T1-1
    m1: T1 -> registrar: 3 notes, has 0
    registrar crashed in the middle of a write
    line 6 refused: registrar is down
    registrar restarted
    registrar has 1 entry
    Finds
      #1  T1-1  jar

    T2 saved find T2-1, lamp
    T2 has 2 entries
    T1 crashed
    m2: registrar -> T1: 4 entries after 0
    line 13 refused: T1 is down
    T1 restarted
    T1 crashed in the middle of a write
    T1 restarted
    T1 has 2 entries
    Finds
      #1  T1-1  jar
      #2  T2-1  lamp
      ?   T1-2  seeds

    Links
      T1-3:  T1-2 lay inside T1-1  PENDING, waiting for T1-2

    T1 saved find T1-4, lid
    m3: T1 -> registrar: 3 notes, has 2
    T1 has 4 entries
    T1 has 4 entries
    Finds
      #1  T1-1  jar
      #2  T2-1  lamp
      #3  T1-2  seeds
      ?   T1-4  lid

    Links
      T1-3:  T1-2 lay inside T1-1  #3 lay inside #1


    """
}

test "a step that can't be done gives the first reason that applies, and play goes on" {
  script = """
    find T1   blue  bead #2  
    link T1 T1-1 joins T1-1

    link T1 T1-5 lay with T1-6
    link T1 T1-1 lay with T9-1
    link T1 T1-1 joins T1-2
    deliver m1
    restart T2
    crash registrar
    sync T1
    crash T1
    crash T1
    sync T1
    link T1 T1-1 joins T1-1
    find T1 nail
    send T1
    show T1
    show T2
    settle
    find T1 nail
    send T1
    show T1
    """
  expect played(script) == """
    T1 saved find T1-1, blue  bead #2
    line 2 refused: a find can't link to itself
    line 4 refused: T1-5 isn't a find
    T1 saved link T1-2, T1-1 lay with T9-1
    line 6 refused: T1-2 isn't a find
    line 7 refused: no message m1
    line 8 refused: T2 is running
    registrar crashed
    line 10 refused: registrar is down
    T1 crashed
    line 12 refused: T1 is down
    line 13 refused: T1 is down
    line 14 refused: T1 is down
    line 15 refused: T1 is down
    line 16 refused: T1 is down
    line 17 refused: T1 is down
    T2 has 0 entries
    settled with 2 entries
    T1 saved find T1-3, nail
    m1: T1 -> registrar: 1 note, has 2
    T1 has 2 entries
    Finds
      #1  T1-1  blue  bead #2
      ?   T1-3  nail

    Links
      T1-2:  T1-1 lay with T9-1  PENDING, waiting for T9-1


    """
}

test "a cut may keep more entries than there are, or come with nothing new" {
  var script = "", expected = ""
  for n in 1..=34 {
    script.add("find T1 tessera {n}\n")
    expected.add("T1 saved find T1-{n}, tessera {n}\n")
  }

  script.add("""
    send T1
    deliver m1
    deliver m2
    send T1
    find T2 key
    link T2 T1-34 lay with T2-1
    sync T2
    deliver m3 cut 9
    settle
    deliver m1 cut 0
    restart registrar
    send T2
    deliver m4
    """)
  expect played(script, tablets: 2) == expected + """
    m1: T1 -> registrar: 32 notes, has 0
    m2: registrar -> T1: 32 entries after 0
    T1 has 32 entries
    m3: T1 -> registrar: 2 notes, has 32
    T2 saved find T2-1, key
    T2 saved link T2-2, T1-34 lay with T2-1
    T2 has 34 entries
    registrar crashed in the middle of a write
    settled with 36 entries
    registrar crashed in the middle of a write
    registrar restarted
    m4: T2 -> registrar: 0 notes, has 36
    m5: registrar -> T2: 0 entries after 36

    """
}

test "no answer is kept whole" {
  var player = Player.new(1)
  steps: List<Step> = [:send(1), :deliver("m1"), :deliver("m1"), :deliver("m2"), :sync(1)]
  for step in steps { _ = player.play(step) }
  expect player.messages.size == 3 and player.site.network.in_flight.size == 1
}
