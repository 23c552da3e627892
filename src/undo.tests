// Worked examples of taking a note back.
import ./player { played }

test "a find that's taken back is neither shown nor uploaded" {
  script = """
    find T1 jar
    find T1 ldi
    undo T1
    show T1
    settle
    show T2
    """
  expect played(script) == """
    T1 saved find T1-1, jar
    T1 saved find T1-2, ldi
    T1 took back find T1-2, ldi
    T1 has 0 entries
    Finds
      ?  T1-1  jar

    settled with 1 entry
    T2 has 1 entry
    Finds
      #1  T1-1  jar


    """
}

test "each undo takes back the note before, until there's none" {
  script = """
    find T1 jar
    find T1 lid
    link T1 T1-2 lay inside T2-1
    undo T1
    show T1
    undo T1
    link T1 T1-2 joins T1-1
    undo T1
    undo T1
    show T1
    send T1
    settle
    """
  expect played(script) == """
    T1 saved find T1-1, jar
    T1 saved find T1-2, lid
    T1 saved link T1-3, T1-2 lay inside T2-1
    T1 took back link T1-3, T1-2 lay inside T2-1
    T1 has 0 entries
    Finds
      ?  T1-1  jar
      ?  T1-2  lid

    T1 took back find T1-2, lid
    line 7 refused: T1-2 isn't a find
    T1 took back find T1-1, jar
    line 9 refused: T1 has nothing to undo
    T1 has 0 entries
    m1: T1 -> registrar: 0 notes, has 0
    settled with 0 entries

    """
}

test "an undo works offline, on its own tablet, and stops at the catalog" {
  script = """
    undo T2
    find T1 jar
    sync T1
    undo T1
    find T1 rim  shard
    find T2 coin
    crash registrar
    undo T1
    undo T1
    show T2
    settle
    show registrar
    """
  expect played(script, tablets: 2) == """
    line 1 refused: T2 has nothing to undo
    T1 saved find T1-1, jar
    T1 has 1 entry
    line 4 refused: T1 has nothing to undo
    T1 saved find T1-2, rim  shard
    T2 saved find T2-1, coin
    registrar crashed
    T1 took back find T1-2, rim  shard
    line 9 refused: T1 has nothing to undo
    T2 has 0 entries
    Finds
      ?  T2-1  coin

    settled with 2 entries
    registrar has 2 entries
    Finds
      #1  T1-1  jar
      #2  T2-1  coin


    """
}

test "a restart doesn't bring back a note that was taken back" {
  script = """
    find T1 jar
    find T1 lid
    find T1 lid
    crash T1
    undo T1
    restart T1
    undo T1
    crash T1
    restart T1
    show T1
    send T1
    deliver m1
    deliver m2
    show T1
    """
  expect played(script) == """
    T1 saved find T1-1, jar
    T1 saved find T1-2, lid
    T1 saved find T1-3, lid
    T1 crashed
    line 5 refused: T1 is down
    T1 restarted
    T1 took back find T1-3, lid
    T1 crashed
    T1 restarted
    T1 has 0 entries
    Finds
      ?  T1-1  jar
      ?  T1-2  lid

    m1: T1 -> registrar: 2 notes, has 0
    m2: registrar -> T1: 2 entries after 0
    T1 has 2 entries
    T1 has 2 entries
    Finds
      #1  T1-1  jar
      #2  T1-2  lid


    """
}

test "an undo leaves alone the notes that are on their way" {
  script = """
    find T1 jar
    send T1
    find T1 jar
    undo T1
    deliver m1
    send T1
    deliver m3
    deliver m2
    undo T1
    sync T1
    show T1
    """
  expect played(script) == """
    T1 saved find T1-1, jar
    m1: T1 -> registrar: 1 note, has 0
    T1 saved find T1-2, jar
    T1 took back find T1-2, jar
    m2: registrar -> T1: 1 entry after 0
    m3: T1 -> registrar: 1 note, has 0
    m4: registrar -> T1: 1 entry after 0
    T1 has 1 entry
    line 9 refused: T1 has nothing to undo
    T1 has 1 entry
    T1 has 1 entry
    Finds
      #1  T1-1  jar


    """
}

test "a link can be taken back although it shows as resolved" {
  script = """
    find T1 jar
    find T2 lid
    settle
    link T2 T2-1 joins T1-1
    show T2
    undo T2
    show T2
    settle
    """
  expect played(script, tablets: 2) == """
    T1 saved find T1-1, jar
    T2 saved find T2-1, lid
    settled with 2 entries
    T2 saved link T2-2, T2-1 joins T1-1
    T2 has 2 entries
    Finds
      #1  T1-1  jar
      #2  T2-1  lid

    Links
      T2-2:  T2-1 joins T1-1  #2 joins #1

    T2 took back link T2-2, T2-1 joins T1-1
    T2 has 2 entries
    Finds
      #1  T1-1  jar
      #2  T2-1  lid

    settled with 2 entries

    """
}

test "a number that was taken back isn't used again, so no link resolves to the wrong find" {
  script = """
    find T1 jar
    find T2 lid
    link T2 T2-1 joins T1-1
    undo T1
    crash T1
    restart T1
    find T1 coin
    link T1 T1-2 lay with T2-1
    undo T1
    find T1 nail
    settle
    show T2
    """
  expect played(script) == """
    T1 saved find T1-1, jar
    T2 saved find T2-1, lid
    T2 saved link T2-2, T2-1 joins T1-1
    T1 took back find T1-1, jar
    T1 crashed
    T1 restarted
    T1 saved find T1-2, coin
    T1 saved link T1-3, T1-2 lay with T2-1
    T1 took back link T1-3, T1-2 lay with T2-1
    T1 saved find T1-4, nail
    settled with 4 entries
    T2 has 4 entries
    Finds
      #1  T1-2  coin
      #2  T1-4  nail
      #3  T2-1  lid

    Links
      T2-2:  T2-1 joins T1-1  PENDING, but T1-1 was taken back


    """
}

test "a note whose request is still on its way stays saved, and is entered once" {
  script = """
    find T1 ldi
    send T1
    undo T1
    find T1 lid
    sync T1
    deliver m1
    settle
    link T1 T1-1 joins T1-2
    undo T1
    show T1
    """
  expect played(script) == """
    T1 saved find T1-1, ldi
    m1: T1 -> registrar: 1 note, has 0
    line 3 refused: T1-1 has been sent
    T1 saved find T1-2, lid
    T1 has 2 entries
    m2: registrar -> T1: 2 entries after 0
    settled with 2 entries
    T1 saved link T1-3, T1-1 joins T1-2
    T1 took back link T1-3, T1-1 joins T1-2
    T1 has 2 entries
    Finds
      #1  T1-1  ldi
      #2  T1-2  lid


    """
}

test "a note that the registrar has can't be taken back, though its answer hasn't come" {
  script = """
    find T1 jra
    send T1
    deliver m1
    undo T1
    find T1 lid
    link T1 T1-2 joins T1-1
    settle
    undo T1
    show T1
    """
  expect played(script) == """
    T1 saved find T1-1, jra
    m1: T1 -> registrar: 1 note, has 0
    m2: registrar -> T1: 1 entry after 0
    line 4 refused: T1-1 has been sent
    T1 saved find T1-2, lid
    T1 saved link T1-3, T1-2 joins T1-1
    settled with 3 entries
    line 8 refused: T1 has nothing to undo
    T1 has 3 entries
    Finds
      #1  T1-1  jra
      #2  T1-2  lid

    Links
      T1-3:  T1-2 joins T1-1  #2 joins #1


    """
}

test "a note that was sent can't be taken back, delivered or not, even after a restart" {
  script = """
    find T1 jar
    find T1 lid
    sync T1
    link T1 T1-2 joins T1-1
    send T1
    undo T1
    crash T1
    undo T1
    restart T1
    find T1 bsae
    undo T1
    undo T1
    deliver m1
    deliver m2 cut 0
    restart T1
    undo T1
    deliver m2
    undo T1
    show T1
    """
  expect played(script) == """
    T1 saved find T1-1, jar
    T1 saved find T1-2, lid
    T1 has 2 entries
    T1 saved link T1-3, T1-2 joins T1-1
    m1: T1 -> registrar: 1 note, has 2
    line 6 refused: T1-3 has been sent
    T1 crashed
    line 8 refused: T1 is down
    T1 restarted
    T1 saved find T1-4, bsae
    T1 took back find T1-4, bsae
    line 12 refused: T1-3 has been sent
    m2: registrar -> T1: 1 entry after 2
    T1 crashed in the middle of a write
    T1 restarted
    line 16 refused: T1-3 has been sent
    T1 has 3 entries
    line 18 refused: T1 has nothing to undo
    T1 has 3 entries
    Finds
      #1  T1-1  jar
      #2  T1-2  lid

    Links
      T1-3:  T1-2 joins T1-1  #2 joins #1


    """
}

test "a note that didn't fit in any request can still be taken back" {
  var script = ""
  for n in 1..=34 { script.add("find T1 tessera {n}\n") }
  script.add("""
    send T1
    crash T1
    restart T1
    undo T1
    undo T1
    undo T1
    find T1 key
    send T1
    undo T1
    deliver m2
    settle
    """)
  expect played(script).lines()[34..] == [
    "m1: T1 -> registrar: 32 notes, has 0",
    "T1 crashed",
    "T1 restarted",
    "T1 took back find T1-34, tessera 34",
    "T1 took back find T1-33, tessera 33",
    "line 40 refused: T1-32 has been sent",
    "T1 saved find T1-35, key",
    "m2: T1 -> registrar: 32 notes, has 0",
    "T1 took back find T1-35, key",
    "m3: registrar -> T1: 32 entries after 0",
    "settled with 32 entries",
  ]
}
