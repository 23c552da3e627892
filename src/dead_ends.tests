// Worked examples of links that can never resolve.
import ./player { played }

test "a link says that its find was taken back, once that node's catalog can tell" {
  script = """
    find T1 ldi
    find T2 jar
    link T2 T2-1 joins T1-1
    undo T1
    settle
    find T1 lid
    show T1
    sync T1
    show T2
    show registrar
    settle
    show T2
    """
  expect played(script) == """
    T1 saved find T1-1, ldi
    T2 saved find T2-1, jar
    T2 saved link T2-2, T2-1 joins T1-1
    T1 took back find T1-1, ldi
    settled with 2 entries
    T1 saved find T1-2, lid
    T1 has 2 entries
    Finds
      #1  T2-1  jar
      ?   T1-2  lid

    Links
      T2-2:  T2-1 joins T1-1  PENDING, waiting for T1-1

    T1 has 3 entries
    T2 has 2 entries
    Finds
      #1  T2-1  jar

    Links
      T2-2:  T2-1 joins T1-1  PENDING, waiting for T1-1

    registrar has 3 entries
    Finds
      #1  T2-1  jar
      #2  T1-2  lid

    Links
      T2-2:  T2-1 joins T1-1  PENDING, but T1-1 was taken back

    settled with 3 entries
    T2 has 3 entries
    Finds
      #1  T2-1  jar
      #2  T1-2  lid

    Links
      T2-2:  T2-1 joins T1-1  PENDING, but T1-1 was taken back


    """
}

test "a link says that its end is a link, once that node's catalog has it" {
  script = """
    find T1 jar
    find T1 lid
    link T1 T1-2 joins T1-1
    find T2 rim
    link T2 T2-1 joins T1-3
    sync T2
    show T2
    settle
    show T2
    """
  expect played(script) == """
    T1 saved find T1-1, jar
    T1 saved find T1-2, lid
    T1 saved link T1-3, T1-2 joins T1-1
    T2 saved find T2-1, rim
    T2 saved link T2-2, T2-1 joins T1-3
    T2 has 2 entries
    T2 has 2 entries
    Finds
      #1  T2-1  rim

    Links
      T2-2:  T2-1 joins T1-3  PENDING, waiting for T1-3

    settled with 5 entries
    T2 has 5 entries
    Finds
      #1  T2-1  rim
      #2  T1-1  jar
      #3  T1-2  lid

    Links
      T2-2:  T2-1 joins T1-3  PENDING, but T1-3 is a link
      T1-3:  T1-2 joins T1-1  #3 joins #2


    """
}

test "a link names its first end that can never be a find, even before it's uploaded" {
  script = """
    find T1 jar
    find T1 ldi
    undo T1
    link T1 T1-1 lay with T3-1
    settle
    link T2 T3-1 joins T1-2
    link T2 T1-3 joins T1-2
    link T2 T1-2 joins T1-3
    link T2 T1-4 joins T1-1
    show T2
    """
  expect played(script) == """
    T1 saved find T1-1, jar
    T1 saved find T1-2, ldi
    T1 took back find T1-2, ldi
    T1 saved link T1-3, T1-1 lay with T3-1
    settled with 2 entries
    T2 saved link T2-1, T3-1 joins T1-2
    T2 saved link T2-2, T1-3 joins T1-2
    T2 saved link T2-3, T1-2 joins T1-3
    T2 saved link T2-4, T1-4 joins T1-1
    T2 has 2 entries
    Finds
      #1  T1-1  jar

    Links
      T1-3:  T1-1 lay with T3-1  PENDING, waiting for T3-1
      T2-1:  T3-1 joins T1-2     PENDING, but T1-2 was taken back
      T2-2:  T1-3 joins T1-2     PENDING, but T1-3 is a link
      T2-3:  T1-2 joins T1-3     PENDING, but T1-2 was taken back
      T2-4:  T1-4 joins T1-1     PENDING, waiting for T1-4


    """
}
