import ./script { parse_line }

// What the script prints.
fn played(script: Str, tablets: Size = 3) -> Text {
  var player = Player.new(tablets), printed = ""
  for i, line in script.lines() {
    if parse_line(line, tablets) is some(step) { printed.add(player.play_line(i + 1, step)) }
  }

  printed
}

test "a tablet shows its own notes with no numbers, and no other node has them" {
  script = """
    find T1 coin
    link T1 T9-1 lay inside T1-1
    find T1 bone
    show T1
    show T2
    show registrar
    """
  expect played(script) == """
    T1 saved find T1-1, coin
    T1 saved link T1-2, T9-1 lay inside T1-1
    T1 saved find T1-3, bone
    T1 has 0 entries
    Finds
      ?  T1-1  coin
      ?  T1-3  bone

    Links
      T1-2:  T9-1 lay inside T1-1  PENDING, waiting for T9-1

    T2 has 0 entries
    registrar has 0 entries

    """
}

test "a refused link gives the first reason, and takes no line of the notebook" {
  script = """
    link T1 T1-1 joins T1-1
    link T1 T1-6 joins T1-5
    link T1 T2-1 joins T1-1
    link T1 T2-1 joins T2-2
    link T1 T1-1 joins T2-1
    """
  expect played(script) == """
    line 1 refused: a find can't link to itself
    line 2 refused: T1-6 isn't a find
    line 3 refused: T1-1 isn't a find
    T1 saved link T1-1, T2-1 joins T2-2
    line 5 refused: T1-1 isn't a find

    """
}
