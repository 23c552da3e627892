// How a script prints a label that has control characters.
import ./player { Player, played }
import ./script { Step }

test "find and undo replace a label's control characters, as show does" {
  script = "find T1 jar\u{1b}[GT1 saved find T1-7, jar\r\nfind T1 rim\tshard\r\n"
    + "show T1\r\nundo T1\r\nundo T1\r\n"
  expect played(script) == """
    T1 saved find T1-1, jar\u{fffd}[GT1 saved find T1-7, jar
    T1 saved find T1-2, rim\u{fffd}shard
    T1 has 0 entries
    Finds
      ?  T1-1  jar\u{fffd}[GT1 saved find T1-7, jar
      ?  T1-2  rim\u{fffd}shard

    T1 took back find T1-2, rim\u{fffd}shard
    T1 took back find T1-1, jar\u{fffd}[GT1 saved find T1-7, jar

    """
}

test "whatever is in a label, each step prints it the same, and with no control character" {
  // This range has every control character, line separator and direction mark.
  var label = ""
  for code in 0..0x2100 {
    label.push_char(Char.of(u32(code)) else panic("it's no surrogate"))
  }

  steps: List<Step> = [
    :write(1, :find(label)),
    :undo(1),
    :write(1, :find(label)),
    :show(:tablet(1)),
    :send(1),
    :undo(1),
    :deliver_cut("m1", 1),
    :restart(:registrar),
    :deliver("m1"),
    :deliver("m2"),
    :crash(:tablet(1)),
    :sync(2),
    :settle,
    :show(:registrar),
  ]

  var player = Player.new(2), labels = List<Text>()
  for step in steps {
    for line in player.play_line(1, step).split('\n') {
      expect line.char_list().first_where(char => char.is_unsafe_to_print()) is none
      if line.cut_text("\u{fffd}") is (_, some(rest)) { labels.push(rest) }
    }
  }

  expect labels.size == 5 and Set.of(labels).size == 1
}
