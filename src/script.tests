import ./samples { id }

test "blank lines and comments aren't steps" {
  expect parse_line(each("", " \t", "#", "#find T1 coin", "  # indented"), 3) is none
}

test "every line is counted, whether or not it's a step" {
  var script = Script.new(1)
  for line in ["# trench 2", "settle", "", "sync T1"] { script.add_line(line) }
  expect script.steps == [(2, :settle), (4, :sync(1))]
  expect script.add_line("sync T2") fails MalformedLine { number: 5, problem: :beyond_tablets }
}

test "a label is the rest of the line, trimmed" {
  expect parse_line("find T1   blue  bead #2  ", 3) == :write(1, :find("blue  bead #2"))
  expect parse_line(" find\tT3 T3 find é", 3) == :write(3, :find("T3 find é"))
}

test "a link reads back as it's printed, whichever tablets its ends name" (link: Link) {
  expect parse_line("link T2 {link.from} {link.relation.words} {link.to}", 2)
    == :write(2, :link(link))
}

test "any number of spaces separate words" {
  expect parse_line("link  T1  T1-1  lay   with  T9-10 ", 1)
    == :write(1, :link(Link { from: id(1, 1), relation: :lay_with, to: id(9, 10) }))
}

test "a cut may keep any number of entries" {
  expect parse_line("deliver m1 cut 0", 1) == :deliver_cut("m1", 0)
  expect parse_line("deliver m1 cut 99999999999999999999", 1) == :deliver_cut("m1", 1 << 56)
}

test "a malformed line says what's wrong with it" {
  cases: List<(Text, Malformed)> = [
    ("dig T1", :not_a_step),
    ("find", :not_a_step),
    ("find T1  ", :no_label),
    ("find T4 coin", :beyond_tablets),
    ("find registrar coin", :not_a_tablet),
    ("link T4 T1-1 joins T2-1", :beyond_tablets),
    ("link T1 T1-1 joins", :not_a_step),
    ("link T1 T1-1 touches T2-1", :not_a_relation),
    ("link T1 T1-1 lay T2-1", :not_a_relation),
    ("link T1 T1-1 joins T2-1 T2-2", :not_a_relation),
    ("link T1 T1-0 joins T2-1", :not_an_id),
    ("link T1 T1-1 joins T0-1", :not_an_id),
    ("link T1 T1-1 joins T2", :not_an_id),
    ("link T1 T1-1 joins T2-1-1", :not_an_id),
    ("link T1 T1-1 joins T2-9223372036854775808", :not_an_id),
    ("undo", :not_a_step),
    ("undo T1 T1-1", :not_a_step),
    ("undo registrar", :not_a_tablet),
    ("undo T4", :beyond_tablets),
    ("send registrar", :not_a_tablet),
    ("send T4", :beyond_tablets),
    ("deliver", :not_a_step),
    ("deliver 1", :not_a_message),
    ("deliver m", :not_a_message),
    ("deliver m-1", :not_a_message),
    ("deliver m1 cut", :not_a_step),
    ("deliver m1 at 1", :not_a_step),
    ("deliver m1 cut -1", :not_a_count),
    ("deliver T1 cut 1", :not_a_message),
    ("crash T4", :beyond_tablets),
    ("restart T4", :beyond_tablets),
    ("restart m1", :not_a_tablet),
    ("sync registrar", :not_a_tablet),
    ("sync T4", :beyond_tablets),
    ("settle T1", :not_a_step),
    ("show", :not_a_step),
    ("show T1 # a comment", :not_a_step),
    ("show T4", :beyond_tablets),
    ("show T0", :not_a_tablet),
    ("show T01", :not_a_tablet),
    ("show T+1", :not_a_tablet),
    ("show t1", :not_a_tablet),
  ]

  for (line, problem) in cases { expect problem_with(line) == problem }
  expect problem_with(concat(["find T1 ", [0xff]])) == :not_utf8
}

fn problem_with(line: [u8]) -> Malformed? {
  _ = parse_line(line, 3) catch problem { return problem }
  none
}
