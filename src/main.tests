// These tests run the real main on a simulated machine.
import server/scenarios { CommandResult, run_command, write_file }
import ./simulation { with_lost_tablet, with_reused_number }

fn with_tool(scene: fn()) { scenarios.run(main, autostart: false, scene) }

test "a run prints the catalog and its result" with scenarios {
  with_tool(() => {
    result = run_command("--tablets 1 --finds 2 --links 1")
    expect result.exit_code == 0 and result.stderr == ""
    for part in ["#1  T1-1", "#2  T1-2", "Links\n", "and every rule held\n"] {
      expect result.stdout.contains(part)
    }
  })
}

test "the example in README.md" with scenarios {
  with_tool(() => {
    expected = """
      Finds
        #1  T1-1  bone 3
        #2  T1-2  bone 3
        #3  T2-1  shard 3
        #4  T2-3  shard 2

      Links
        T2-2:  T1-1 joins T1-2  #1 joins #2
        T2-4:  T2-3 joins T3-3  PENDING, waiting for T3-3

      Tablets
        T1  has 6 of 6 entries  0 notes still to upload
        T2  has 6 of 6 entries  0 notes still to upload
        T3  has 0 of 6 entries  3 notes still to upload

      Finds: 6 recorded, 4 numbered
      Links: 3 noted, 1 resolved, 1 reached the registrar before their find
      Messages: 135 sent, 60 lost, 12 repeated
      Outages: 3
      Crashes: 5, of which 3 cut a write short
      Result: settled by 2:06.000, and every rule held

      """
    expect run_command("--finds 6 --links 3 --stranded 1 --seed 4")
      == CommandResult { stdout: expected }
  })
}

test "a trace lists each thing that happens, and then the report" with scenarios {
  with_tool(() => {
    arguments = "--tablets 2 --finds 2 --links 1 --duration 2s --delay 1s --repeat 30 "
      + "--crashes 1 --outages 1 --seed 515 --trace"
    expected = """
       0:00.000    sent       T1 -> registrar: 0 notes, has 0
       0:00.000    sent       T2 -> registrar: 0 notes, has 0
       0:00.000    lost       T2 -> registrar: 0 notes, has 0
       0:00.044    delivered  T1 -> registrar: 0 notes, has 0
       0:00.044    sent       registrar -> T1: 0 entries after 0
       0:00.081    delivered  registrar -> T1: 0 entries after 0
       0:00.117  T1 is out of range until 0:00.897
       0:00.362  T1 saved find T1-1, bone 1
       0:00.362    sent       T1 -> registrar: 1 note, has 0
       0:00.362    lost       T1 -> registrar: 1 note, has 0
       0:00.788  T2 saved find T2-1, shard 2
       0:00.788    sent       T2 -> registrar: 1 note, has 0
       0:00.788    lost       T2 -> registrar: 1 note, has 0
       0:01.003  T2 saved link T2-2, T2-1 joins T1-1
       0:01.003    sent       T2 -> registrar: 2 notes, has 0
       0:01.033    delivered  T2 -> registrar: 2 notes, has 0
       0:01.162  registrar crashed in the middle of a write
       0:01.362    sent       T1 -> registrar: 1 note, has 0
       0:01.362    repeated   T1 -> registrar: 1 note, has 0
       0:01.392    lost       T1 -> registrar: 1 note, has 0
       0:01.404    lost       T1 -> registrar: 1 note, has 0
       0:02.003    sent       T2 -> registrar: 2 notes, has 0
       0:02.051    lost       T2 -> registrar: 2 notes, has 0
       0:03.362    sent       T1 -> registrar: 1 note, has 0
       0:03.388    lost       T1 -> registrar: 1 note, has 0
       0:04.003    sent       T2 -> registrar: 2 notes, has 0
       0:04.030    lost       T2 -> registrar: 2 notes, has 0
       0:05.152  registrar restarted
       0:05.152  registrar saved find T2-1 as #1
       0:05.152  registrar got link T2-2 before its find
       0:05.152  link T2-2, T2-1 joins T1-1: PENDING, waiting for T1-1
       0:07.362    sent       T1 -> registrar: 1 note, has 0
       0:07.378    delivered  T1 -> registrar: 1 note, has 0
       0:07.533  registrar saved find T1-1 as #2
       0:07.533  link T2-2, T2-1 joins T1-1: #1 joins #2
       0:07.533    sent       registrar -> T1: 3 entries after 0
       0:07.579    delivered  registrar -> T1: 3 entries after 0
       0:08.003    sent       T2 -> registrar: 2 notes, has 0
       0:08.013    delivered  T2 -> registrar: 2 notes, has 0
       0:08.013    sent       registrar -> T2: 3 entries after 0
       0:08.040    delivered  registrar -> T2: 3 entries after 0

      Finds
        #1  T2-1  shard 2
        #2  T1-1  bone 1

      Links
        T2-2:  T2-1 joins T1-1  #1 joins #2

      Tablets
        T1  has 3 of 3 entries  0 notes still to upload
        T2  has 3 of 3 entries  0 notes still to upload

      Finds: 2 recorded, 2 numbered
      Links: 1 noted, 1 resolved, 1 reached the registrar before their find
      Messages: 14 sent, 8 lost, 1 repeated
      Outages: 1
      Crashes: 1, of which 1 cut a write short
      Result: settled by 0:09.000, and every rule held

      """
    expect run_command(arguments) == CommandResult { stdout: expected }
  })
}

test "the report's numbers and counts are those in the trace" with scenarios {
  with_tool(() => {
    traced = run_command("--trace --seed {each(1..=3)}").stdout
    (trace_text, some(summary)) = traced.cut_text("\n\n") else panic("there's no report")
    crashes = trace_text.count(" crashed")
    expect summary.contains(
      "Crashes: {crashes}, of which {trace_text.count("middle of a write")} cut"
    )
    expect summary.contains("Outages: {trace_text.count("out of range")}\n")
    expect summary.contains(", {trace_text.count("before its find")} reached the registrar")

    rows = summary.lines().filter(line => line.starts_with("  #"))
    expect rows.size == 20
    for row in rows {
      [number, id, kind, count] = row.words().list() else panic("a label has two words")
      expect trace_text.count(" saved find {id}, {kind} {count}\n") == 1
      expect trace_text.count(" registrar saved find {id} as ") == 1
      expect trace_text.contains(" registrar saved find {id} as {number}\n")
    }
  })
}

test "settings that make no sense are refused" with scenarios {
  with_tool(() => {
    arguments = each(
      "--tablets 0",
      "--finds -1",
      "--finds 1",
      "--duration -1s",
      "--seed x",
      "x",
      "--loss 101",
      "--repeat -1",
      "--delay -1s",
      "--runs 0",
      "--runs 2 --trace",
      "--runs 2 --seed 9223372036854775807",
      "--tablets 2 --stranded 2",
    )

    expect run_command(arguments) is CommandResult { exit_code: 2, stdout: "", .. }
  })
}

test "an error names the option or the file that's wrong" with scenarios {
  with_tool(() => {
    (arguments, named) =
      each(("--tablets 2 --stranded 2", "--stranded"), ("--script missing.txt", "missing.txt"))
    result = run_command(arguments)
    expect result.exit_code == 2 and result.stdout == "" and result.stderr.contains(named)
  })
}

test "a trace shows a link waiting and then resolving, and doesn't change the run" with scenarios {
  with_tool(() => {
    // Nothing gets through until evening, when the tablets upload one after another.
    traced = run_command("--loss 100 --trace").stdout
    expect traced.ends_with("\n\n" + run_command("--loss 100").stdout)

    pending = traced.lines().first_where(line => line.contains("PENDING")) else panic("none waited")
    (link, _) = pending[11..].cut(':')
    expect traced.contains("{link}: #")
  })
}

test "a trace never says when a stranded tablet will be back in range" with scenarios {
  with_tool(() => {
    traced = run_command("--tablets 2 --stranded 1 --outages 10 --trace").stdout
    expect traced.count("T2 is out of range until") == 0
    expect traced.count("T1 is out of range until") == 10
  })
}

test "--runs prints a line for each seed, and how many passed" with scenarios {
  with_tool(() => {
    expected = """
      seed 7: settled by 2:07.000, and every rule held
      seed 8: settled by 2:21.000, and every rule held
      Result: 2 of 2 runs passed

      """
    expect run_command("--seed 7 --runs 2") == CommandResult { stdout: expected }
  })
}

test "--runs gives each seed the result that it has alone" with scenarios {
  with_tool(() => {
    var expected = ""
    for seed in [7, 8] {
      (_, some(result)) =
        run_command("--seed {seed}").stdout.cut_text("Result: ") else panic("none")
      expected.add("seed {seed}: {result}")
    }

    expect run_command("--seed 7 --runs 2")
      == CommandResult { stdout: expected + "Result: 2 of 2 runs passed\n" }
    expect run_command("--runs 1 --seed 9223372036854775807").exit_code == 0
  })
}

// The command, but seed 2 breaks a rule and seed 4 never settles.
fn spoiled_main() -> u8 {
  command(settings => match settings.seed {
    2 => with_reused_number(settings)
    4 => with_lost_tablet(settings)
    else => Simulation.new(settings)
  })
}

test "a run that breaks a rule, or never settles, says so and exits with 1" with scenarios {
  scenarios.run(spoiled_main, autostart: false, () => {
    (seed, ending) =
      each((2, ": T1-1 was given to two notes\n"), (4, ": still not settled at 7:32.000\n"))
    result = run_command("--seed {seed}" + each("", " --trace"))
    expect result.exit_code == 1 and result.stderr == ""
    expect result.stdout.contains("\nResult: FAILED") and result.stdout.ends_with(ending)
  })
}

test "--runs tries every seed, and exits with 1 if any of them fails" with scenarios {
  scenarios.run(spoiled_main, autostart: false, () => {
    // The failure comes last, first, in the middle, alone, twice and not at all.
    (first, runs, passed) = each((1, 2, 1), (2, 2, 1), (3, 3, 2), (4, 1, 0), (1, 5, 3), (5, 2, 2))
    result = run_command("--seed {first} --runs {runs}")
    expect result.exit_code == (if passed == runs { 0 } else { 1 }) and result.stderr == ""

    lines = result.stdout.lines()
    expect lines.size == runs + 1 and lines[runs].starts_with("Result: {passed} of {runs} run")
    for i, line in lines[..runs] {
      seed = first + i
      expect line.starts_with(
        if seed is 2 | 4 { "seed {seed}: FAILED" } else { "seed {seed}: settled" }
      )
    }
  })
}

fn run_script(text: [u8], options: Str = "") -> CommandResult {
  write_file("dig.txt", text)
  run_command("--script dig.txt {options}")
}

test "a script prints only its steps, counts every line, and exits with 0" with scenarios {
  with_tool(() => {
    expect run_script("# A comment\r\n\r\nlink T4 T4-1 joins T1-1\r\nfind T4 coin", "--tablets 4")
      == CommandResult { stdout: "line 3 refused: T4-1 isn't a find\nT4 saved find T4-1, coin\n" }
    expect run_script("", each("", "--tablets=1")) == CommandResult {}
  })
}

test "lines may be indented, and ten tablets settle in order of their numbers" with scenarios {
  with_tool(() => {
    text = "\t# Trench 10 is recorded first, and settles last.\n  find T10 lid\nfind T2 jar\n"
      + "\tlink\tT10  T10-1 lay   with\tT2-1\nsettle\nshow T9\n"
    expected = """
      T10 saved find T10-1, lid
      T2 saved find T2-1, jar
      T10 saved link T10-2, T10-1 lay with T2-1
      settled with 3 entries
      T9 has 3 entries
      Finds
        #1  T2-1   jar
        #2  T10-1  lid

      Links
        T10-2:  T10-1 lay with T2-1  #2 lay with #1


      """
    expect run_script(text, "--tablets 10") == CommandResult { stdout: expected }
  })
}

test "a misspelled provisional number is malformed" with scenarios {
  with_tool(() => {
    expect run_script("find T1 jar\nfind T2 lid\nlink T2 T2-1 joins T01-1\nsettle\n")
      == CommandResult {
        exit_code: 2,
        stderr: "findsync: line 3: a provisional number is written like T1-1\n",
      }
  })
}

test "the first malformed line is named, and nothing plays" with scenarios {
  with_tool(() => {
    result = run_script("""
      find T1 coin
      # There are only three tablets.
      find T4 bone
      link T1 T1-1 touches T2-1
      """)
    expect result == CommandResult {
      exit_code: 2,
      stderr: "findsync: line 3: the dig has no such tablet, so give more --tablets\n",
    }
  })
}

test "a line with a CR inside it is malformed, even a comment" with scenarios {
  with_tool(() => {
    (text, line) = each(
      ("find T1 jar\rfind T1 lid\rsettle", 1),
      ("find T1 jar\r\n\r\n# trench 2\rfind T1 lid\rsettle\r", 3),
    )

    expect run_script(text) == CommandResult {
      exit_code: 2,
      stderr: "findsync: line {line}: a line ends with LF or CR LF, and not with CR alone\n",
    }
  })
}

table SomeLine | text: Str {
  find         | "find T1 jar"
  settle       | "settle"
  comment      | "# trench 2"
  blank        | " "
}

table Ending | text: Str {
  lf         | "\n"
  cr_lf      | "\r\n"
  lf_cr      | "\n\r"
  cr_cr_lf   | "\r\r\n"
  cr         | "\r"
}

test "however its lines end, a script plays every step or is refused" (
  lines: List<(SomeLine, Ending)>,
) with scenarios {
  with_tool(() => {
    result = run_script(lines.map(((line, ending)) => line.text + ending.text).join(""))
    if result.exit_code == 0 {
      expect result == run_script(lines.map(((line, _)) => line.text + "\n").join(""))
    } else {
      expect result is CommandResult { exit_code: 2, stdout: "", .. }
      expect lines[..lines.size - 1].any(((_, ending)) => ending is :cr)
    }
  })
}

test "only a tablet can undo" with scenarios {
  with_tool(() => {
    expect run_script("find T1 jar\nundo T1\nundo registrar\n")
      == CommandResult { exit_code: 2, stderr: "findsync: line 3: a tablet is written like T1\n" }
  })
}

test "a script that can't be read exits with 2" with scenarios {
  with_tool(() => {
    expect run_command(each("--script missing.txt", "--script .", "--script"))
      is CommandResult { exit_code: 2, stdout: "", .. }
  })
}

test "no option but --tablets goes with a script, even at its default" with scenarios {
  with_tool(() => {
    option = each(
      "--loss 50",
      "--seed 1",
      "--finds 20",
      "--links=10",
      "--duration 2m",
      "--loss 20",
      "--repeat 10",
      "--delay 10s",
      "--outages 3",
      "--crashes 6",
      "--stranded 0",
      "--trace",
      "--runs 1",
    )

    result = run_script("find T1 coin\n", option)
    expect result.exit_code == 2 and result.stdout == ""
    expect result.stderr.contains("only --tablets may go with --script")
  })
}

test "the script in README.md" with scenarios {
  with_tool(() => {
    text = """
      find T1 jar
      find T1 lid
      link T1 T1-2 joins T1-1
      send T1
      deliver m1 cut 1
      sync T1
      restart registrar
      show registrar
      show T1
      """
    expected = """
      T1 saved find T1-1, jar
      T1 saved find T1-2, lid
      T1 saved link T1-3, T1-2 joins T1-1
      m1: T1 -> registrar: 3 notes, has 0
      registrar crashed in the middle of a write
      line 6 refused: registrar is down
      registrar restarted
      registrar has 1 entry
      Finds
        #1  T1-1  jar

      T1 has 0 entries
      Finds
        ?  T1-1  jar
        ?  T1-2  lid

      Links
        T1-3:  T1-2 joins T1-1  PENDING, waiting for T1-2


      """
    expect run_script(text) == CommandResult { stdout: expected }
  })
}
