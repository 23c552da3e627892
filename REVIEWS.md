# Reviews

## 2027-01-06, of d0a1bc3: no bug found

### What was tried
- 5,000 random scripts, against a new model written from the tickets. They mixed undos with late, repeated and cut messages, restarts, labels that look like numbers or steps, and backlogs around the limits of 32 notes and 256 entries. All the output matched.
- 1,500 random runs with extreme options, such as total loss, no digging time, 300 crashes and stranded tablets. Each report agreed with its trace. Some 26,000 more seeds settled.
- Malformed lines, huge numbers, forbidden options, a byte-order mark, and labels in other alphabets or with control characters. Scripts that were empty, cut short, linked, piped, replaced during play, or the program's own output.
- Scripts of 100,000 steps, and a label of 10 MB. With 3 tablets each took under a second. 50,000 finds, each with a `settle`, took 6 s and 1.4 GB on 100 tablets.

### Gaps for the owner to decide
NOTES.md or README.md names each of these, so they aren't counted as bugs. The worst is first, and `;` stands for a new line.

1. **An undo can report success, and the slip still go into the catalog for good.** `find T1 ldi; send T1; undo T1; find T1 lid; deliver m1; settle; show T1` prints `T1 took back find T1-1, ldi`, with no warning, and then lists both `#1 T1-1 ldi` and `#2 T1-2 lid`. So one object has two permanent numbers. T1 then refuses a link with `T1-1 isn't a find`, though it shows that find as #1 and T2 may link to it. A wrong link that's sent and taken back returns too, as resolved. The ticket says that `show` doesn't list a note that was taken back. Should such an undo be refused, or warn? This is the second open question in NOTES.md.
2. **Correcting a find strands other tablets' links to it.** `find T1 ldi; find T2 jar; link T2 T2-1 joins T1-1; undo T1; find T1 lid; settle; show T2` leaves the link `PENDING, waiting for T1-1` for good, since the lid is now T1-2. It looks just like a link whose find is late. Should T2's recorder be told?
3. **A huge count runs out of memory.** `--finds 72057594037927936` exits with 102 and a stack trace, and not with 2. No real dig is that large.

A link with another tablet's number mistyped does resolve to whichever find later gets that number, but the owner has already decided against a check digit. Lost disks, twin tablets and work during a write are settled limits too, and the command can't bring them about.

### Small things, which an owner could fairly want
- A file whose lines end in CR alone is read as one line. If it starts with a `find`, the later steps become part of the label.
- Only ASCII spaces are trimmed, so a label that's just a no-break space is accepted.
- `show` leaves invisible direction marks, such as U+200F, out of a label.

## 2027-01-06, of 73410e3: no bug found

This second review looked where the first didn't. The program is the same, so the three gaps above are still open.

### What was tried
- **Older builds,** since the undo ticket says that other output mustn't change. 2,000 random scripts without `undo` printed just what a3a17cf prints, and 1,000 traced runs just what 0beff3e prints.
- **Edits that shouldn't matter,** to 2,000 random scripts with undos. Dropping the refused steps and the `show`s changed no other output. Nor did crashing and restarting every running node after every step. After `settle`, all nodes showed the same catalog.
- **Timing,** in those 1,000 traces. A running tablet called at once after a save or a restart, and at least every 30 seconds. Nothing reached a node that was down or out of range. A seed gave the same result alone, with `--trace` and under `--runs`. In five longer runs, losses and repeats came at about the rates asked for.
- **Long and wide digs.** All settled: a 90-day season with 10 tablets and 25,000 notes in 8 s, a year's digging or delay in 12 s, 10,000 tablets in 2 s, `--crashes 100000`, and a million outages. README.md's figures for 150,000 notes are right.
- **The command's surroundings.** Odd file names, a folder, a loop of links, UTF-16, a named pipe that stalls in mid-line, and repeated or misspelled options. Output that was closed, read-only, full, left unread in a non-blocking pipe, or appended to the script itself. SIGINT, SIGTERM and SIGHUP each stopped it at once, and never with exit code 0.
- **Other shapes of long script,** such as 33,333 links that all come before their finds, one huge label among 100,000 finds, and half a million combining marks. Each took under 2 s, but for 99,000 `settle`s on 1,000 tablets, which took 9 s.

### Gaps for the owner to decide
NOTES.md allows both, so they aren't counted as bugs. `;` stands for a new line.

1. **A link to another tablet's link waits for good, and looks merely late.** Links take provisional numbers too, so T1's third find needn't be T1-3. `find T1 jar; find T1 lid; link T1 T1-2 joins T1-1; find T1 base; find T2 rim; link T2 T2-1 joins T1-3; settle; show T2` prints `PENDING, waiting for T1-3`, right under the line that lists T1-3 as a link. Here the catalog already shows that no such find can come, so it would take no check digit to catch the slip. Should `show` say so?
2. **A control character in a label can hide the find's real number on a terminal.** `find` and `undo` print a label as it was written. With a CR after `jar`, the line `find T1 jar<CR>T1 saved find T1-7, jar` saves T1-1, and prints that CR, so a terminal writes `T1 saved find T1-7, jar` over the true line. `show` is safe. This matters only if scripts come from people who aren't trusted. Should those two steps replace control characters too?

### Small things, which no real dig would meet
- Each `send` takes memory for all the labels in its request until the script ends. 32 waiting finds and 99,968 `send`s took 0.9 GB with labels of 200 bytes, and 3.4 GB with labels of 1,000.
- A run with very many links and very few finds is slow. `--finds 2 --links 300000 --duration 1h` took 38 s.
