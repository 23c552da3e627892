# Reviews

## 2027-01-06, of d0a1bc3: no bug found

### What was tried
- 5,000 random scripts, against a new model written from the tickets. They mixed undos with late, repeated and cut messages, restarts, labels that look like numbers or steps, and backlogs around the limits of 32 notes and 256 entries. All the output matched.
- 1,500 random runs with extreme options, such as total loss, no digging time, 300 crashes and stranded tablets. Each report agreed with its trace. Some 26,000 more seeds settled.
- Malformed lines, huge numbers, forbidden options, a byte-order mark, and labels in other alphabets or with control characters. Scripts that were empty, cut short, linked, piped, replaced during play, or the program's own output.
- Scripts of 100,000 steps, and a label of 10 MB. With 3 tablets each took under a second. 50,000 finds, each with a `settle`, took 6 s and 1.4 GB on 100 tablets.

### Gaps for the owner to decide
NOTES.md or README.md names each of these, so they aren't counted as bugs. The worst is first, and `;` stands for a new line.

1. **An undo can report success, and the slip still go into the catalog for good.** `find T1 ldi; send T1; undo T1; find T1 lid; deliver m1; settle; show T1` prints `T1 took back find T1-1, ldi`, with no warning, and then lists both `#1 T1-1 ldi` and `#2 T1-2 lid`. So one object has two permanent numbers. T1 then refuses a link with `T1-1 isn't a find`, though it shows that find as #1 and T2 may link to it. A wrong link that's sent and taken back returns too, as resolved. The ticket says that `show` doesn't list a note that was taken back. Should such an undo be refused, or warn? This is the second open question in NOTES.md.
2. **Correcting a find strands other tablets' links to it.** `find T1 ldi; find T2 jar; link T2 T2-1 joins T1-1; undo T1; find T1 lid; settle; show T2` leaves the link `PENDING, waiting for T1-1` for good, since the lid is now T1-2. It looks just like a link whose find is late. Should T2's recorder be told?
3. **A huge count runs out of memory.** `--finds 72057594037927936` exits with 102 and a stack trace, and not with 2. No real dig is that large.

A link with another tablet's number mistyped does resolve to whichever find later gets that number, but the owner has already decided against a check digit. Lost disks, twin tablets and work during a write are settled limits too, and the command can't bring them about.

### Small things, which an owner could fairly want
- A file whose lines end in CR alone is read as one line. If it starts with a `find`, the later steps become part of the label.
- Only ASCII spaces are trimmed, so a label that's just a no-break space is accepted.
- `show` leaves invisible direction marks, such as U+200F, out of a label.
