# Provisional Find Number Sync

On an archaeological dig, each object that's unearthed is a *find*, and needs a permanent number. Recorders work offline on tablets, where they give finds provisional numbers and record *links* between them, such as "this shard joins that one". One computer, the *registrar*, hands out the permanent numbers when the tablets can reach it.

This program has the rules that the tablets and the registrar follow. It tries them on a simulated network that loses, delays and repeats messages, while the machines crash and restart. You can have it make up a dig at random, or write your own as a script.

## How a find gets its number

1. A recorder saves a find or a link as a *note* in the tablet's notebook. Its provisional number says where it is, so `T2-7` is line 7 on tablet 2. That number is only shown or uploaded once the line is on disk. Links take lines too, as do notes that were taken back, so the numbers of a tablet's finds have gaps.
2. The tablet calls the registrar with a *request*, which carries its waiting notes, oldest first.
3. The registrar adds each note that it hasn't seen to the *catalog*, where it's called an *entry*. It gives each find the next permanent number, such as `#3`, so those have no gaps.
4. Once the catalog is on its disk, the registrar sends an *answer*, with the next part of the catalog that the tablet lacks. Every tablet copies the whole catalog in this way, and uploads each of its notes until it sees it there.

A request and its answer are an *exchange*. A tablet that gets no answer tries again after 1 second, doubles the wait up to 30 seconds, and never gives up. It's *in sync* when it's running with nothing left to save, it has the whole catalog, and that has all its notes but those that it took back. Then it calls every 5 seconds.

A link names its two finds by provisional number, and never by label. It's *pending* until the catalog has both, and then it *resolves* to their permanent numbers.

## Running a random dig

Run `stet build`, which writes the program to tmp/main. In this dig the third tablet is stranded out of range, so a link to one of its finds stays pending:

    $ tmp/main --finds 6 --links 3 --stranded 1 --seed 4
    Finds
      #1  T1-1  bone 3
      #2  T1-2  bone 3
      #3  T2-1  shard 3
      #4  T2-3  shard 2

    Links
      T2-2:  T1-1 joins T1-2  #1 joins #2
      T2-4:  T2-3 joins T3-3  PENDING, waiting for T3-3

    Tablets
      T1  has 6 of 6 entries  0 notes still to upload
      T2  has 6 of 6 entries  0 notes still to upload
      T3  has 0 of 6 entries  3 notes still to upload

    Finds: 6 recorded, 4 numbered
    Links: 3 noted, 1 resolved, 1 reached the registrar before their find
    Messages: 135 sent, 60 lost, 12 repeated
    Outages: 3
    Crashes: 5, of which 3 cut a write short
    Result: settled by 2:06.000, and every rule held

Here are some other runs to try:

    tmp/main                       # 3 tablets, 20 finds and 10 links, with faults
    tmp/main --trace               # also prints each message, crash and pending link
    tmp/main --runs 1000 --loss 60 # tries many seeds
    tmp/main --help                # lists the options

Time is simulated, and the same options give the same run. The faults stop when the digging does, and the run goes on until it has *settled*, with every tablet that's in range in sync. The program exits with 0 if the run settled and every rule held, 1 if not, 2 for a wrong option and 3 if its output was lost.

Every tablet's catalog is held in memory, so 20 tablets with 150,000 notes take about 1 GB and 5 seconds. The counts have no practical upper limit, and a huge one runs out of memory.

## Playing your own dig

`--script FILE` plays one step a line, with no clock and no chance. Only `--tablets` may go with it. In this script the registrar crashes when it has saved just one of three notes:

    $ cat > tmp/dig.txt <<END
    find T1 jar
    find T1 lid
    link T1 T1-2 joins T1-1
    send T1
    deliver m1 cut 1
    sync T1
    restart registrar
    show registrar
    show T1
    END
    $ tmp/main --script tmp/dig.txt
    T1 saved find T1-1, jar
    T1 saved find T1-2, lid
    T1 saved link T1-3, T1-2 joins T1-1
    m1: T1 -> registrar: 3 notes, has 0
    registrar crashed in the middle of a write
    line 6 refused: registrar is down
    registrar restarted
    registrar has 1 entry
    Finds
      #1  T1-1  jar

    T1 has 0 entries
    Finds
      ?  T1-1  jar
      ?  T1-2  lid

    Links
      T1-3:  T1-2 joins T1-1  PENDING, waiting for T1-2

A `?` marks a find whose permanent number the tablet doesn't have yet.

A *node* is the registrar or a tablet, and is written as `registrar` or like `T1`. Every node starts running and empty, and each step saves what it changes, unless its write is cut short. Blank lines and lines that start with `#` are skipped.

| Step | What it does |
|-|-|
| `find T1 LABEL` | Records a find, labeled with the rest of the line. |
| `link T1 T1-1 joins T2-1` | Records a link, which may also say `lay with` or `lay inside`. Either find may be on a tablet outside this dig. |
| `undo T1` | Takes back the tablet's last note, even offline, unless any request has carried it, delivered or not. Another takes back the one before. The note's number isn't used again. |
| `send T1` | Sends the tablet's next request, without waiting until it's due. Messages are named m1, m2 and so on. |
| `deliver m1` | Hands over that message as it was sent, however late or often. A request's answer is a new message. |
| `deliver m1 cut K` | Cuts the receiver's write short, by crashing it as it saves. Only the first K entries that are new to it survive, and nothing is answered. |
| `crash NODE`, `restart NODE` | Stops or starts a node. |
| `sync T1` | Makes faultless exchanges until the tablet is in sync. |
| `settle` | Restarts whatever is down, and syncs every tablet. |
| `show NODE` | Lists the finds and links in that node's catalog, and then a tablet's own notes that it lacks. |

A step that can't be done is refused, and play goes on. A script exits with 0 even then, and with 3 if its output was lost. An unreadable file, a forbidden option or a malformed line exits with 2 before anything plays, and the first such line is named. 100,000 steps take about a second, plus the time to print what `show` lists. Each `settle` visits every tablet.

### Links that can never resolve

`show` says when a pending link can never resolve, so that the recorder can note it again. It names the first end of the link to which either of these applies, even if the other is merely late or the link isn't uploaded yet:

- It says `PENDING, but T1-3 is a link` if that node's catalog has the end as a link.
- It says `PENDING, but T1-1 was taken back` if that node's catalog lacks the end and has a later note, find or link, of the same tablet. Until then the catalog can't tell, so the link is still `waiting for` it, even on the tablet that took the note back. If that tablet never uploads a later note, it waits for good.

## What's proved

These promises hold for any number of tablets, and any order of saves, undos, losses, delays, repeats, crashes and restarts, in a random run or a script.

1. **A find keeps one permanent number, and no other find gets it.** That number is on the registrar's disk before it's sent to any tablet, so no two tablets disagree. An object that's recorded twice counts as two finds.
2. **A saved provisional number always means the same note,** and that note is what the registrar enters under it. No crash loses a saved note or entry.
3. **A link resolves to the very finds that it names.** It's pending just until the catalog has both, and then keeps their numbers. If a saved catalog tells that a link can never resolve, that's true, and so is the reason.
4. **An undo takes back just the tablet's last remaining note, for good.** That note never reaches any catalog. If a running tablet has such a note, it refuses the undo just when its catalog has the note, or it has marked the note as sent.
5. **A running tablet takes every find.** It refuses a link just when both ends are the same, or an end is one of its own numbers that isn't a saved find or was taken back.
6. **The tablets get in sync,** whatever state the faults have left, if the nodes restart, the recorders stop and the tablets in range take turns to make exchanges. No number of late answers can put off a tablet's next call beyond 30 seconds after its last.

It's also proved that each step of a script leaves nothing unsaved, and that a refused step or a `show` changes nothing. In a script, a tablet's catalog only grows when an answer is delivered to it, or in its `sync` or a `settle`, and only its own `undo` takes back its notes. `stet prove --list-claims` lists every claim.

### Where the proofs stop

- They're about the simulated dig, where a disk keeps what it has saved, a crash keeps the first few notes of a write and never half of one, and messages aren't corrupted or forged.
- They're about what the nodes hold, and not what's printed.
- Apart from the exchanges of `sync` and `settle`, they don't rule out a panic, which would stop the program.
- A save is one step, which puts all that the node holds on its disk. With a real disk, a node would have to hold back new notes and messages while it writes, or it could announce a number that isn't on disk. An undo and its save are one step too, on a tablet with no unsaved note, so no crash falls between them. So are a call and the save of how far the tablet has sent, which has to be on disk before the request leaves.
- They say that enough exchanges lead to sync, and not how long that takes. Reaching sync is proved for tablets that take turns (src/settling.stet). Where exchanges overlap, it's only proved that an answered call makes progress if no message is lost and no node crashes meanwhile, and not that the registrar ever finds a moment to answer (src/overlap.stet).
- A script's `sync` and `settle` run src/settling.stet, but a random run doesn't, and nothing runs src/overlap.stet but its test. Both call the same methods of `Site` that the simulation does.
- They assume that memory doesn't run out, and that fewer than 2^63 messages are sent.

## What's only tested

- **Random runs.** Tests check that the simulation wakes each node, finishes its writes and delivers its messages, so that a run settles before its deadline. They check that it really makes each kind of fault, and links that wait for either find or both.
- **A tablet's calls.** Tests check that the wait between retries doubles, that a tablet fetches the next part of a long catalog at once, and that a note is only marked as sent if a request has carried it.
- **Scripts.** Tests cover how a script is read, which steps are refused and why, which message a name stands for, and what each step does. Random scripts are compared with a plain model, and long ones have to be quick.
- **All that's printed.** Tests cover the report, the trace and each step's output. They check that `show` prints from one node's catalog alone, leaves out a note that was taken back and names the right end of a link that can never resolve, and that no step prints a label's control characters.
- **The options and exit codes.** No real run is known to fail, so the tests of exit code 1 run the command on simulations that they have spoiled.

Each random run is also checked as it goes, by src/audit.stet, which keeps its own record of what recorders entered and what the registrar announced. The audit itself is only tested.

## Reading the code

The code uses the words above, and a few more. The *ledger* is the catalog as it is on the registrar's disk. A *site* is a whole dig, and a *station* is one tablet's disk and memory. A *standing* note is one that's saved and hasn't been taken back.

Start with src/tablet.stet and src/registrar.stet, which have the nodes' rules and do no input or output. AGENTS.md has a map of the rest, and NOTES.md has the rules that must always hold. To check a change, run `stet prove --thorough` and then `stet test --thorough --scripts`.
