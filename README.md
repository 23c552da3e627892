# Provisional Find Number Sync

Offline tablets on a dig give finds provisional numbers and note links between them. One registrar turns those into permanent numbers. This program has the rules for both, and runs them on a simulated network that loses, delays and repeats messages while nodes crash and restart. It can also play a dig that you write out as a script.

## Running it

    stet build                     # writes tmp/main
    tmp/main                       # 3 tablets, 20 finds and 10 links, with faults
    tmp/main --trace               # also prints each message, crash and pending link
    tmp/main --runs 1000 --loss 60 # tries many seeds
    tmp/main --script dig.txt      # plays your own steps
    tmp/main --help                # lists the options

Time is simulated, and the same options give the same run. The faults stop when the digging does, and the run goes on until the tablets have settled. It exits with 0 if they did and every rule held, 1 if not, 2 for a wrong option and 3 if its output was lost. Every tablet's catalog is held in memory: 20 tablets with 150,000 notes take about 1 GB and 5 seconds. The counts have no practical upper limit, so a huge one runs out of memory.

Here the third tablet never comes into range, so the links to its finds stay pending:

    $ tmp/main --finds 6 --links 3 --stranded 1 --seed 4
    Finds
      #1  T1-1  bone 3
      #2  T1-2  bone 3
      #3  T2-1  shard 3
      #4  T2-3  shard 2

    Links
      T2-2:  T1-1 joins T1-2  #1 joins #2
      T2-4:  T2-3 joins T3-3  PENDING, waiting for T3-3

    Tablets
      T1  has 6 of 6 entries  0 notes still to upload
      T2  has 6 of 6 entries  0 notes still to upload
      T3  has 0 of 6 entries  3 notes still to upload

    Finds: 6 recorded, 4 numbered
    Links: 3 noted, 1 resolved, 1 reached the registrar before their find
    Messages: 135 sent, 60 lost, 12 repeated
    Outages: 3
    Crashes: 5, of which 3 cut a write short
    Result: settled by 2:06.000, and every rule held

## Playing a script

`--script FILE` plays one step a line, with no clock and no chance. Only `--tablets` may go with it. Blank lines and lines that start with `#` are skipped. Every node starts running and empty, and each step saves what it changes unless it's cut. A NODE is `registrar` or a tablet.

| Step | What it does |
|-|-|
| `find T1 LABEL` | Records a find, labeled with the rest of the line. |
| `link T1 T1-1 joins T2-1` | Records a link, which may also say `lay with` or `lay inside`. An end may be on a tablet outside this dig. |
| `undo T1` | Takes back the tablet's last note, even offline, unless any request has carried it, delivered or not. Another takes back the one before. The note's number isn't used again. |
| `send T1` | Makes the tablet's next request, due or not. Messages are named m1, m2 and so on. |
| `deliver m1` | Hands over that message as it was sent, however late or often. A request's answer is a new message. |
| `deliver m1 cut K` | Crashes the receiver as it saves. Only the first K entries that are new to it survive, and nothing is answered. |
| `crash NODE`, `restart NODE` | Stops or starts a node. |
| `sync T1` | Makes faultless exchanges until the tablet is in sync. |
| `settle` | Restarts whatever is down, and syncs every tablet. |
| `show NODE` | Lists the finds and links in that node's catalog, and then a tablet's own notes that it lacks. |

    $ cat dig.txt
    find T1 jar
    find T1 lid
    link T1 T1-2 joins T1-1
    send T1
    deliver m1 cut 1
    sync T1
    restart registrar
    show registrar
    show T1
    $ tmp/main --script dig.txt
    T1 saved find T1-1, jar
    T1 saved find T1-2, lid
    T1 saved link T1-3, T1-2 joins T1-1
    m1: T1 -> registrar: 3 notes, has 0
    registrar crashed in the middle of a write
    line 6 refused: registrar is down
    registrar restarted
    registrar has 1 entry
    Finds
      #1  T1-1  jar

    T1 has 0 entries
    Finds
      ?  T1-1  jar
      ?  T1-2  lid

    Links
      T1-3:  T1-2 joins T1-1  PENDING, waiting for T1-2

`show` says when a pending link can never resolve, so that the recorder can note it again. It names the first end to which either of these applies, even if the other is merely late or the link isn't uploaded yet:

- `PENDING, but T1-3 is a link`, if that node's catalog has the end as a link.
- `PENDING, but T1-1 was taken back`, if that node's catalog lacks the end and has a later note, find or link, of the same tablet. Until then the catalog can't tell, so the link is still `waiting for` it, even on the tablet that took the note back. If that tablet never uploads a later note, that's for good.

A step that can't be done is refused, and play goes on. A script exits with 0, refusals or not, and with 3 if its output was lost. An unreadable file, a forbidden option or a malformed line exits with 2 before anything plays, and the first such line is named. 100,000 steps take about a second, plus the time to print what `show` lists. Each `settle` visits every tablet.

## How it works

- **Provisional numbers.** A find or a link is a *note* in its tablet's notebook. `T2-7` is line 7 on tablet 2. It's only shown or uploaded once that line is on disk, so a restart can't give it to anything else. A note that's taken back keeps its line, which is marked on the disk, and no longer counts as saved.
- **Permanent numbers.** The registrar appends each note that it hasn't seen to the *catalog*, and gives a find the next number. It answers only when the catalog is on disk.
- **Syncing.** A request carries a tablet's waiting notes and says how much of the catalog it has. The answer is the next part of the catalog. A tablet uploads its notes oldest first, each until it sees it there. It saves how far it has sent before a request leaves, so that even after a restart it takes back no note that may yet arrive.
- **Retries.** A tablet retries after 1 second, doubling up to 30, and never gives up. When it's up to date it polls every 5 seconds.
- **Links.** A link names its finds by provisional number, never by label. It's pending until the catalog has both.

The nodes' rules are src/tablet.stet and src/registrar.stet, which do no input or output. src/site.stet joins them with their disks and messages, and src/simulation.stet decides what happens when. For a script, src/script.stet reads the steps and src/player.stet plays them on the same site.

## What's proved

**Numbers and links stay right,** for any number of tablets, and any order of saves, undos, losses, delays, repeats, crashes and restarts:

- A find has at most one permanent number, no two finds share one, and a saved assignment never changes. An object that's recorded twice counts as two finds.
- Every permanent number that a tablet holds, or that's on its way to one, is on the registrar's disk. So no two tablets ever disagree about a find.
- A saved provisional number always means the same note, and that note is what the registrar enters under it.
- A tablet takes every find. It refuses a link just when both ends are the same, or an end is one of its own numbers that isn't a saved find or was taken back.
- An undo takes back the tablet's last remaining note, unless the tablet's catalog has it, or the tablet has marked it as sent. It changes no other note.
- A note that was taken back stays so, even after a restart, and is never in any catalog, or in a request that's on its way.
- A link is pending just as long as the catalog lacks one of the very finds that it names. Then it has their numbers, and keeps them as the catalog grows.
- A tablet's notes are entered in the order that it saved them, and only one that was taken back is passed over.
- So if a saved catalog tells that a link's end is a link, or was taken back, that's true, and the link never resolves (src/dead_ends.stet).
- A tablet counts as in sync just when it's running with nothing left to save, it holds the whole catalog, and every note that it saved and hasn't taken back is in there.
- A node can restart from whatever a crash left on its disk. It then knows just what's on that disk.

**The tablets get in sync,** from any state that those faults can leave:

- A tablet that's behind, and has nothing left to save, learns at least one more entry from each exchange that gets through: its call, the registrar's save, and the answer. No crash loses an entry that it has saved. The catalog never has more entries than the notebooks have notes, counting those that were taken back.
- So if the nodes restart, the recorders stop and the tablets in range take turns to make exchanges, those tablets all end up in sync (src/settling.stet).
- Exchanges may overlap. Say that a tablet is behind, has nothing left to save, and calls. Once the registrar has answered it and its messages have all landed, it has more of the catalog. Anything may happen meanwhile, except a lost message or a crash (src/overlap.stet).
- A tablet is due to call as soon as it starts or saves a note, and again 1 to 30 seconds after each call. An answer only puts that off if nothing is left to upload, and then until 5 seconds after the last call. So no number of late answers can keep it from calling.

**A script can't break any of that,** since it plays on the same site, and its `sync` and `settle` are the proved ones. Also:

- After every step, each running node's catalog and notebook are just what's on its disk. No step changes or loses a saved entry or note, except that an `undo` marks a note as taken back.
- A note is only taken back by an `undo` on its own tablet.
- A tablet's catalog only grows when an answer to it is delivered, when it syncs, or in a `settle`.
- A refused step, or a `show`, changes nothing.

**Where the proofs stop:**

- They're about the simulated site, where a disk keeps what it has saved, a crash keeps the first few notes of a write and never half of one, and messages aren't corrupted or forged.
- They're about what the nodes hold, and not what's printed. That `show` prints from one node's catalog alone, and leaves out a note that was taken back, is only tested. So is that each step of a script does what it says.
- Apart from the exchanges of `sync` and `settle`, they don't rule out a panic, which would stop the program.
- A save is one step, which puts all that the node holds on its disk. With a real disk, a node would have to hold back new notes and messages while it writes. An undo and its save are one step too, on a tablet with no unsaved note, so no crash falls between them. So are a call and the save of how far the tablet has sent.
- They say that enough exchanges lead to sync, and not how long that takes. Reaching sync is proved for tablets that take turns. Where exchanges overlap, it's only proved that an answered call makes progress, and not that the registrar ever finds a moment to answer.
- A random run doesn't use src/settling.stet, and nothing runs src/overlap.stet but its test. They call the same methods of `Site` that the simulation does.
- They assume that memory doesn't run out, and that fewer than 2^63 messages are sent.

## What's only tested

- That the simulation wakes each node, finishes its writes and delivers its messages, so that a run does settle, and before its deadline.
- That the wait between retries doubles, and that a tablet fetches the next page at once.
- That the simulation really makes each kind of fault, and links that wait for their first find, their second or both.
- The options, and the printed report and trace.
- How a script is read, which steps are refused and why, which message a name stands for, and what each step does and prints. Random scripts are compared with a plain model (src/model.tests).
- That a note is only marked as sent if a request has carried it.
- Which end `show` names when a link can never resolve, and in what words.
- That no step prints a label's control characters.
- That a long script is quick (test/long_scripts.sh).
- The exit codes. No real run is known to fail, so the tests of exit code 1 run the command on simulations that they have spoiled.

## What's checked as it runs

src/audit.stet checks each random run against its own record of what recorders entered and what the registrar announced. The audit itself is only tested.
