# Provisional Find Number Sync

Offline tablets on a dig give finds provisional numbers and note links between them. One registrar turns those into permanent numbers. This program has the rules for both, and runs them on a simulated network that loses, delays and repeats messages while nodes crash and restart.

## Running it

    stet build                     # writes tmp/main
    tmp/main                       # 3 tablets, 20 finds and 10 links, with faults
    tmp/main --trace               # also prints each message, crash and pending link
    tmp/main --runs 1000 --loss 60 # tries many seeds
    tmp/main --help                # lists the options

Time is simulated, and the same options give the same run. The faults stop when the digging does, and the run goes on until the tablets have settled. It exits with 0 if they did and every rule held, 1 if not, and 2 for a wrong option. Every tablet's catalog is held in memory: 20 tablets with 150,000 notes take about 1 GB and 5 seconds.

Here the third tablet never comes into range, so the links to its finds stay pending:

    $ tmp/main --finds 6 --links 3 --stranded 1 --seed 4
    Finds
      #1  T1-1  shard 1
      #2  T2-1  shard 2
      #3  T1-3  shard 1
      #4  T2-2  coin 1

    Links
      T1-2:  T1-1 lay with T2-1  #1 lay with #2
      T1-4:  T1-3 lay with T3-3  PENDING, waiting for T3-3

    Tablets
      T1  has 6 of 6 entries  0 notes still to upload
      T2  has 6 of 6 entries  0 notes still to upload
      T3  has 0 of 6 entries  3 notes still to upload

    Finds: 6 recorded, 4 numbered
    Links: 3 noted, 1 resolved, 1 reached the registrar before their find
    Messages: 124 sent, 42 lost, 8 repeated
    Outages: 3
    Crashes: 5, of which 2 cut a write short
    Result: settled by 2:07.000, and every rule held

## How it works

- **Provisional numbers.** A find or a link is a *note* in its tablet's notebook. `T2-7` is line 7 on tablet 2. It's only shown or uploaded once that line is on disk, so a restart can't give it to anything else.
- **Permanent numbers.** The registrar appends each note that it hasn't seen to the *catalog*, and gives a find the next number. It answers only when the catalog is on disk.
- **Syncing.** A request carries a tablet's waiting notes and says how much of the catalog it has. The answer is the next part of the catalog. A tablet uploads a note until it sees it there.
- **Retries.** A tablet retries after 1 second, doubling up to 30, and never gives up. When it's up to date it polls every 5 seconds.
- **Links.** A link names its finds by provisional number, never by label. It's pending until the catalog has both.

The nodes' rules are src/tablet.stet and src/registrar.stet, which do no input or output. src/site.stet joins them with their disks and messages, and src/simulation.stet decides what happens when.

## What's proved

For any number of tablets, and any order of saves, losses, delays, repeats, crashes and restarts:

- A find has at most one permanent number, no two finds share one, and a saved assignment never changes.
- Every permanent number that a tablet holds, or that's on its way to one, is on the registrar's disk. So no two tablets ever disagree about a find.
- A saved provisional number always means the same note, and that note is what the registrar enters under it.
- A link is pending just as long as the catalog lacks one of the very finds that it names. Then it has their numbers, and keeps them as the catalog grows.
- A tablet that counts as in sync holds the whole catalog, and every note that it saved is in there.
- A node can restart from whatever a crash left on its disk.

The proofs are about the simulated site, where a disk keeps what it has saved, a crash keeps the first part of a write, and messages aren't corrupted or forged.

## What's only tested

- That the tablets do get in sync once the faults stop, and the timing of retries.
- The simulation's choice of faults, the options, and the printed report and trace.

Each run is also checked as it goes by src/audit.stet, against its own record of what recorders entered and what the registrar announced.
