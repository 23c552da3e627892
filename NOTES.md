# Notes

## Open questions about the spec
- Which finds does a tablet "know"? Here every tablet copies the whole catalog, so once the network settles it knows them all.
- Can a disk be lost, or two tablets be set up with one id? The spec only has crashes, so here a disk keeps what it has saved, and each tablet has an id of its own. If not, it goes wrong without warning. A wiped or twin tablet's new T1-1 is taken for the old one, so it shows that find's number and is never entered. A wiped registrar gives #1 out again, and only refuses a tablet until its new catalog is as long as the tablet's. Catching these would take a fresh id for each new disk.
- Should a mistyped link be caught? A link to another tablet's number that doesn't exist yet joins whichever find later gets it, and can't be removed. A check digit in the provisional number would catch most slips.
- Must a node keep working while its disk writes? Here a save is one step. A real node that took in a request in the middle of a write, and then called `mark_saved`, would announce a number that isn't on disk. To allow that, `mark_saved` would have to say how much was written.

## Rules that must always hold
1. However often my find is uploaded, it has one permanent number, and keeps it.
2. A permanent number never goes to anything else.
3. Nobody is told a permanent number until the registrar has it on disk.
4. The provisional number that I write on a bag means that find alone, even after my tablet restarts.
5. A link shows as pending until the very finds that it names have turned up, whatever other finds are called. Then it shows their numbers.
6. Once the network settles, all that I saved is in the catalog, and every tablet has the same numbers.

## Other rules that a user would notice
- Links take lines in the notebook too, so a tablet's provisional find numbers have gaps. Permanent numbers have none, and follow the order of arrival.
- A note that a crash lost before it was saved never had a number. The recorder enters it again.
- A tablet that crashes just after learning a number may show that find as provisional, and its links as pending, until its next sync.
- A tablet can't tell an old answer from a new one. So if it has nothing to upload, a late "that's all" can put off a retry, or the next page, until 5 seconds after its last call.
- A tablet refuses a link from a find to itself, or to a line of its own that isn't a saved find. It can't check another tablet's number, so a mistyped one waits for whichever find has that number, perhaps for good.
- A link is pending until both its finds have permanent numbers, even if both are on the tablet that noted it.
- In a run, a link joins the newest bag and an older one, either way round, and is noted on any tablet, which may have neither find.
- The report counts a link as early if it's ahead of one of its finds in the catalog, or that find never came. If one write saved both, it was never shown as pending.
- The same link noted twice is listed twice. Notes can't be edited or removed.
- The registrar refuses a request from a tablet that has more of the catalog than the registrar has saved.
- A stranded tablet's notes are counted in the report but aren't listed, and the run settles without it. Outages only fall on the other tablets.
