# Notes

## Open questions about the spec
None.

## Rules that must always hold
These hold in every random run, and no script can break them.

1. However often my find is uploaded, it keeps one permanent number, which never goes to anything else.
2. Nobody is told a permanent number until the registrar has it on disk, and no node shows a permanent number, or a resolved link, before the entries have reached it.
3. The provisional number that I write on a bag means that find alone, even after my tablet restarts or I take the find back.
4. A link shows as pending until the very finds that it names have turned up, whatever other finds are called. Then it shows their numbers. It's only said to name a link, or a note that was taken back, if that's true, and then it never resolves.
5. Once the network settles, all that I saved and haven't taken back is in the catalog, and every tablet has the same numbers.
6. An `undo` takes back one note, and leaves every other note as it was. That note never comes back or reaches any catalog, whatever is delivered or restarted.
7. A step of a script that's refused, or a `show`, changes nothing.
8. No step prints a label's control characters.

## Other rules that a user would notice
- A disk must keep what it has saved, and each tablet must have an id of its own. If not, it goes wrong without warning. A wiped or twin tablet's new T1-1 is taken for the old one, so it shows that find's number and is never entered. A wiped registrar gives #1 out again, and only refuses a request from a tablet that has more of the catalog than it has saved.
- A note that a crash lost before it was saved never had a number. The recorder enters it again.
- A tablet that crashes just after learning a number may show that find as provisional, and its links as pending, until its next sync.
- A tablet can't tell an old answer from a new one. So if it has nothing to upload, a late "that's all" can put off a retry, or the next page, until 5 seconds after its last call.
- A tablet can't check another tablet's number in a link, as it has no check digit. So a mistyped one resolves to whichever find has that number, or else stays pending for good.
- For a link, a find has turned up only once it's in the catalog, even if it's on the tablet that noted the link. The link itself needn't have been uploaded for that tablet to show it as resolved.
- A refused `undo` gives the first reason that applies: the tablet is down, it has nothing to undo because no note is left or its catalog has the last one, or that note has been sent.
- In a run, a link joins the newest bag and an older one, either way round, and is noted on any tablet, which may have neither find.
- The report counts a link as early if it's ahead of one of its finds in the catalog, or that find never came. If one write saved both, it was never shown as pending.
- The same link noted twice is listed twice. Notes can't be edited, and nothing is removed from the catalog.
- A stranded tablet's notes are counted in the report but aren't listed, and the run settles without it. Outages only fall on the other tablets.
- A script is UTF-8, and a line that isn't is malformed. Lines end in LF or CR LF, and are counted by those. One that still has a CR in it once it's trimmed is malformed, even a comment. A tab counts as a space, and a step or a comment may be indented.
- In a script, tablets and provisional numbers are written just as they're printed, so `T0`, `T01`, `t1` and `T1-0` are malformed, as is a part of one that's 2^63 or more. Any `m` with digits names a message, so `deliver m0` is only refused.
- A label is saved as it was written. `find`, `undo` and `show` all print it with U+FFFD for a tab, another control character, a line separator or a direction override, and without the invisible direction marks.
- `deliver … cut K` crashes the receiver even if the message has nothing new for it.
- A script whose reader goes away, as with `| head`, has lost output and exits with 3. A random run exits with 141 then.
