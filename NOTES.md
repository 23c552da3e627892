# Notes

## Open questions about the spec
- Which finds does a tablet "know"? Here every tablet copies the whole catalog, so once the network settles it knows them all.
- Can a disk be lost, or two tablets be set up with one id? The spec only has crashes, so here a disk keeps what it has saved, and each tablet has an id of its own.

## Rules that must always hold
1. However often my find is uploaded, it has one permanent number, and keeps it.
2. A permanent number never goes to anything else.
3. Nobody is told a permanent number until the registrar has it on disk.
4. The provisional number that I write on a bag means that find alone, even after my tablet restarts.
5. A link shows as pending until the very finds that it names have turned up, whatever other finds are called. Then it shows their numbers.
6. Once the network settles, all that I saved is in the catalog, and every tablet has the same numbers.
