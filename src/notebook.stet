// One tablet's own notes. A note's id is the tablet's id and its line in the notebook, and nobody
// learns that id until the line is on disk. So a restart needs no counter, and can only reuse a
// line that nobody has seen.
import ./notes { Content, Link, Note, NoteId, TabletId }

pub type Refusal = links_to_itself | no_such_find(NoteId)

pub type Notebook {
  pub readonly tablet: TabletId,
  pub readonly lines: List<Content>,
  pub readonly saved: Size,  // how many of the lines are on disk
}
  claim @saved <= @lines.size

  // A line is never changed or removed.
  claim every method { @tablet == old @tablet and (old @lines).is_prefix_of(@lines) }

// The note is what this tablet has on that line.
pub spec fn is_written(note: Note, tablet: TabletId, lines: [Content]) -> Bool {
  note.id.tablet == tablet
    and note.id.line <= lines.size
    and lines[note.id.line - 1] == note.content
}

// The id names one of this tablet's lines, and no find is saved on that line.
pub spec fn is_dangling(id: NoteId, tablet: TabletId, saved: [Content]) -> Bool {
  id.tablet == tablet and not (id.line <= saved.size and saved[id.line - 1] is :find(_))
}

// A tablet takes any find, and any link between two different ids of which neither dangles.
pub spec fn is_acceptable(content: Content, tablet: TabletId, saved: [Content]) -> Bool {
  if content is :link(link) {
    link.from != link.to
      and not is_dangling(link.from, tablet, saved)
      and not is_dangling(link.to, tablet, saved)
  }
}

pub fn Notebook.open(tablet: TabletId, disk: [Content]) -> Notebook {
  Notebook { tablet, lines: disk, saved: disk.size }
}

// Opens the notebook again, from a disk that has this many of its lines.
pub fn Notebook.reopened(take self, saved: Size) -> Notebook {
  require saved <= @lines.size

  @lines.truncate(saved)
  @saved = saved
  self
}

pub fn Notebook.write(edit self, take content: Content) {
  claim @lines == if succeeds { old @lines + [old content] } else { old @lines }
  claim succeeds == is_acceptable(old content, @tablet, @lines[..@saved])
  claim @saved == old @saved

  if content is :link(link) and @refusal(link) is some(reason) { fail reason }
  @lines.push(content)
}

// Another tablet's finds can't be checked offline. One of this tablet's has to exist already, or a
// slip of the finger would link to whatever is next written on that line.
fn Notebook.refusal(self, link: Link) -> Refusal? {
  // The reason that the recorder is given is true.
  claim (result is :links_to_itself) == (link.from == link.to)
  claim if result is some(:no_such_find(end)) {
    (end == link.from or end == link.to) and is_dangling(end, @tablet, @lines[..@saved])
  }

  if link.from == link.to { return :links_to_itself }
  for end in [link.from, link.to] {
    if end.tablet == @tablet and @lines[..@saved].get(end.line - 1) is not some(:find(_)) {
      return :no_such_find(end)
    }
  }

  none
}

pub fn Notebook.unsaved(self) -> [Content] { @lines[@saved..] }

// Says that everything in `unsaved` is now on disk.
pub fn Notebook.mark_saved(edit self) { @saved = @lines.size }

// Returns up to `limit` notes after the first `skipped`. It's the only way to get a note's id.
pub fn Notebook.saved_notes(self, skipped: Size, limit: Size) -> List<Note> {
  require skipped <= @saved

  claim result.size == min(limit, @saved - skipped)
  claim every i, note in result {
    note.id.line == skipped + i + 1 and is_written(note, @tablet, @lines[..@saved])
  }

  List.filled_by(min(limit, @saved - skipped), i => Note {
    id: NoteId { tablet: @tablet, line: skipped + i + 1 },
    content: @lines[skipped + i],
  })
}
