// One tablet's own notes. A note's id is the tablet's id and its line in the notebook, and nobody
// learns that id until the line is on disk. So a restart needs no counter, and can only reuse a
// line that nobody has seen. A note that's taken back keeps its line, as its id may be on a bag or
// in another tablet's link.
import ./notes { Content, Line, Link, Note, NoteId, TabletId }

pub type Refusal = links_to_itself | no_such_find(NoteId)

pub type Notebook {
  pub readonly tablet: TabletId,
  pub readonly lines: List<Content>,
  pub readonly saved: Size,  // how many of the lines are on disk
  pub readonly taken_back: Set<Line>,
  pub readonly standing: List<Line>,  // the saved lines that haven't been taken back, in order
}
  claim @saved <= @lines.size
  claim every line in @taken_back { line <= @saved }
  claim lists_standing(@standing, @saved, @taken_back)

  // A line is never changed or removed.
  claim every method { @tablet == old @tablet and (old @lines).is_prefix_of(@lines) }

// The list has each of the first `saved` lines that hasn't been taken back, in order, and no other.
pub spec fn lists_standing(standing: [Line], saved: Int, taken_back: Set<Line>) -> Bool {
  (every i, line in standing {
    line <= saved and not taken_back.has(line) and every j in 0..i { standing[j] < line }
  }) and every line in 1..=saved { taken_back.has(line) or standing.has(line) }
}

// There's only one such list.
pub proof fn standing_is_decided(a: [Line], b: [Line], saved: Int, taken_back: Set<Line>) {
  require lists_standing(a, saved, taken_back), lists_standing(b, saved, taken_back)

  claim a == b

  prove every line in a { b.has(line) }
  prove every line in b { a.has(line) }

  if a.size > 0 {
    last = a[a.size - 1]
    standing_is_decided(a[..a.size - 1], b[..b.size - 1], last - 1, taken_back)
  }
}

// The line is saved and hasn't been taken back, and every later one has been.
pub spec fn is_last_standing(line: Int, saved: Int, taken_back: Set<Line>) -> Bool {
  1 <= line <= saved and not taken_back.has(line) and every later: Line {
    if line < later <= saved { taken_back.has(later) }
  }
}

pub proof fn last_standing_ends_list(notebook: Notebook, line: Line) {
  claim is_last_standing(line, notebook.saved, notebook.taken_back)
    == (notebook.standing.last() == line)
}

// A line that's before a standing one was taken back, or else is earlier in the list.
pub proof fn earlier_lines_come_first(notebook: Notebook) {
  claim every at, later in notebook.standing {
    every line: Line {
      if line < later {
        notebook.taken_back.has(line) or any before in 0..at { notebook.standing[before] == line }
      }
    }
  }
}

// The note is what this tablet has on that line.
pub spec fn is_written(note: Note, tablet: TabletId, lines: [Content]) -> Bool {
  note.id.tablet == tablet
    and note.id.line <= lines.size
    and lines[note.id.line - 1] == note.content
}

// The id names one of this tablet's lines, and no find is saved there, or it was taken back.
pub spec fn is_dangling(
  id: NoteId,
  tablet: TabletId,
  saved: [Content],
  taken_back: Set<Line>,
) -> Bool {
  id.tablet == tablet
    and (taken_back.has(id.line) or not (id.line <= saved.size and saved[id.line - 1] is :find(_)))
}

// A tablet takes any find, and any link between two different ids of which neither dangles.
pub spec fn is_acceptable(
  content: Content,
  tablet: TabletId,
  saved: [Content],
  taken_back: Set<Line>,
) -> Bool {
  if content is :link(link) {
    link.from != link.to
      and not is_dangling(link.from, tablet, saved, taken_back)
      and not is_dangling(link.to, tablet, saved, taken_back)
  }
}

pub fn Notebook.open(tablet: TabletId, disk: [Content], taken_back: Set<Line> = Set()) -> Notebook {
  require taken_back.all(line => line <= disk.size)

  var standing = List<Line>()
  for line in 1..=disk.size {
    if not taken_back.has(line) { standing.push(line) }
  }

  Notebook { tablet, lines: disk, saved: disk.size, taken_back, standing }
}

// Opens the notebook again, from a disk that has this many of its lines.
pub fn Notebook.reopened(take self, saved: Size) -> Notebook {
  require @saved <= saved <= @lines.size

  @lines.truncate(saved)
  @mark_saved()
  self
}

pub fn Notebook.write(edit self, take content: Content) {
  claim @lines == if succeeds { old @lines + [old content] } else { old @lines }
  claim succeeds == is_acceptable(old content, @tablet, @lines[..@saved], @taken_back)
  claim @saved == old @saved

  if content is :link(link) and @refusal(link) is some(reason) { fail reason }
  @lines.push(content)
}

// Another tablet's finds can't be checked offline. One of this tablet's has to exist already, or a
// slip of the finger would link to whatever is next written on that line.
fn Notebook.refusal(self, link: Link) -> Refusal? {
  // The reason that the recorder is given is true.
  claim (result is :links_to_itself) == (link.from == link.to)
  claim if result is some(:no_such_find(end)) {
    (end == link.from or end == link.to)
      and is_dangling(end, @tablet, @lines[..@saved], @taken_back)
  }

  if link.from == link.to { return :links_to_itself }
  for end in [link.from, link.to] {
    if end.tablet == @tablet and not @has_find(end.line) { return :no_such_find(end) }
  }

  none
}

fn Notebook.has_find(self, line: Line) -> Bool {
  @lines[..@saved].get(line - 1) is some(:find(_)) and not @taken_back.has(line)
}

pub fn Notebook.unsaved(self) -> [Content] { @lines[@saved..] }

// Says that everything in `unsaved` is now on disk.
pub fn Notebook.mark_saved(edit self) {
  claim @standing.size == old @standing.size + (@lines.size - old @saved)
  claim (old @standing).is_prefix_of(@standing)
  claim every at in (old @standing.size)..@standing.size {
    @standing[at] == old @saved + (at - old @standing.size) + 1
  }

  for i in @saved..@lines.size { @standing.push(i + 1) }
  @saved = @lines.size
}

// Takes back the last standing note. An unsaved link could name it, so there mustn't be one.
pub fn Notebook.take_back(edit self) -> Note {
  require @saved == @lines.size, @standing.size > 0

  note = @standing_note(@standing.size - 1)
  @standing.truncate(@standing.size - 1)
  @taken_back.add(note.id.line)
  note
}

pub fn Notebook.standing_id(self, at: Size) -> NoteId {
  require at < @standing.size

  NoteId { tablet: @tablet, line: @standing[at] }
}

fn Notebook.standing_note(self, at: Size) -> Note {
  require at < @standing.size

  Note { id: @standing_id(at), content: @lines[@standing[at] - 1] }
}

// Returns up to `limit` standing notes after the first `skipped`.
pub fn Notebook.standing_batch(self, skipped: Size, limit: Size) -> List<Note> {
  require skipped <= @standing.size

  claim result.size == min(limit, @standing.size - skipped)
  claim every i, note in result {
    note.id.line == @standing[skipped + i] and is_written(note, @tablet, @lines[..@saved])
  }

  List.filled_by(min(limit, @standing.size - skipped), i => @standing_note(skipped + i))
}

// Returns all the standing notes after the first `skipped`.
pub fn Notebook.standing_after(self, skipped: Size) -> List<Note> {
  require skipped <= @standing.size

  @standing_batch(skipped, @standing.size - skipped)
}
