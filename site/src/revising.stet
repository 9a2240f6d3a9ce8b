// Carries the editor's work over to an edited text: her order, depths, folds and stars.
import ./lines { Line, has_same_marks }
import ./matching
import ./outline { Outline }
import ./placing
import ./spacing

pub fn revise(before: Outline, source: Str) -> Outline {
  claim result.reading.source == source
  claim every line in result.lines {
    inherits(line, before, matching.find_origins(before.reading, result.reading))
  }

  after = outline.read(source)
  carry_over(before, after, matching.find_origins(before.reading, after.reading))
}

// A line has the marks of the one that it comes from, and a new line has none.
spec fn inherits(line: Line, before: Outline, origins: [Size?]) -> Bool {
  match origins.get(line.id) {
    some(some(id)) => any former in before.lines {
      former.id == id and has_same_marks(line, former)
    }
    some(none) => has_same_marks(line, Line { id: line.id, depth: 0, base: 0 })
    none => false
  }
}

// `origins` has the old id of each line of `after`, if it has one.
fn carry_over(before: Outline, take after: Outline, origins: [Size?]) -> Outline {
  claim result.reading == old after.reading
  claim every line in result.lines { inherits(line, before, origins) }

  heirs = find_heirs(before, after, origins)
  places = placing.find_places(before, after.reading, heirs, first_pieces(origins))
  var carried = places.map(place => {
    heir = heirs[place.id]
    if heir.is_pinned { heir } else { Line { ..heir, depth: place.depth } }
  })

  lines.hold_depths(edit carried)
  if not after.adopt(carried) { panic("a line was lost in the revision") }
  after
}

// Returns the new lines in the order of the text.
fn find_heirs(before: Outline, after: Outline, origins: [Size?]) -> List<Line> {
  claim every line in result { inherits(line, before, origins) }

  old_lines = Map.of(before.lines, line => (line.id, line))
  List.filled_by(origins.size, id => {
    base = after.reading.guesses[id].depth
    former = old_lines[origins[id] else return Line { id, depth: base, base }]
    keeps_base = before.guess(former).depth == base
    Line { ..former, id, base: if keeps_base { former.base } else { base } }
  })
}

// Of a line's pieces, only the first takes its place.
fn first_pieces(origins: [Size?]) -> List<Size?> {
  List.filled_by(origins.size, id => {
    if id > 0 and origins[id] == origins[id - 1] { none } else { origins[id] }
  })
}

// Starts a new line at `tail`, which is the end of the line that has this id.
pub fn split(before: Outline, id: Size, tail: Str) -> Outline {
  entry = before.reading.entries[id]
  head = entry.text.strip_suffix(tail) else return before
  if spacing.trim(head).is_empty() or spacing.trim(tail).is_empty() { return before }
  var texts = before.reading.source.lines().map(line => Text(line))
  edit text = texts[entry.line_number - 1]
  (indent, _) = text.cut_text(entry.text)
  text = "{indent}{head.trim_end()}\n{indent}{tail}"
  after = outline.read(texts.join("\n"))
  carry_over(before, after, List.filled_by(after.lines.size, it => if it > id {
    it - 1
  } else {
    it
  }))
}
