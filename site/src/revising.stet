// Carries the editor's work over to an edited text: her order, depths, folds and stars.
import diff
import ./lines { Line, has_same_marks }
import ./matching
import ./outline { Outline }
import ./spacing

pub fn revise(before: Outline, source: Str) -> Outline {
  claim result.reading.source == source
  claim every line in result.lines {
    inherits(line, before, matching.find_origins(before.reading, result.reading))
  }

  after = outline.read(source)
  carry_over(before, after, matching.find_origins(before.reading, after.reading))
}

// A line has the marks of the one that it comes from, and a new line has none.
spec fn inherits(line: Line, before: Outline, origins: [Size?]) -> Bool {
  match origins.get(line.id) {
    some(some(id)) => any former in before.lines {
      former.id == id and has_same_marks(line, former)
    }
    some(none) => has_same_marks(line, Line { id: line.id, depth: 0, base: 0 })
    none => false
  }
}

// `origins` has the old id of each line of `after`, if it has one.
fn carry_over(before: Outline, take after: Outline, origins: [Size?]) -> Outline {
  claim result.reading == old after.reading
  claim every line in result.lines { inherits(line, before, origins) }

  stayers = find_stayers(before.lines.size, origins)
  heirs = find_heirs(before, after, origins, stayers)
  var carried = List<Line>()
  for line in before.lines {
    if stayers.get(line.id) is some(id) { carried.push(heirs[id]) }
  }

  placed = Set.of(stayers.values())
  for id, heir in heirs {
    if placed.has(id) { continue }
    carried.insert(place_for(carried, heir, lines.section_end(after.lines, id)), heir)
  }

  if not after.adopt(carried) { panic("a line was lost in the revision") }
  after
}

// Returns the new lines in the order of the text.
fn find_heirs(
  before: Outline,
  after: Outline,
  origins: [Size?],
  stayers: Map<Size, Size>,
) -> List<Line> {
  claim every line in result { inherits(line, before, origins) }

  old_lines = Map.of(before.lines, line => (line.id, line))
  List.filled_by(origins.size, id => {
    base = after.reading.guesses[id].depth
    former = old_lines[origins[id] else return Line { id, depth: base, base }]
    keeps_base = stayers.get(former.id) == some(id) and before.guess(former).depth == base
    Line { ..former, id, base: if keeps_base { former.base } else { base } }
  })
}

// Returns the new id of each old line that wasn't moved in the text, and so keeps the place that
// the editor gave it. Of a line's pieces, only the first does.
fn find_stayers(old_count: Size, origins: [Size?]) -> Map<Size, Size> {
  firsts: List<Size?> = List.filled_by(origins.size, id => {
    if id > 0 and origins[id] == origins[id - 1] { none } else { origins[id] }
  })

  var stayers = Map<Size, Size>()
  for change in diff.items(List.filled_by(old_count, id => some(Size(id))), firsts) {
    if change is :same(old_id, new_id) { stayers[old_id] = new_id }
  }

  stayers
}

// A new heading goes just above its children. Any other new line follows the one before it in the
// text, and goes past that one's deeper neighbors so as not to take them from their parent.
fn place_for(placed: [Line], line: Line, section_end: Size) -> Size {
  first_child =
    placed.find_where(other => line.id < other.id < section_end and other.base > line.base)
  if first_child is some(at) { return at }

  previous = placed.find_where(other => other.id + 1 == line.id) else return 0
  rest = placed[previous + 1..]
  previous + 1 + (rest.find_where(other => other.base <= line.base) else rest.size)
}

// Starts a new line at `tail`, which is the end of the line that has this id.
pub fn split(before: Outline, id: Size, tail: Str) -> Outline {
  entry = before.reading.entries[id]
  head = entry.text.strip_suffix(tail) else return before
  if spacing.trim(head).is_empty() or spacing.trim(tail).is_empty() { return before }
  var texts = before.reading.source.lines().map(line => Text(line))
  edit text = texts[entry.line_number - 1]
  (indent, _) = text.cut_text(entry.text)
  text = "{indent}{head.trim_end()}\n{indent}{tail}"
  after = outline.read(texts.join("\n"))
  carry_over(before, after, List.filled_by(after.lines.size, it => if it > id {
    it - 1
  } else {
    it
  }))
}
