// Carries the editor's work over to an edited text: her order, depths, folds and stars.
import diff
import ./lines { Line }
import ./outline { Outline }

// An edited line is still the same line if this percentage of it is left at its two ends.
const min_likeness = 50

pub fn revise(before: Outline, source: Str) -> Outline {
  claim result.reading.source == source

  var after = outline.read(source)
  old_texts = before.reading.entries.map(entry => entry.text)
  new_texts = after.reading.entries.map(entry => entry.text)
  successors = match_lines(old_texts, new_texts)

  var carried = List<Line>()
  for line in before.lines {
    id = successors.get(line.id) else continue
    is_read_the_same = before.guess(line).depth == after.lines[id].depth
    carried.push(Line {
      ..line,
      id,
      base: if is_read_the_same { line.base } else { after.lines[id].base },
    })
  }

  // A line that was cut out of a marked one, or moved in the text, has that one's marks.
  marked = before.lines.filter(line => line.is_pinned or line.is_essential or line.keeps_marker)
  donors = marked.filter(
    line => successors.get(line.id).map(id => new_texts[id]) != some(old_texts[line.id])
  )
  placed = Set.of(successors.values())
  for fresh in after.lines {
    if placed.has(fresh.id) { continue }
    donor = donors.first_where(line => old_texts[line.id].contains(new_texts[fresh.id]))
    line = if donor is some(it) { Line { ..it, id: fresh.id, base: fresh.base } } else { fresh }
    carried.insert(place_for(carried, line), line)
  }

  if not after.adopt(carried) { panic("a line was lost in the revision") }
  after
}

// Returns the new id of each old line that's still in its place, whether or not it was edited.
fn match_lines(old_texts: [Text], new_texts: [Text]) -> Map<Size, Size> {
  changes = diff.items(old_texts, new_texts)
  moved = find_moved(changes, old_texts, new_texts)
  var successors = Map<Size, Size>()
  for run in changes.chunks_by(change => change is :same(_, _)) {
    var removed = List<Size>(), added = List<Size>()
    for change in run {
      match change {
        :same(before, after) => successors[before] = after
        :removed(before) => if not moved.has(old_texts[before]) { removed.push(before) }
        :added(after) => if not moved.has(new_texts[after]) { added.push(after) }
      }
    }

    for (before, after) in pair_edited(removed, added, old_texts, new_texts) {
      successors[before] = after
    }
  }

  successors
}

// A line that goes from one place and turns up in another was moved, and not edited.
fn find_moved(changes: [diff.ItemChange], old_texts: [Text], new_texts: [Text]) -> Set<Text> {
  var gone = Set<Text>(), come = List<Text>()
  for change in changes {
    if change is :removed(id) { gone.add(old_texts[id]) }
    if change is :added(id) { come.push(new_texts[id]) }
  }

  Set.of(come.filter(text => gone.has(text)))
}

// One line in the place of another is the same line, however much it was rewritten.
fn pair_edited(
  removed: [Size],
  take added: List<Size>,
  old_texts: [Text],
  new_texts: [Text],
) -> List<(Size, Size)> {
  needed = if removed.size == 1 and added.size == 1 { 0 } else { min_likeness }
  var pairs = List<(Size, Size)>()
  for before in removed {
    after = copy added.min_by(id => -likeness(old_texts[before], new_texts[id])) else break
    if likeness(old_texts[before], new_texts[after]) < needed { continue }
    pairs.push((before, after))
    added.retain(id => id != after)
  }

  pairs
}

fn likeness(one: Str, other: Str) -> Int {
  shared = one.common_prefix(other).size + one.common_suffix(other).size
  min(shared * 100 / max(min(one.size, other.size), 1), 100)
}

// A new heading goes just above its children. Any other new line follows the one before it in the
// text, and goes past that one's deeper neighbors so as not to take them from their parent.
fn place_for(placed: [Line], line: Line) -> Size {
  if placed.find_where(other => other.id == line.id + 1 and other.base > line.base) is some(at) {
    return at
  }

  previous = placed.find_where(other => other.id + 1 == line.id) else return 0
  rest = placed[previous + 1..]
  previous + 1 + (rest.find_where(other => other.base <= line.base) else rest.size)
}

// Starts a new line at `tail`, which is the end of the line that has this id.
pub fn split(before: Outline, id: Size, tail: Str) -> Outline {
  entry = before.reading.entries[id]
  head = entry.text.strip_suffix(tail) else return before
  var texts = before.reading.source.lines().map(line => Text(line))
  edit text = texts[entry.line_number - 1]
  (indent, _) = text.cut_text(entry.text)
  text = "{indent}{head.trim_end()}\n{indent}{tail}"
  revise(before, texts.join("\n"))
}
