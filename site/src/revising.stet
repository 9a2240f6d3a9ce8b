// Changes the seller's text, and keeps the editor's work. An edit is first matched with the old
// text, and her work is then carried over.
import ./carrying { Lineage, inherits, inherits_cut, stays_an_item }
import ./holding
import ./lines { Line }
import ./matching
import ./outline { Outline, Reading }
import ./rewording
import ./spacing
import ./splitting { is_later_piece }

pub fn revise(before: Outline, source: Str) -> Outline {
  spec lineage = trace_back(before, outline.read(source))
  claim result.reading.source == source
  claim every line in result.lines { inherits(line, before, result.reading, lineage) }
  claim every id: Size {
    result.reading.items.has(id)
      == stays_an_item(id, before.reading, outline.read(source).reading, lineage.origins)
  }

  claim inherits_cut(result.cut_id, before.cut_id, lineage.origins)

  // A marker that the page would leave in is held off only if it came off the old line.
  claim every id: Size {
    if result.reading.holds.get(id) == some(:comes_off) {
      holding.came_off(id, before.reading, lineage.origins)
    }
  }

  after = outline.read(source)
  carrying.carry_over(before, after, trace_back(before, after))
}

fn trace_back(before: Outline, after: Outline) -> Lineage {
  origins = matching.find_origins(before, after)
  starred = before.lines.filter(line => line.is_essential)
  hosts = starred.flat_map(line => matching.find_hosts(before, after.reading, origins, line.id))
  Lineage { origins, hosts: Set.of(hosts) }
}

// Returns the old lines whose star or fixed depth no line of the revision has taken on.
pub fn find_dropped(before: Outline, after: Reading, origins: [Size?]) -> List<Line> {
  marked = before.lines.filter(line => line.is_essential or line.is_pinned)
  marked.filter(line => {
    not origins.has(line.id)
      and (line.is_pinned or matching.find_hosts(before, after, origins, line.id) == [])
  })
}

// Returns the unstarred lines that an edit has added directly above or below a starred one whose
// words it changed. Each may be the other half of what was starred, which only the editor can say.
pub fn find_unstarred(before: Outline, after: Outline, origins: [Size?]) -> List<Line> {
  old_lines = Map.of(before.lines, line => (line.id, line))
  var reworded = Set<Int>(), added = List<Line>()
  for at, line in after.lines {
    former = origins[line.id].map(id => old_lines[id])
    if line.is_essential {
      is_unchanged = former is some(it)
        and (before.words(it) == after.words(line)
          or before.entry(it).text == after.entry(line).text)
      if not is_unchanged { reworded.add(line.id) }
    } else {
      // A line that merely stands where another was deleted is new all the same, unless it's a
      // heading that's over the same lines.
      is_known = former is some(it)
        and (rewording.are_alike(before.title(it), after.title(line))
          or (lines.has_children(after.lines, at)
            and origins.get(line.id + 1) == some(some(it.id + 1))))
      if not is_known or is_later_piece(origins, line.id) { added.push(line) }
    }
  }

  added.filter(line => reworded.has(line.id - 1) or reworded.has(line.id + 1))
}

// Starts a new line at `tail`, which is the end of the line that has this id.
pub fn split(before: Outline, id: Size, tail: Str) -> Outline {
  entry = before.reading.entries[id]
  head = entry.text.strip_suffix(tail) else return before
  if spacing.trim(head).is_empty() or spacing.trim(tail).is_empty() { return before }
  var texts = before.reading.source.lines().map(line => Text(line))
  edit text = texts[entry.line_number - 1]
  (indent, _) = text.cut_text(entry.text)
  text = "{indent}{head.trim_end()}\n{indent}{tail}"
  after = outline.read(texts.join("\n"))
  origins: List<Size?> = List.filled_by(after.lines.size, it => if it > id { it - 1 } else { it })
  carrying.carry_over(before, after, Lineage { origins })
}
