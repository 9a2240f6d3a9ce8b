// Changes the seller's text, and keeps the editor's work. An edit is first matched with the old
// text, and her work is then carried over.
import ./carrying { Lineage, inherits, inherits_cut, stays_an_item }
import ./holding
import ./joining
import ./matching
import ./outline { Outline, Reading }
import ./spacing

// This is all that's known of an edit. `edited` is the new text as the page reads it by itself, and
// `after` has the editor's work too.
pub data Revision { before: Outline, edited: Frozen<Reading>, lineage: Lineage, after: Outline }

pub fn revise(before: Outline, source: Str) -> Revision {
  spec lineage = trace_back(before, outline.read(source))
  claim result.before == before and result.lineage == lineage
  claim result.after.reading.source == source
  claim every line in result.after.lines { inherits(line, before, result.after.reading, lineage) }
  claim every id: Size {
    result.after.reading.items.has(id)
      == stays_an_item(id, before.reading, outline.read(source).reading, lineage.origins)
  }

  claim inherits_cut(result.after.cut_id, before.cut_id, lineage.origins)

  // A marker that the page would leave in is held off only if it came off the old line.
  claim every id: Size {
    if result.after.reading.holds.get(id) == some(:comes_off) {
      holding.came_off(id, before.reading, lineage.origins)
    }
  }

  edited = outline.read(source)
  traced = trace_back(before, edited)
  after = carrying.carry_over(before, edited, traced)
  Revision { before, edited: edited.reading, lineage: traced, after }
}

fn trace_back(before: Outline, edited: Outline) -> Lineage {
  origins = matching.find_origins(before, edited)
  starred = before.lines.filter(line => line.is_essential)
  Lineage { origins, joins: joining.find_joins(before, edited.reading, origins, starred) }
}

// Starts a new line at `tail`, which is the end of the line that has this id.
pub fn split(before: Outline, id: Size, tail: Str) -> Outline {
  entry = before.reading.entries[id]
  head = entry.text.strip_suffix(tail) else return before
  if spacing.trim(head).is_empty() or spacing.trim(tail).is_empty() { return before }
  var texts = before.reading.source.lines().map(line => Text(line))
  edit text = texts[entry.line_number - 1]
  (indent, _) = text.cut_text(entry.text)
  text = "{indent}{head.trim_end()}\n{indent}{tail}"
  after = outline.read(texts.join("\n"))
  origins: List<Size?> = List.filled_by(after.lines.size, it => if it > id { it - 1 } else { it })
  carrying.carry_over(before, after, Lineage { origins })
}
