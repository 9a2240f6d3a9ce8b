// Works out what's left of an outline when whole sections are deleted from its text. The page reads
// a line by those around it, so it would otherwise read the rest another way.
import ./entries { Entry, Hold }
import ./holding
import ./lines { Line }
import ./outline { Outline, Reading }

// Returns the old id of each line, if the edit does nothing but delete whole sections. Where there
// are several ways to do that, the earlier lines are kept.
pub fn trace(before: Outline, after: Reading) -> List<Size>? {
  (whole, rest) = (before.reading.entries, after.entries)
  if rest.size >= whole.size { return none }
  deadlines = try find_deadlines(whole, rest)
  ends = before.find_section_ends()
  var kept = List<Size>(), tried = Set<(Size, Size)>(), id: Size = 0
  while kept.size < rest.size {
    if id > deadlines[kept.size] or tried.has((id, kept.size)) {
      id = ends[try kept.pop()]
      continue
    }

    tried.add((id, kept.size))
    is_kept = is_unchanged(whole[id], rest[kept.size])
    if is_kept { kept.push(id) }
    id = if is_kept { id + 1 } else { ends[id] }
  }

  kept
}

// Returns the last old line that each new one could be, with room left for those after it.
fn find_deadlines(whole: [Entry], rest: [Entry]) -> List<Size>? {
  var deadlines = List<Size>()
  for entry in reverse rest {
    end = deadlines.last() else whole.size
    deadlines.push(try whole[..end].find_last_where(former => is_unchanged(former, entry)))
  }

  deadlines.reversed()
}

fn is_unchanged(former: Entry, entry: Entry) -> Bool {
  former.text == entry.text and former.indent == entry.indent
}

// This is the outline once an edit's deletions are made, and before the rest of that edit.
// Its lines are counted afresh, so `left_ids` has the id in `left` of each line of the edited text.
pub data Remainder { left: Outline, left_ids: List<Size?> }

pub spec fn Remainder.hold_of(self, id: Int) -> Hold? {
  some(some(former)) = @left_ids.get(id) else return none
  @left.reading.holds.get(former)
}

pub fn find_remainder(before: Outline, after: Reading, origins: [Size?]) -> Remainder {
  claim every id: Size {
    if result.hold_of(id) == some(:comes_off) { holding.came_off(id, before.reading, origins) }
  }

  kept = find_kept(before, origins)
  if kept.size == before.lines.size { return Remainder { left: copy before, left_ids: origins } }

  // Blank lines go with a section or stay behind as the editor pleases, and mustn't move a line.
  ids = List.filled_by(kept.size, id => Size(id))
  is_all = origins == kept.map(id => some(id))
    and ids.all(id => is_unchanged(before.reading.entries[kept[id]], after.entries[id]))
  left_ids = Map.of(ids, id => (kept[id], id))
  source = if is_all { after.source } else { without_deleted(before.reading, left_ids) }
  items = Set.of(kept.filter(id => before.reading.items.has(id)).map(id => left_ids[id]))
  var left = outline.read(source, items, holding.start(before.reading, kept, source))
  var remaining = before.lines.filter_map(line => Line { ..line, id: try left_ids.get(line.id) })
  lines.rebase(edit remaining)
  if not left.adopt(remaining) { panic("a line was lost in the deletion") }
  Remainder { left, left_ids: origins.map(origin => origin.map(id => left_ids[id])) }
}

// Returns, in the order of the text, the lines that have something left of their section.
fn find_kept(before: Outline, origins: [Size?]) -> List<Size> {
  survivors = Set.of(origins.filter_map(it => it))
  var kept = List<Size>()
  for at, line in before.lines {
    section = before.lines[at..lines.section_end(before.lines, at)]
    if section.any(inside => survivors.has(inside.id)) { kept.push(line.id) }
  }

  kept.sorted()
}

fn without_deleted(before: Reading, left_ids: Map<Size, Size>) -> Text {
  var texts: List<Str?> = before.source.lines().map(text => some(text))
  for id, entry in before.entries {
    if not left_ids.has(id) { texts[entry.line_number - 1] = none }
  }

  texts.filter_map(it => it).join("\n")
}
