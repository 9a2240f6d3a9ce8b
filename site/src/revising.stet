// Carries the editor's work over to an edited text: her order, depths, folds, stars, items and cut.
import ./deleting { Remainder }
import ./holding
import ./lines { Line, has_same_marks }
import ./matching
import ./outline { Outline, Reading }
import ./placing
import ./spacing
import ./splitting { first_pieces, is_later_piece }

pub fn revise(before: Outline, source: Str) -> Outline {
  spec lineage = trace_back(before, outline.read(source))
  claim result.reading.source == source
  claim every line in result.lines { inherits(line, before, result.reading, lineage) }
  claim every id: Size {
    result.reading.items.has(id)
      == stays_an_item(id, before.reading, outline.read(source).reading, lineage.origins)
  }

  claim inherits_cut(result.cut_id, before.cut_id, lineage.origins)

  // A marker that the page would leave in is held off only if it came off the old line.
  claim every id: Size {
    if result.reading.holds.get(id) == some(:comes_off) {
      holding.came_off(id, before.reading, lineage.origins)
    }
  }

  after = outline.read(source)
  follow(before, after, trace_back(before, after))
}

fn follow(before: Outline, after: Outline, lineage: Lineage) -> Outline {
  remainder = deleting.find_remainder(before, after.reading, lineage.origins)
  carry_over(before, reread(before.reading, after, lineage.origins, remainder), lineage, remainder)
}

// Returns the old id of each line of `after`, the edited text as the page reads it by itself.
pub fn find_origins(before: Outline, after: Outline) -> List<Size?> {
  matching.find_origins(
    before,
    after.reading,
    origins => follow(before, after, Lineage { origins }).lines,
  )
}

// A line stays an item if the one that it comes from was, and had the same marker and the same word
// or figure after it. A later piece of a split line doesn't.
spec fn stays_an_item(id: Int, before: Reading, after: Reading, origins: [Size?]) -> Bool {
  some(some(origin)) = origins.get(id) else return false
  (some(former), some(entry)) =
    (before.entries.get(origin), after.entries.get(id)) else return false
  before.items.has(origin)
    and origins.get(id - 1) != origins.get(id)
    and entry.opening() == former.opening()
}

// Reads the edited text again, with the items and holds that carry over.
fn reread(before: Reading, take after: Outline, origins: [Size?], remainder: Remainder) -> Outline {
  require after.reading.items.is_empty() and after.reading.holds.is_empty()
  claim result.reading.source == old after.reading.source
  claim every id: Size {
    result.reading.items.has(id) == stays_an_item(id, before, old after.reading, origins)
  }

  claim every id: Size {
    if result.reading.holds.get(id) is some(hold) { remainder.hold_of(id) == some(hold) }
  }

  var items = Set<Size>()
  for id, origin in origins {
    invariant every done: Size {
      items.has(done) == (done < id and stays_an_item(done, before, after.reading, origins))
    }

    former = origin else continue
    if not before.items.has(former) or is_later_piece(origins, id) { continue }
    if after.reading.entries[id].opening() == before.entries[former].opening() { items.add(id) }
  }

  holds = holding.carry(remainder, after.reading)
  if items.is_empty() and holds.is_empty() { return after }
  outline.read(after.reading.source, items, holds)
}

// `origins` has the old id of each new line, if it has one. `hosts` has the new ids of the lines
// that a starred one was joined onto.
data Lineage { origins: List<Size?>, hosts: Set<Size> = Set() }

fn trace_back(before: Outline, after: Outline) -> Lineage {
  origins = find_origins(before, after)
  starred = before.lines.filter(line => line.is_essential)
  hosts = starred.flat_map(line => matching.find_hosts(before, after.reading, origins, line.id))
  Lineage { origins, hosts: Set.of(hosts) }
}

// Returns the old lines whose star or fixed depth no line of the revision has taken on.
pub fn find_dropped(before: Outline, after: Reading, origins: [Size?]) -> List<Line> {
  marked = before.lines.filter(line => line.is_essential or line.is_pinned)
  marked.filter(line => {
    not origins.has(line.id)
      and (line.is_pinned or matching.find_hosts(before, after, origins, line.id) == [])
  })
}

// Returns the unstarred lines that an edit has added directly above or below a starred one whose
// words it changed. Each may be the other half of what was starred, which only the editor can say.
pub fn find_unstarred(before: Outline, after: Outline, origins: [Size?]) -> List<Line> {
  old_lines = Map.of(before.lines, line => (line.id, line))
  var reworded = Set<Int>(), added = List<Line>()
  for at, line in after.lines {
    former = origins[line.id].map(id => old_lines[id])
    if line.is_essential {
      is_unchanged = former is some(it)
        and (before.words(it) == after.words(line)
          or before.entry(it).text == after.entry(line).text)
      if not is_unchanged { reworded.add(line.id) }
    } else {
      // A line that merely stands where another was deleted is new all the same, unless it's a
      // heading that's over the same lines.
      is_known = former is some(it)
        and (matching.are_alike(before.title(it), after.title(line))
          or (lines.has_children(after.lines, at)
            and origins.get(line.id + 1) == some(some(it.id + 1))))
      if not is_known or is_later_piece(origins, line.id) { added.push(line) }
    }
  }

  added.filter(line => reworded.has(line.id - 1) or reworded.has(line.id + 1))
}

// A line has the marks of the one that it comes from, and a new line has none. Either kind also has
// the star of a line that was joined onto it. If a line was split, its later pieces don't have its
// kept marker, and only those in its own style have its fixed depth.
spec fn inherits(line: Line, before: Outline, after: Reading, lineage: Lineage) -> Bool {
  is_host = lineage.hosts.has(line.id)
  is_first = lineage.origins.get(line.id - 1) != lineage.origins.get(line.id)
  match lineage.origins.get(line.id) {
    some(some(id)) => any former in before.lines {
      is_in_its_style = after.guesses.get(line.id)?.style == before.reading.guesses.get(id)?.style
      former.id == id and has_same_marks(line, Line {
        ..former,
        is_pinned: former.is_pinned and (is_first or is_in_its_style),
        is_essential: former.is_essential or is_host,
        keeps_marker: former.keeps_marker and is_first,
      })
    }
    some(none) => has_same_marks(line, Line { id: 0, depth: 0, base: 0, is_essential: is_host })
    none => false
  }
}

// The cut is on the first line that comes from its own. If there's no such line, it's gone.
spec fn inherits_cut(cut_id: Size?, former: Size?, origins: [Size?]) -> Bool {
  id = cut_id else return former is none or not origins.has(former)
  former is not none and origins.get(id) == some(former) and not origins[..id].has(former)
}

fn carry_over(
  before: Outline,
  take after: Outline,
  lineage: Lineage,
  remainder: Remainder,
) -> Outline {
  claim inherits_cut(result.cut_id, before.cut_id, lineage.origins)
  claim identical(result.reading, old after.reading)
  claim every line in result.lines { inherits(line, before, result.reading, lineage) }

  heirs = find_heirs(before, after, lineage)
  places =
    placing.find_places(remainder.left, after.reading, heirs, first_pieces(remainder.left_ids))
  var carried = places.map(place => {
    heir = heirs[place.id]
    if heir.is_pinned { heir } else { Line { ..heir, depth: place.depth } }
  })

  lines.rebase(edit carried)
  if not after.adopt(carried) { panic("a line was lost in the revision") }
  after.set_cut(if before.cut_id is none { none } else { lineage.origins.find(before.cut_id) })
  after
}

// Returns the new lines in the order of the text.
fn find_heirs(before: Outline, after: Outline, lineage: Lineage) -> List<Line> {
  claim every line in result { inherits(line, before, after.reading, lineage) }

  old_lines = Map.of(before.lines, line => (line.id, line))
  List.filled_by(lineage.origins.size, id => {
    base = after.reading.guesses[id].depth
    fresh = Line { id, depth: base, base, is_essential: lineage.hosts.has(id) }
    former = old_lines[lineage.origins[id] else return fresh]
    is_first = not is_later_piece(lineage.origins, id)
    is_alike = before.guess(former).style == after.reading.guesses[id].style
    Line {
      ..former,
      id,
      base: if before.guess(former).depth == base { former.base } else { base },
      is_pinned: former.is_pinned and (is_first or is_alike),
      is_essential: former.is_essential or fresh.is_essential,
      keeps_marker: former.keeps_marker and is_first,
    }
  })
}

// Starts a new line at `tail`, which is the end of the line that has this id.
pub fn split(before: Outline, id: Size, tail: Str) -> Outline {
  entry = before.reading.entries[id]
  head = entry.text.strip_suffix(tail) else return before
  if spacing.trim(head).is_empty() or spacing.trim(tail).is_empty() { return before }
  var texts = before.reading.source.lines().map(line => Text(line))
  edit text = texts[entry.line_number - 1]
  (indent, _) = text.cut_text(entry.text)
  text = "{indent}{head.trim_end()}\n{indent}{tail}"
  after = outline.read(texts.join("\n"))
  origins: List<Size?> = List.filled_by(after.lines.size, it => if it > id { it - 1 } else { it })
  whole = Remainder { left: copy before, left_ids: origins }
  carry_over(before, reread(before.reading, after, origins, whole), Lineage { origins }, whole)
}
