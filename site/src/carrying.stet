// Carries the editor's work over to an edited text, once it's known which new line is which old
// one: her items, holds, marks, order, depths and cut.
import ./deleting
import ./entries { Holds }
import ./holding
import ./joining { Join }
import ./lines { Line, has_same_marks }
import ./outline { Outline, Reading }
import ./placing
import ./splitting { is_later_piece }

// `origins` has the old id of each new line, if it has one. `joins` says which new lines the
// starred ones were joined onto.
pub data Lineage { origins: List<Size?>, joins: List<Join> = [] }

// `edited` is the new text as the page reads it by itself.
pub fn carry_over(before: Outline, edited: Outline, lineage: Lineage) -> Outline {
  require edited.reading.items.is_empty() and edited.reading.holds.is_empty()
  claim result.reading.source == edited.reading.source
  claim every line in result.lines { inherits(line, before, result.reading, lineage) }
  claim every id: Size {
    result.reading.items.has(id)
      == stays_an_item(id, before.reading, edited.reading, lineage.origins)
  }

  claim inherits_cut(result.cut_id, before.cut_id, lineage.origins)
  claim every id: Size {
    if result.reading.holds.get(id) == some(:comes_off) {
      holding.came_off(id, before.reading, lineage.origins)
    }
  }

  // The edit's deletions are made first, and the holds and the order go by what they leave.
  remainder = deleting.find_remainder(before, edited.reading, lineage.origins)
  items = carry_items(before.reading, edited.reading, lineage.origins)
  var after = reread(edited, items, holding.carry(remainder, edited.reading))

  heirs = find_heirs(before, after, lineage)
  var carried = placing.find_order(remainder, after.reading, heirs).map(placed => {
    heir = heirs[placed.id]
    if heir.is_pinned { heir } else { Line { ..heir, depth: placed.depth } }
  })

  lines.rebase(edit carried)
  if not after.adopt(carried) { panic("a line was lost in the revision") }
  after.set_cut(if before.cut_id is none { none } else { lineage.origins.find(before.cut_id) })
  after
}

fn carry_items(before: Reading, edited: Reading, origins: [Size?]) -> Set<Size> {
  claim every id: Size { result.has(id) == stays_an_item(id, before, edited, origins) }

  var items = Set<Size>()
  for id, origin in origins {
    invariant every done: Size {
      items.has(done) == (done < id and stays_an_item(done, before, edited, origins))
    }

    former = origin else continue
    if not before.items.has(former) or is_later_piece(origins, id) { continue }
    if edited.entries[id].opening() == before.entries[former].opening() { items.add(id) }
  }

  items
}

// The text needs reading again only if an item or a hold has carried over.
fn reread(edited: Outline, items: Set<Size>, holds: Holds) -> Outline {
  require edited.reading.items.is_empty() and edited.reading.holds.is_empty()
  claim result.reading.source == edited.reading.source
  claim every id: Size { result.reading.items.has(id) == items.has(id) }
  claim every id: Size { result.reading.holds.get(id) == holds.get(id) }

  if items.is_empty() and holds.is_empty() { return edited }
  outline.read(edited.reading.source, items, holds)
}

// Returns the new lines in the order of the text.
fn find_heirs(before: Outline, after: Outline, lineage: Lineage) -> List<Line> {
  claim every line in result { inherits(line, before, after.reading, lineage) }

  old_lines = Map.of(before.lines, line => (line.id, line))
  hosts = Set.of(lineage.joins.map(join => join.host))
  List.filled_by(lineage.origins.size, id => {
    base = after.reading.guesses[id].depth
    fresh = Line { id, depth: base, base, is_essential: hosts.has(id) }
    former = old_lines[lineage.origins[id] else return fresh]
    is_first = not is_later_piece(lineage.origins, id)
    is_alike = before.guess(former).style == after.reading.guesses[id].style
    Line {
      ..former,
      id,
      base: if before.guess(former).depth == base { former.base } else { base },
      is_pinned: former.is_pinned and (is_first or is_alike),
      is_essential: former.is_essential or fresh.is_essential,
      keeps_marker: former.keeps_marker and is_first,
    }
  })
}

// A line stays an item if the one that it comes from was, and had the same marker and the same word
// or figure after it. A later piece of a split line doesn't.
pub spec fn stays_an_item(id: Int, before: Reading, after: Reading, origins: [Size?]) -> Bool {
  some(some(origin)) = origins.get(id) else return false
  (some(former), some(entry)) =
    (before.entries.get(origin), after.entries.get(id)) else return false
  before.items.has(origin)
    and origins.get(id - 1) != origins.get(id)
    and entry.opening() == former.opening()
}

// A line has the marks of the one that it comes from, and a new line has none. Either kind also has
// the star of a line that was joined onto it. If a line was split, its later pieces don't have its
// kept marker, and only those in its own style have its fixed depth.
pub spec fn inherits(line: Line, before: Outline, after: Reading, lineage: Lineage) -> Bool {
  is_host = any join in lineage.joins { join.host == line.id }
  is_first = lineage.origins.get(line.id - 1) != lineage.origins.get(line.id)
  match lineage.origins.get(line.id) {
    some(some(id)) => any former in before.lines {
      is_in_its_style = after.guesses.get(line.id)?.style == before.reading.guesses.get(id)?.style
      former.id == id and has_same_marks(line, Line {
        ..former,
        is_pinned: former.is_pinned and (is_first or is_in_its_style),
        is_essential: former.is_essential or is_host,
        keeps_marker: former.keeps_marker and is_first,
      })
    }
    some(none) => has_same_marks(line, Line { id: 0, depth: 0, base: 0, is_essential: is_host })
    none => false
  }
}

// The cut is on the first line that comes from its own. If there's no such line, it's gone.
pub spec fn inherits_cut(cut_id: Size?, former: Size?, origins: [Size?]) -> Bool {
  id = cut_id else return former is none or not origins.has(former)
  former is not none and origins.get(id) == some(former) and not origins[..id].has(former)
}
