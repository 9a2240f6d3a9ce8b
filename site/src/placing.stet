// Works out where each line goes after the text is edited. The text says which heading a line is
// under, and the editor's order holds among the lines that she had together.
import diff
import ./deleting { Remainder }
import ./lines { Line }
import ./nesting { Depth, max_depth }
import ./outline { Outline, Reading }
import ./splitting

// This is one line of the new outline.
pub data Placed { id: Size, depth: Depth }

// Each line's heading, with both given by their ids.
type Headings = List<Size?>

// A line of the edited text was at `position` in the editor's outline, under `heading`.
data Former { id: Size, position: Size, heading: Size? }

// `heirs` has the new lines in the order of the text. They're placed by the outline that the edit's
// deletions have left.
pub fn find_order(remainder: Remainder, after: Reading, heirs: [Line]) -> List<Placed> {
  before = remainder.left
  var formers_by_id = Map<Size, Former>()
  for position, parent in lines.find_parents(before.lines) {
    id = before.lines[position].id
    formers_by_id[id] = Former { id, position, heading: parent.map(at => before.lines[at].id) }
  }

  left_ids = splitting.first_pieces(remainder.left_ids)
  formers: List<Former?> = left_ids.map(left_id => left_id.map(id => formers_by_id[id]))
  found = walk(with_regrouping(before, after, heirs, formers), heirs, formers)

  // The text may now have a section inside the very line that the editor had put under it.
  if found.size == heirs.size { found } else { walk(as_corrected(after, heirs), heirs, formers) }
}

// These are the headings in the order of the text, with the fixed depths.
fn as_corrected(reading: Reading, marked: [Line]) -> Headings {
  var written = marked.map(line => Line { ..line, base: reading.guesses[line.id].depth })
  written.sort_by(line => line.id)
  lines.settle(edit written)
  lines.find_parents(written)
}

// A move and then a correction can put a line under a heading that the text doesn't give it. It
// stays there, unless the edit has moved it too.
fn with_regrouping(before: Outline, after: Reading, heirs: [Line], formers: [Former?]) -> Headings {
  corrected = (as_corrected(before.reading, before.lines), as_corrected(after, heirs))
  inferred = (before.reading.find_headings(), after.find_headings())
  var successors = Map<Size, Size>()
  for id, former in formers {
    if former is some(it) { successors[it.id] = id }
  }

  var headings = copy corrected.1
  for id in 0..formers.size {
    former = formers[id] else continue
    if former.heading == corrected.0[former.id] { continue }
    is_unmoved = are_the_same(corrected.0[former.id], corrected.1[id], successors)
      or are_the_same(inferred.0[former.id], inferred.1[id], successors)
    if not is_unmoved { continue }
    headings[id] = match former.heading {
      some(heading) => successors.get(heading) else continue
      none => none
    }
  }

  headings
}

fn are_the_same(old_id: Size?, new_id: Size?, successors: Map<Size, Size>) -> Bool {
  id = old_id else return new_id is none
  successors.get(id) is some(successor) and new_id == some(successor)
}

// Lists each line before those that are under it. Lines whose headings form a loop are left out.
fn walk(headings: Headings, heirs: [Line], formers: [Former?]) -> List<Placed> {
  var children = Map<Size?, List<Size>>()
  for id, heading in headings { children.get_or_insert(heading, []).push(id) }

  var order = List<Placed>(), waiting = List<Placed>(), heading: Placed? = none
  loop {
    if children.get(heading.map(it => it.id)) is some(siblings) {
      below: Depth = if heading is some(it) { min(it.depth + 1, max_depth) } else { 0 }
      for id in reverse in_order(siblings, formers) {
        waiting.push(Placed {
          id,
          depth: if heirs[id].is_pinned { heirs[id].depth } else { below },
        })
      }
    }

    next = waiting.pop() else return order
    order.push(next)
    heading = next
  }
}

// A sibling that's new, or was moved in the text, follows the one that's before it in the text.
fn in_order(siblings: [Size], formers: [Former?]) -> List<Size> {
  positions = find_unmoved(siblings.filter_map(id => formers[id]))
  var ranked = List<(Int, Size)>(), rank = -1
  for id in siblings {
    if formers[id] is some(former) and positions.has(former.position) { rank = former.position }
    ranked.push((rank, id))
  }

  ranked.sorted().map(it => it.1)
}

// Of the most lines that shared a heading, returns the positions of those that are still in the
// seller's order.
fn find_unmoved(siblings: [Former]) -> Set<Size> {
  var counts = Map<Size?, Int>()
  for former in siblings { counts.get_or_insert(former.heading, 0) += 1 }
  home = siblings.min_by(former => -counts[former.heading]) else return Set()
  together = siblings.filter(former => former.heading == home.heading)

  var unmoved = Set<Size>()
  ids = together.map(former => former.id)
  for change in diff.items(ids.sorted(), ids) {
    if change is :same(_, at) { unmoved.add(together[at].position) }
  }

  unmoved
}
