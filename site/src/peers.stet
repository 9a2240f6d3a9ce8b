// Finds the lines that probably need the same correction as one that the editor has just made.
import ./lines
import ./nesting { Depth }
import ./outline { Outline }

// These are ids. `everywhere` includes `in_same_list`.
pub data Offer { depth: Depth, in_same_list: Set<Size>, everywhere: Set<Size> }

// A peer is in the same style, and was at the same depth before the correction. It's left out if
// it has been set by hand, or if it would have no parent at the new depth.
pub fn offer_for(corrected: Outline, at: Size) -> Offer? {
  line = corrected.lines[at]
  if not line.is_pinned { return none }
  var before = copy corrected
  before.unpin(at)
  former_depth = before.lines[at].depth
  if former_depth == line.depth { return none }

  style = corrected.style(line)
  list = corrected.guess(line).list
  var candidates = Set<Size>()
  for position, other in corrected.lines {
    // Plain text has no style to go by, so only the rest of its own passage is alike.
    is_alike =
      corrected.style(other) == style and (style != :plain or corrected.guess(other).list == list)
    needs_it = before.lines[position].depth == former_depth and other.depth != line.depth
    if is_alike and needs_it and not other.is_pinned { candidates.add(other.id) }
  }

  movable = without_stranded(corrected, candidates, line.depth)
  if movable.is_empty() { return none }
  Offer {
    depth: line.depth,
    in_same_list: Set.of(movable.filter(id => corrected.reading.guesses[id].list == list)),
    everywhere: Set.of(movable),
  }
}

fn without_stranded(current: Outline, ids: Set<Size>, depth: Depth) -> List<Size> {
  var trial = copy current
  trial.spread_depth(ids, depth)
  stranded = lines.find_stranded(trial.lines)
  var kept = List<Size>()
  for at, line in trial.lines {
    if ids.has(line.id) and not stranded[at] { kept.push(line.id) }
  }

  kept
}
