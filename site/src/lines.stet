// An outline's shape is a flat list of lines, each with a depth. A line's section is the line and
// the deeper ones that come straight after it.
import json { Json }
import ./nesting { Depth, Guess, max_depth }

// A line has no words of its own, so no change to one can alter the description. `id` is the
// position of its entry. `base` is the depth that it has if nothing above it has been corrected.
pub data Line {
  key id: Size,
  depth: Depth,
  base: Depth,
  is_pinned: Bool = false,
  is_folded: Bool = false,
  is_essential: Bool = false,
  keeps_marker: Bool = false,
}

pub Line is Json

// Returns the position just after the section that starts at `at`.
pub fn section_end(lines: [Line], at: Size) -> Size {
  require at < lines.size
  claim at < result <= lines.size
  claim every inside in at + 1..result { lines[inside].depth > lines[at].depth }
  claim result == lines.size or lines[result].depth <= lines[at].depth

  at
    + 1
    + (lines[at + 1..].find_where(line => line.depth <= lines[at].depth) else lines.size - at - 1)
}

pub fn parent(lines: [Line], at: Size) -> Size? {
  lines[..at].find_last_where(line => line.depth < lines[at].depth)
}

pub fn has_children(lines: [Line], at: Size) -> Bool {
  at + 1 < lines.size and lines[at + 1].depth > lines[at].depth
}

// Returns the ids of the lines that have nothing under them.
pub fn find_leaves(lines: [Line]) -> Set<Size> {
  var leaves = Set<Size>()
  for at, line in lines {
    if not has_children(lines, at) { leaves.add(line.id) }
  }

  leaves
}

// Finds each line that has nothing on the level just above it. That happens to a pinned line when
// its parent moves out.
pub fn find_stranded(lines: [Line]) -> List<Bool> {
  var is_open = [false; max_depth + 1], stranded = List<Bool>()
  for line in lines {
    stranded.push(line.depth > 0 and not is_open[line.depth - 1])
    is_open[line.depth..].fill(false)
    is_open[line.depth] = true
  }

  stranded
}

// Works out the depth of every line that isn't pinned. Such a line follows its parent, and is never
// more than one level below the line before it. The answer doesn't depend on the order in which the
// corrections were made.
pub fn settle(edit lines: List<Line>) {
  claim lines.size == old lines.size
  claim every at, line in old lines { lines[at] == Line { ..line, depth: lines[at].depth } }
  claim every at, line in old lines {
    if line.is_pinned { lines[at] == line }
  }

  var depth_for_base: [Depth; max_depth + 1] = [0; max_depth + 1]
  for edit line in lines {
    if not line.is_pinned { line.depth = depth_for_base[line.base] }
    below: Depth = min(line.depth + 1, max_depth)
    for base, edit depth in depth_for_base {
      depth = if base > line.base { below } else { min(depth, below) }
    }
  }
}

// Returns the position of each line's parent.
pub fn find_parents(lines: [Line]) -> List<Size?> {
  var parents = List<Size?>(), open = List<Size>()
  for at, line in lines {
    open.retain(above => lines[above].depth < line.depth)
    parents.push(open.last().map(above => above))
    open.push(at)
  }

  parents
}

// Siblings are at the same depth, with nothing shallower between them.
pub fn are_siblings(lines: [Line], one: Size, other: Size) -> Bool {
  require one < lines.size and other < lines.size

  depth = lines[one].depth
  lines[other].depth == depth
    and lines[min(one, other)..max(one, other)].all(line => line.depth >= depth)
}

pub fn previous_sibling(lines: [Line], at: Size) -> Size? {
  found = try lines[..at].find_last_where(line => line.depth <= lines[at].depth)
  if lines[found].depth == lines[at].depth { found } else { none }
}

pub fn next_sibling(lines: [Line], at: Size) -> Size? {
  found = section_end(lines, at)
  if lines.get(found)?.depth == some(lines[at].depth) { found } else { none }
}

// Swaps the lines from `start` to `middle` with those from `middle` to `end`.
pub fn swap_runs(lines: [Line], start: Size, middle: Size, end: Size) -> List<Line> {
  require start <= middle <= end <= lines.size
  claim is_permutation(result, lines)

  lines[..start] + lines[middle..end] + lines[start..middle] + lines[end..]
}

// After a move, a section may no longer be below the correction that gave it its depth. If so, the
// present depths become the base, so that the next correction doesn't shift it.
pub fn rebase(edit lines: List<Line>) {
  claim lines.map(without_base) == (old lines).map(without_base)
  claim lines.map(line => line.id) == (old lines).map(line => line.id)

  var trial = copy lines
  settle(edit trial)
  if trial == lines { return }
  for edit line in lines { line.base = line.depth }
}

// Nests the lines afresh when the same text is read another way. None of them changes its place.
pub fn renest(edit lines: List<Line>, before: [Guess], after: [Guess]) {
  claim has_same_work(lines, old lines)
  claim lines.map(line => line.id) == (old lines).map(line => line.id)

  // A line may have been rebased after a move, so a new base goes by the line that gave the
  // evidence.
  var bases = lines.sorted_by(line => line.id).map(line => line.base)
  for id, guess in after {
    if guess.depth == before[id].depth { continue }
    shift = if guess.reason.evidence() is some(at) { bases[at] - after[at].depth } else { 0 }
    bases[id] = (guess.depth + shift).clamp(0, max_depth)
  }

  for edit line in lines { line.base = bases[line.id] }
  settle(edit lines)
}

pub spec fn without_base(line: Line) -> Line { Line { ..line, base: 0 } }

// Says whether two lines have the same star, fold and kept marker, and the same fixed depth or
// none.
pub spec fn has_same_marks(one: Line, other: Line) -> Bool {
  one == Line { ..other, id: one.id, base: one.base, depth: one.depth }
    and (not one.is_pinned or one.depth == other.depth)
}

// Says whether the lines are in the same order, with the same marks.
pub spec fn has_same_work(one: [Line], other: [Line]) -> Bool {
  one.size == other.size
    and (every at, line in one { line.id == other[at].id and has_same_marks(line, other[at]) })
}

pub spec fn has_same_stars(one: [Line], other: [Line]) -> Bool {
  one.size == other.size
    and (every at, line in one {
      line.id == other[at].id and line.is_essential == other[at].is_essential
    })
}
