// A description, and what the editor has decided about it. Every change goes through this file.
import json { Json }
import ./entries { Entry, Holds }
import ./folding
import ./lines { Line, has_same_stars }
import ./markers { Number, Style }
import ./nesting { Depth, Guess, max_depth }

// What was read from the seller's text. `items` has the ids of the lines that the editor has made
// items, and `holds` is left by her deletions. No other correction changes it, so Undo's copies
// share one.
pub type Reading {
  pub readonly source: Text,
  pub readonly items: Set<Size>,
  pub readonly holds: Holds,
  pub readonly entries: List<Entry>,
  pub readonly guesses: List<Guess>,
}
  // Every line is just as the page reads it by itself, unless it's held or is her item.
  claim @entries == entries.with_items(entries.with_holds(entries.read(@source), @holds), @items)
  claim @guesses.size == @entries.size == entries.read(@source).size

// `cut_id` is the id of the line that has the cut just above it. The rest goes behind 더보기.
pub type Outline {
  pub readonly reading: Frozen<Reading>,
  pub readonly lines: List<Line>,
  pub readonly cut_id: Size?,
}
  // Each of the seller's lines is there exactly once, whatever has been done to the outline.
  claim is_permutation(@lines.map(line => line.id), range_list(0, @reading.entries.size))

pub fn read(source: Str, items: Set<Size> = Set(), holds: Holds = Map()) -> Outline {
  claim result.reading.source == source and identical(result.reading.items, items)
  claim identical(result.reading.holds, holds)

  found = entries.with_items(entries.with_holds(entries.read(source), holds), items)
  guesses = nesting.infer(found)
  Outline {
    lines: List.filled_by(found.size, id => Line {
      id,
      depth: guesses[id].depth,
      base: guesses[id].depth,
    }),
    reading: Frozen.of(Reading { source, items, holds: copy holds, entries: found, guesses }),
    cut_id: none,
  }
}

// This is all that outlasts a reload, as the browser stores it. Older work lacks the later fields,
// so each needs a default.
pub data Saved {
  source: Text = "",
  lines: List<Line> = [],
  items: Set<Size> = Set(),
  knows_labels: Bool = false,
  cut_id: Size? = none,
  holds: Holds = Map(),
}

pub Saved is Json

pub fn Outline.to_saved(self) -> Saved {
  Saved {
    source: @reading.source,
    lines: @lines,
    items: @reading.items,
    knows_labels: true,
    cut_id: @cut_id,
    holds: @reading.holds,
  }
}

// Opens a description that was saved. If the lines don't fit the text, the text alone is opened.
pub fn restore(saved: Saved) -> Outline {
  if not saved.knows_labels { return restore_unlabeled(saved.source, saved.lines) }
  var restored = read(saved.source, saved.items, saved.holds)
  restored.set_cut(saved.cut_id)
  if restored.adopt(saved.lines) { restored } else { read(saved.source) }
}

// Opens work that was saved before the page read labels, when they were nested as plain text.
fn restore_unlabeled(source: Str, saved: [Line]) -> Outline {
  var restored = read(source)
  if not restored.adopt(saved) { return restored }
  former = nesting.infer(restored.reading.entries.map(entry => entry.without_label()))
  lines.renest(edit restored.lines, former, restored.reading.guesses)
  restored
}

// Any outline comes back from what's saved with its order, fixed depths, marks, items, holds and
// cut.
pub proof fn is_restored(current: Outline) {
  claim if restore(current.to_saved()) returns restored {
    restored.reading.entries == current.reading.entries
      and restored.reading.items == current.reading.items
      and restored.reading.holds == current.reading.holds
      and restored.cut_id == current.cut_id
      and (every at, line in current.lines {
        restored.lines[at].id == line.id and lines.has_same_marks(restored.lines[at], line)
      })
  }
}

// Returns the id of each line's heading, as it's inferred before any correction.
pub fn Reading.find_headings(self) -> List<Size?> {
  lines.find_parents(List.filled_by(@guesses.size, id => {
    Line { id, depth: @guesses[id].depth, base: 0 }
  }))
}

// Returns, for each id, that of the first line after it in the text that isn't in its section.
pub fn Outline.find_section_ends(self) -> List<Size> {
  positions = List.filled_by(@lines.size, at => Size(at)).sorted_by(at => @lines[at].id)
  List.filled_by(positions.size, id => {
    (start, later) = (positions[id], positions[id + 1..])
    end = lines.section_end(@lines, start)
    id + 1 + (later.find_where(at => not (start < at < end)) else later.size)
  })
}

pub fn Outline.entry(self, line: Line) -> read Entry { @reading.entries[line.id] }

pub fn Outline.guess(self, line: Line) -> read Guess { @reading.guesses[line.id] }

pub fn Outline.is_item(self, line: Line) -> Bool { @reading.items.has(line.id) }

pub fn Outline.has_cut(self, line: Line) -> Bool { @cut_id == some(line.id) }

pub fn Outline.position_of(self, id: Int) -> Size? { @lines.find_where(line => line.id == id) }

pub fn Outline.words(self, line: Line) -> Str {
  spec own = @reading.entries[line.id]
  claim result == if line.keeps_marker { own.text } else { own.words }

  if line.keeps_marker { @entry(line).text } else { @entry(line).words }
}

// Returns what to call a line. A label that's alone on its line has no words to go by.
pub fn Outline.title(self, line: Line) -> Str {
  if @words(line).is_empty() { @entry(line).text } else { @words(line) }
}

pub fn Outline.style(self, line: Line) -> Style {
  if line.keeps_marker { :plain } else { @guess(line).style }
}

// Returns the label, such as "POINT 1.", that's the line's number in every scheme.
pub fn Outline.label(self, line: Line) -> Number? {
  some(:number(number)) = @entry(line).marker else return none
  if number.label is none or line.keeps_marker { none } else { number }
}

// A line remembers its fold while it can't be folded, as when it's starred. That doesn't show.
pub fn Outline.looks_like(self, other: Outline) -> Bool {
  @reading == other.reading
    and @cut_id == other.cut_id
    and as_drawn(@lines) == as_drawn(other.lines)
}

fn as_drawn(all: [Line]) -> List<Line> {
  foldable = folding.find_foldable(all)
  List.filled_by(all.size, at => Line { ..all[at], is_folded: all[at].is_folded and foldable[at] })
}

// A line can go no deeper than just under the line above it.
pub fn Outline.can_indent(self, at: Size) -> Bool {
  at > 0 and @lines[at].depth <= @lines[at - 1].depth and @lines[at].depth < max_depth
}

pub fn Outline.can_cut(self, at: Size) -> Bool { at > 0 and @lines[at].depth == 0 }

// Returns the position of the cut's line, or none if there's no cut or it has no effect there.
pub fn Outline.find_cut(self) -> Size? {
  claim if result is some(at) {
    0 < at < @lines.size and @lines[at].depth == 0 and @cut_id == some(@lines[at].id)
  }

  claim every at, line in @lines {
    if at > 0 and line.depth == 0 and @cut_id == some(line.id) { result == some(at) }
  }

  at = try @position_of(try @cut_id)
  if @can_cut(at) { at } else { none }
}

// Sets one line's depth by hand. The unpinned lines under it come along.
pub fn Outline.set_depth(edit self, at: Size, depth: Depth) {
  require at < @lines.size
  claim @lines[at] == Line { ..old @lines[at], depth, is_pinned: true }
  claim every other, line in old @lines {
    if other != at and line.is_pinned { @lines[other] == line }
  }

  claim has_same_stars(@lines, old @lines)

  @lines[at] = Line { ..@lines[at], depth, is_pinned: true }
  lines.settle(edit @lines)
}

// Lets one line's depth be worked out again.
pub fn Outline.unpin(edit self, at: Size) {
  require at < @lines.size
  claim not @lines[at].is_pinned
  claim every other, line in old @lines {
    if other != at and line.is_pinned { @lines[other] == line }
  }

  claim has_same_stars(@lines, old @lines)

  @lines[at].is_pinned = false
  lines.settle(edit @lines)
}

// Gives a correction to other lines too. Any that was already set by hand stays as it is.
pub fn Outline.spread_depth(edit self, ids: Set<Size>, depth: Depth) {
  claim every at, line in old @lines {
    if line.is_pinned { @lines[at] == line }
  }

  claim every at, line in old @lines {
    if ids.has(line.id) and not line.is_pinned {
      @lines[at] == Line { ..line, depth, is_pinned: true }
    }
  }

  claim has_same_stars(@lines, old @lines)

  for edit line in @lines {
    if ids.has(line.id) and not line.is_pinned { line = Line { ..line, depth, is_pinned: true } }
  }

  lines.settle(edit @lines)
}

// The editor has the last word on whether a line's marker is really part of its text.
pub fn Outline.set_keeps_marker(edit self, at: Size, keeps_marker: Bool) {
  claim @lines == (old @lines).with_item_at(at, Line { ..old @lines[at], keeps_marker })

  @lines[at].keeps_marker = keeps_marker
}

// Reads the text again, with just these lines made items.
pub fn Outline.set_items(edit self, items: Set<Size>) {
  claim @reading.source == old @reading.source and identical(@reading.items, items)
  claim identical(@reading.holds, old @reading.holds)
  claim lines.has_same_work(@lines, old @lines) and @cut_id == old @cut_id

  fresh = read(@reading.source, items, @reading.holds)
  var nested = copy @lines
  lines.renest(edit nested, @reading.guesses, fresh.reading.guesses)
  self = Outline { reading: fresh.reading, lines: nested, cut_id: @cut_id }
}

pub fn Outline.set_item(edit self, id: Size, is_item: Bool) {
  var items = copy @reading.items
  if is_item { items.add(id) } else { items.swap_remove(id) }
  @set_items(items)
}

pub fn Outline.set_folded(edit self, at: Size, is_folded: Bool) {
  claim @lines == (old @lines).with_item_at(at, Line { ..old @lines[at], is_folded })

  @lines[at].is_folded = is_folded
}

pub fn Outline.set_essential(edit self, at: Size, is_essential: Bool) {
  claim @lines == (old @lines).with_item_at(at, Line { ..old @lines[at], is_essential })

  @lines[at].is_essential = is_essential
}

pub fn Outline.set_cut(edit self, id: Size?) {
  claim @cut_id == id and @lines == old @lines and identical(@reading, old @reading)

  @cut_id = id
}

// Folds every section at one depth and opens the others. With none, it opens them all.
pub fn Outline.fold_at(edit self, depth: Depth?) {
  claim @cut_id == old @cut_id
  claim every at, line in old @lines {
    @lines[at] == Line { ..line, is_folded: @lines[at].is_folded }
  }

  foldable = folding.find_foldable(@lines)
  for at, edit line in @lines { line.is_folded = foldable[at] and depth == some(line.depth) }
}

// Moves the section at `from` to the place of its sibling at `to`, with everything under it.
pub fn Outline.move_section(edit self, from: Size, to: Size) {
  require from < @lines.size and to < @lines.size
  claim @cut_id == old @cut_id

  // Every line keeps its depth, its pin and its marks.
  claim is_permutation(@lines.map(lines.without_base), (old @lines).map(lines.without_base))

  if from == to or not lines.are_siblings(@lines, from, to) { return }
  end = lines.section_end(@lines, from)
  var moved = if to < from {
    lines.swap_runs(@lines, to, from, end)
  } else {
    lines.swap_runs(@lines, from, end, lines.section_end(@lines, to))
  }

  proof permutation_map(moved, @lines, line => line.id)
  proof permutation_map(moved, @lines, lines.without_base)
  lines.rebase(edit moved)
  proof permutation_transitive(
    moved.map(line => line.id),
    @lines.map(line => line.id),
    range_list(0, @reading.entries.size),
  )
  @lines = moved
}

// Opens every fold that's above a line.
pub fn Outline.unfold_above(edit self, at: Size) {
  claim every other, line in old @lines {
    @lines[other] == Line { ..line, is_folded: @lines[other].is_folded }
  }

  var inside = at
  while lines.parent(@lines, inside) is some(above) {
    @lines[above].is_folded = false
    inside = above
  }
}

// Takes on lines that were saved, or carried over from an earlier text. It refuses them, and
// returns false, unless they have each of the seller's lines exactly once.
pub fn Outline.adopt(edit self, take given: List<Line>) -> Bool {
  claim identical(@reading, old @reading)
  claim result
    == is_permutation((old given).map(line => line.id), range_list(0, @reading.entries.size))
  claim if result { @lines.size == (old given).size }
  claim if result {
    every at, line in old given {
      @lines[at]
        == Line { ..line, depth: if line.is_pinned { line.depth } else { @lines[at].depth } }
    }
  }

  claim if not result { @lines == old @lines }

  ids = given.map(line => Int(line.id)).sorted()
  expected = List.filled_by(@reading.entries.size, id => Int(id))
  prove expected == range_list(0, @reading.entries.size)
  prove is_permutation(given.map(line => line.id), ids)
  if ids != expected { return false }

  lines.settle(edit given)
  @lines = given
  true
}
