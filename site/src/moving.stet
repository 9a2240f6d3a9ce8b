// Knows a line that an edit has at most moved or renumbered. Its words are unchanged, and on no
// other line of either text. It's the same line wherever it has gone, and never a renamed heading,
// if it has nothing under it before or after the edit, or if the edit only moves one line.
import ./carrying { Lineage }
import ./entries { Entry }
import ./lines
import ./markers { Style }
import ./outline { Outline, Reading }
import ./pairing { Pair, Pairing }
import ./splitting
import ./traits { Traits }

// `pairs` has the lines whose words are unchanged, and on no other line of either text.
pub type Unchanged { before: read Outline, edited: read Outline, pairs: List<Pair> }

// Returns those that are known to be the same lines before anything else is paired.
pub fn Unchanged.find_sure(self) -> List<Pair> {
  only_moves_one = is_one_move(@before.reading, @edited.reading)
  old_leaves = lines.find_leaves(@before.lines)
  @pairs.filter(((old_id, _)) => only_moves_one or old_leaves.has(old_id))
}

// Returns those that a trial has taken for other lines, though they have nothing under them after
// the edit. That depends on where the fixed depths go, so it takes an answer to see it.
pub fn Unchanged.find_missed(self, trial: Pairing) -> List<Pair> {
  renamed = @pairs.filter(((old_id, new_id)) => trial.origins[new_id] != some(old_id))
  if renamed.is_empty() { return [] }
  after = carrying.carry_over(@before, @edited, Lineage { origins: splitting.with_pieces(trial) })
  leaves = lines.find_leaves(after.lines)
  renamed.filter(((old_id, new_id)) => leaves.has(new_id) or is_swapped(trial, old_id, new_id))
}

// Says whether a line's old self is taken to be the next of its own list. That one would be under
// it only by having its fixed depth.
fn is_swapped(pairing: Pairing, old_id: Size, new_id: Size) -> Bool {
  pairing.successors[old_id] == some(new_id + 1)
    and pairing.after[new_id].parent == pairing.after[new_id + 1].parent
    and pairing.after[new_id].style == pairing.after[new_id + 1].style
}

// A move can change whether a marker comes off, so the words may be read with or without it. One
// that stayed in or was kept also tells its line from others with the same words.
pub fn find_unchanged(
  before: Outline,
  edited: Outline,
  old_lines: [Traits],
  new_lines: [Traits],
) -> Unchanged {
  with_marker = before.lines.filter(it => before.words(it) != before.entry(it).marked().words)
  kept = Set.of(with_marker.map(line => line.id))
  found = pair_sole(old_lines.map(it => it.words), new_lines.map(it => it.words))
    + pair_sole(old_lines.map(it => it.bare_words), new_lines.map(it => it.bare_words))
    + pair_sole(old_lines.map(it => it.text), new_lines.map(it => it.text))
      .filter(it => kept.has(it.0))

  var pairs = List<Pair>(), old_ids = Set<Size>(), new_ids = Set<Size>()
  for (old_id, new_id) in found {
    if old_ids.has(old_id) or new_ids.has(new_id) { continue }
    pairs.push((old_id, new_id))
    old_ids.add(old_id)
    new_ids.add(new_id)
  }

  Unchanged { before, edited, pairs }
}

// Pairs the positions of each name that's once in each list.
fn pair_sole(before: [Text], after: [Text]) -> List<Pair> {
  (old_ids, new_ids) = (find_sole(before), find_sole(after))
  var pairs = List<Pair>()
  for name, old_id in old_ids {
    if new_ids.get(name) is some(new_id) { pairs.push((old_id, new_id)) }
  }

  pairs
}

fn find_sole(names: [Text]) -> Map<Text, Size> {
  var ids = Map<Text, Size>(), repeated = Set<Text>()
  for id, name in names {
    if ids.has(name) { repeated.add(name) }
    ids[name] = id
  }

  ids.retain((name, _) => not repeated.has(name))
  ids
}

// Says whether an edit does nothing but move one line, and perhaps renumber. A line that's moved
// takes its indent and its kind of marker along, which two that trade words don't.
fn is_one_move(before: Reading, after: Reading) -> Bool {
  has_one_moved(before.entries.map(without_count), after.entries.map(without_count))
    or has_one_moved(before.entries.map(as_written), after.entries.map(as_written))
}

fn has_one_moved<T: Equal>(one: [T], other: [T]) -> Bool {
  if one.size != other.size { return false }
  changed = List.filled_by(one.size, id => Size(id)).filter(id => one[id] != other[id])
  (first, last) = (changed.first() else return false, changed.last() else return false)
  (one[first] == other[last] and one[first + 1..=last] == other[first..last])
    or (one[last] == other[first] and one[first..last] == other[first + 1..=last])
}

fn as_written(entry: Entry) -> (Int, Text) { (entry.indent, entry.text) }

fn without_count(entry: Entry) -> (Int, Style?, Text) {
  marked = entry.marked()
  (entry.indent, marked.marker?.style(), marked.words)
}
