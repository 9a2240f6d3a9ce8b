// Finds the lines that an edit has at most moved or renumbered.
import ./entries { Entry }
import ./markers { Style }
import ./outline { Outline, Reading }
import ./traits { Traits }

// Returns the old and the new id of each line whose words are unchanged, and on no other line of
// either text. A move can change whether a marker comes off, so the words may be read with or
// without it. One that stayed in or was kept also tells its line from others with the same words.
pub fn find_unchanged(corrected: Outline, before: [Traits], after: [Traits]) -> List<(Size, Size)> {
  with_marker =
    corrected.lines.filter(it => corrected.words(it) != corrected.entry(it).marked().words)
  kept = Set.of(with_marker.map(line => line.id))
  found = pair_sole(before.map(it => it.words), after.map(it => it.words))
    + pair_sole(before.map(it => it.bare_words), after.map(it => it.bare_words))
    + pair_sole(before.map(it => it.text), after.map(it => it.text)).filter(it => kept.has(it.0))

  var pairs = List<(Size, Size)>(), old_ids = Set<Size>(), new_ids = Set<Size>()
  for (old_id, new_id) in found {
    if old_ids.has(old_id) or new_ids.has(new_id) { continue }
    pairs.push((old_id, new_id))
    old_ids.add(old_id)
    new_ids.add(new_id)
  }

  pairs
}

// Pairs the positions of each name that's once in each list.
fn pair_sole(before: [Text], after: [Text]) -> List<(Size, Size)> {
  (old_ids, new_ids) = (find_sole(before), find_sole(after))
  var pairs = List<(Size, Size)>()
  for name, old_id in old_ids {
    if new_ids.get(name) is some(new_id) { pairs.push((old_id, new_id)) }
  }

  pairs
}

fn find_sole(names: [Text]) -> Map<Text, Size> {
  var ids = Map<Text, Size>(), repeated = Set<Text>()
  for id, name in names {
    if ids.has(name) { repeated.add(name) }
    ids[name] = id
  }

  ids.retain((name, _) => not repeated.has(name))
  ids
}

// Says whether an edit does nothing but move one line, and perhaps renumber. A line that's moved
// takes its indent and its kind of marker along, which two that trade words don't.
pub fn is_one_move(before: Reading, after: Reading) -> Bool {
  has_one_moved(before.entries.map(without_count), after.entries.map(without_count))
    or has_one_moved(before.entries.map(as_written), after.entries.map(as_written))
}

fn has_one_moved<T: Equal>(one: [T], other: [T]) -> Bool {
  if one.size != other.size { return false }
  changed = List.filled_by(one.size, id => Size(id)).filter(id => one[id] != other[id])
  (first, last) = (changed.first() else return false, changed.last() else return false)
  (one[first] == other[last] and one[first + 1..=last] == other[first..last])
    or (one[last] == other[first] and one[first..last] == other[first + 1..=last])
}

fn as_written(entry: Entry) -> (Int, Text) { (entry.indent, entry.text) }

fn without_count(entry: Entry) -> (Int, Style?, Text) {
  marked = entry.marked()
  (entry.indent, marked.marker?.style(), marked.words)
}
