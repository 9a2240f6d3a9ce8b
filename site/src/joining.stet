// Finds where an edit has joined one line onto another. The matching takes such a line for deleted.
import ./lines { Line }
import ./outline { Outline, Reading }

// The words of the line that had `old_id` are now in the new line whose id is `host`.
pub data Join { old_id: Size, host: Size }

// This searches all of the edited text for each of the `sought` old lines, so ask only for those
// that matter.
pub fn find_joins(
  before: Outline,
  edited: Reading,
  origins: [Size?],
  sought: [Line],
) -> List<Join> {
  sought.flat_map(line => {
    find_hosts(before, edited, origins, line.id).map(host => Join { old_id: line.id, host })
  })
}

// Returns the new lines that have gained an old line's words, if it no longer has them itself.
fn find_hosts(before: Outline, after: Reading, origins: [Size?], old_id: Size) -> List<Size> {
  formers = before.reading.entries
  at = before.position_of(old_id) else panic("every line is in the outline")
  under = Set.of(before.lines[at + 1..lines.section_end(before.lines, at)].map(line => line.id))
  words = formers[old_id].words
  if words.is_empty() {
    return find_label_hosts(before.reading, after, origins, old_id)
  }

  // A heading that's still over its lines was only renamed.
  if origins.find(old_id) is some(id) and is_over(under, id, after, origins) { return [] }
  holders = List
    .filled_by(origins.size, id => Size(id))
    .filter(id => after.entries[id].text.contains(words))
  if holders.any(id => origins[id] == some(old_id)) { return [] }
  holders.filter(id => {
    had = origins[id].map(origin => formers[origin].text.count(words)) else 0
    is_a_heading = after.guesses.get(id + 1) is some(next) and next.depth > after.guesses[id].depth
    heads_others = is_a_heading and not under.is_empty() and not is_over(under, id, after, origins)
    is_only_renumbered = origins[id] is some(origin)
      and formers[origin].marked().words == after.entries[id].marked().words
    after.entries[id].text.count(words) > had and not heads_others and not is_only_renumbered
  })
}

// Says whether one of these old lines is now in a new line's section, or straight after it.
fn is_over(old_ids: Set<Size>, head: Size, after: Reading, origins: [Size?]) -> Bool {
  below = after.guesses[head + 1..]
  size = below.find_where(guess => guess.depth <= after.guesses[head].depth) else below.size
  inside = origins[head + 1..][..min(max(size, 1), below.size)]
  inside.any(origin => origin is some(id) and old_ids.has(id))
}

// A label that's alone may be joined onto the line below. Any other line that now has its count was
// only renumbered.
fn find_label_hosts(before: Reading, after: Reading, origins: [Size?], old_id: Size) -> List<Size> {
  below = origins.find(Size(old_id + 1)) else return []
  is_joined = not origins.has(old_id)
    and before.guesses[old_id + 1].style != before.guesses[old_id].style
    and after.entries[below].text.starts_with(before.entries[old_id].text)
  if is_joined { [below] } else { [] }
}
