// Works out which line of an edited text is which line of the text before it. The same words may
// be under several headings, so a line is known by its surroundings too.
import ./deleting
import ./lines
import ./moving
import ./outline { Outline, Reading }
import ./pairing { Pairing }
import ./renaming
import ./repeating
import ./rewording
import ./splitting
import ./traits

// Returns the old id of each line of the edited text, or none for a line that's new. If a line was
// split into pieces, each of them has its id. `edited` is that text as the page reads it by itself.
pub fn find_origins(before: Outline, edited: Outline) -> List<Size?> {
  // An edit that only deletes whole sections leaves nothing to guess.
  if deleting.trace(before, edited.reading) is some(kept) { return kept.map(id => some(id)) }

  var (old_lines, new_lines) = traits.describe_both(before.reading, edited.reading)
  renaming.describe_headings(edit old_lines, edit new_lines, before)

  // A line that was only moved outranks every other rule. Some are found only by trying an answer,
  // and the rest is then paired afresh around them.
  unchanged = moving.find_unchanged(before, edited, old_lines, new_lines)
  var settled = Pairing(old_lines, new_lines)
  settled.pair_all(unchanged.find_sure())
  loop {
    var trial = copy settled
    pair_the_rest(edit trial)
    missed = unchanged.find_missed(trial)
    if missed.is_empty() { return splitting.with_pieces(trial) }
    settled.pair_all(missed)
  }
}

// No pass undoes a pair, so the surer ones come first, and each leans on the pairs before it.
fn pair_the_rest(edit pairing: Pairing) {
  // A heading may have been given another's words, so its place and its lines outrank any words.
  renaming.pair_in_place(edit pairing)

  // Otherwise, nothing is surer than words that are on just one line of each text.
  pair_by_sole_words(edit pairing)

  // This needs a heading's parent to be paired, so it goes down a level each time.
  while renaming.pair_by_leaves(edit pairing) {}

  // A part of a heading's words says less than its lines do, since another may have that part too.
  renaming.pair_retitled(edit pairing)

  // A repeated line is known by its heading, so it has waited for those. It may in turn be the
  // parent of a renamed heading, which is then surer than the next repeated line.
  while renaming.pair_by_leaves(edit pairing) or repeating.pair_by_surest(edit pairing) {}

  // Order alone is the weakest way to tell like lines apart.
  repeating.pair_in_order(edit pairing)

  // Only now is it known which lines have changed words, and what each of those is between.
  rewording.pair_by_neighbors(edit pairing)

  // This is last because any of the passes above may have paired the lines under a heading.
  renaming.pair_by_children(edit pairing)
}

fn pair_by_sole_words(edit pairing: Pairing) {
  pairs = pairing.find_pairs(line => if line.is_repeated { none } else { ("", line.words) })
  pairing.pair_all(pairs)
}

// Returns the new lines that have gained an old line's words, if it no longer has them itself.
pub fn find_hosts(before: Outline, after: Reading, origins: [Size?], old_id: Size) -> List<Size> {
  formers = before.reading.entries
  at = before.position_of(old_id) else panic("every line is in the outline")
  under = Set.of(before.lines[at + 1..lines.section_end(before.lines, at)].map(line => line.id))
  words = formers[old_id].words
  if words.is_empty() {
    return find_label_hosts(before.reading, after, origins, old_id)
  }

  // A heading that's still over its lines was only renamed.
  if origins.find(old_id) is some(id) and is_over(under, id, after, origins) { return [] }
  holders = List
    .filled_by(origins.size, id => Size(id))
    .filter(id => after.entries[id].text.contains(words))
  if holders.any(id => origins[id] == some(old_id)) { return [] }
  holders.filter(id => {
    had = origins[id].map(origin => formers[origin].text.count(words)) else 0
    is_a_heading = after.guesses.get(id + 1) is some(next) and next.depth > after.guesses[id].depth
    heads_others = is_a_heading and not under.is_empty() and not is_over(under, id, after, origins)
    is_only_renumbered = origins[id] is some(origin)
      and formers[origin].marked().words == after.entries[id].marked().words
    after.entries[id].text.count(words) > had and not heads_others and not is_only_renumbered
  })
}

// Says whether one of these old lines is now in a new line's section, or straight after it.
fn is_over(old_ids: Set<Size>, head: Size, after: Reading, origins: [Size?]) -> Bool {
  below = after.guesses[head + 1..]
  size = below.find_where(guess => guess.depth <= after.guesses[head].depth) else below.size
  inside = origins[head + 1..][..min(max(size, 1), below.size)]
  inside.any(origin => origin is some(id) and old_ids.has(id))
}

// A label that's alone may be joined onto the line below. Any other line that now has its count was
// only renumbered.
fn find_label_hosts(before: Reading, after: Reading, origins: [Size?], old_id: Size) -> List<Size> {
  below = origins.find(Size(old_id + 1)) else return []
  is_joined = not origins.has(old_id)
    and before.guesses[old_id + 1].style != before.guesses[old_id].style
    and after.entries[below].text.starts_with(before.entries[old_id].text)
  if is_joined { [below] } else { [] }
}
