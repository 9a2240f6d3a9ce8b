// Works out which line of an edited text is which line of the text before it. The same words may
// be under several headings, so a line is known by its surroundings too.
import ./deleting
import ./moving
import ./outline { Outline }
import ./pairing { Pairing }
import ./renaming
import ./repeating
import ./rewording
import ./splitting
import ./traits

// Returns the old id of each line of the edited text, or none for a line that's new. If a line was
// split into pieces, each of them has its id. `edited` is that text as the page reads it by itself.
pub fn find_origins(before: Outline, edited: Outline) -> List<Size?> {
  // An edit that only deletes whole sections leaves nothing to guess.
  if deleting.trace(before, edited.reading) is some(kept) { return kept.map(id => some(id)) }

  var (old_lines, new_lines) = traits.describe_both(before.reading, edited.reading)
  renaming.describe_headings(edit old_lines, edit new_lines, before)

  // A line that was only moved outranks every other rule. Some are found only by trying an answer,
  // and the rest is then paired afresh around them.
  unchanged = moving.find_unchanged(before, edited, old_lines, new_lines)
  var settled = Pairing(old_lines, new_lines)
  settled.pair_all(unchanged.find_sure())
  loop {
    var trial = copy settled
    pair_the_rest(edit trial)
    missed = unchanged.find_missed(trial)
    if missed.is_empty() { return splitting.with_pieces(trial) }
    settled.pair_all(missed)
  }
}

// No pass undoes a pair, so the surer ones come first, and each leans on the pairs before it.
fn pair_the_rest(edit pairing: Pairing) {
  // A heading may have been given another's words, so its place and its lines outrank any words.
  renaming.pair_in_place(edit pairing)

  // Otherwise, nothing is surer than words that are on just one line of each text.
  pair_by_sole_words(edit pairing)

  // This needs a heading's parent to be paired, so it goes down a level each time.
  while renaming.pair_by_leaves(edit pairing) {}

  // A part of a heading's words says less than its lines do, since another may have that part too.
  renaming.pair_retitled(edit pairing)

  // A repeated line is known by its heading, so it has waited for those. It may in turn be the
  // parent of a renamed heading, which is then surer than the next repeated line.
  while renaming.pair_by_leaves(edit pairing) or repeating.pair_by_surest(edit pairing) {}

  // Order alone is the weakest way to tell like lines apart.
  repeating.pair_in_order(edit pairing)

  // Only now is it known which lines have changed words, and what each of those is between.
  rewording.pair_by_neighbors(edit pairing)

  // This is last because any of the passes above may have paired the lines under a heading.
  renaming.pair_by_children(edit pairing)
}

fn pair_by_sole_words(edit pairing: Pairing) {
  pairs = pairing.find_pairs(line => if line.is_repeated { none } else { ("", line.words) })
  pairing.pair_all(pairs)
}
