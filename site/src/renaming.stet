// Knows a heading whose words were changed, by its place and the lines under it. These are four
// passes of the matching, and matching.stet says when each is run.
import ./outline { Outline }
import ./pairing { Pair, Pairing }
import ./traits { Traits }

// `leaves` has the words under a heading, with blanks for smaller headings, which may have been
// renamed too. `place` has its style, its depth, and how many earlier lines at that depth are in
// both texts. That's none where it says too little to go against the heading's words.
pub data Heading { leaves: Text, place: Text?, has_own_words: Bool }

// A heading that's in its place, over the same lines, is the same one whatever its words.
pub fn pair_in_place(edit pairing: Pairing) {
  pairs = pairing.find_pairs(line => (try line.heading?.place, try line.heading?.leaves))
  pairing.pair_all(pairs)
}

// A heading with new words is the one that was over the same lines, under the same parent. Where
// several were, they go in order, unless they show signs of having changed places. It returns false
// if it pairs none.
pub fn pair_by_leaves(edit pairing: Pairing) -> Bool {
  proposed = pairing.find_pairs(
    line => if line.heading is some(it) and it.has_own_words { ("", it.leaves) } else { none },
    needs_same_parent: true,
  )
  pairs = proposed.filter(((old_id, new_id)) => {
    not heads_a_stranger(pairing, old_id, new_id)
      and not are_crossed(pairing, old_id, new_id, proposed)
  })

  pairing.pair_all(pairs)
  not pairs.is_empty()
}

// Says whether the first line under the new heading is known to come from outside the old one.
fn heads_a_stranger(pairing: Pairing, old_id: Size, new_id: Size) -> Bool {
  pairing.origins[new_id + 1] is some(id) and not (old_id < id < pairing.before[old_id].end)
}

// Says whether both headings are less like each other than like others over the same lines.
fn are_crossed(pairing: Pairing, old_id: Size, new_id: Size, proposed: [Pair]) -> Bool {
  (before, after) = (pairing.before, pairing.after)
  (former, line) = (before[old_id], after[new_id])
  not is_retitled(former, line)
    and proposed.any(((_, id)) => is_retitled(former, after[id]) and are_twins(line, after[id]))
    and proposed.any(((id, _)) => is_retitled(before[id], line) and are_twins(line, before[id]))
}

fn are_twins(one: Traits, other: Traits) -> Bool { one.heading?.leaves == other.heading?.leaves }

// A heading that was only made longer or shorter is the same one, wherever it has gone.
pub fn pair_retitled(edit pairing: Pairing) {
  come = headings_only_in(pairing.after, pairing.before)
  for id in headings_only_in(pairing.before, pairing.after) {
    if pairing.successors[id] is not none { continue }
    found = come.first_where(other => {
      pairing.origins[other] is none and is_retitled(pairing.before[id], pairing.after[other])
    })

    if found is some(other) { pairing.pair(id, other) }
  }
}

fn is_retitled(former: Traits, line: Traits) -> Bool {
  line.words.contains(former.words) or former.words.contains(line.words)
}

fn headings_only_in(one: [Traits], other: [Traits]) -> List<Size> {
  known = Set.of(other.map(line => line.words))
  List
    .filled_by(one.size, id => Size(id))
    .filter(id => one[id].is_heading and not known.has(one[id].words))
}

// A heading that was rewritten is known by the lines that are still under it.
pub fn pair_by_children(edit pairing: Pairing) {
  for id in reverse 0..pairing.after.size {
    old_heading = pairing.before[pairing.origins[id] else continue].parent else continue
    new_heading = pairing.after[id].parent else continue
    if pairing.successors[old_heading] is none and pairing.origins[new_heading] is none {
      pairing.pair(old_heading, new_heading)
    }
  }
}

// Gives each heading of both texts its `Heading`, which the passes above go by.
pub fn describe_headings(edit before: [Traits], edit after: [Traits], corrected: Outline) {
  for id, heading in describe(before, after) { before[id].heading = heading }
  for id, heading in describe(after, before) { after[id].heading = heading }

  // If the two texts nest alike, the editor's corrections hold for both.
  (inferred, ends) = (before.map(line => line.end), corrected.find_section_ends())
  if inferred == ends or inferred != after.map(line => line.end) { return }
  for id, end in ends { (before[id].end, after[id].end) = (end, end) }
  is_shuffled = before.map(line => line.words).sorted() == after.map(line => line.words).sorted()
  describe_again(edit before, after, is_shuffled)
  describe_again(edit after, before, is_shuffled)
}

// Like sections, or a list's items, may change places in the text whatever she has put under them.
// So her corrections don't give those a place.
fn describe_again(edit own: [Traits], other: [Traits], is_shuffled: Bool) {
  headings = describe(own, other)
  for id, edit line in own {
    may_have_moved = match line.heading {
      some(inferred) => inferred.place is none
      none => is_shuffled and line.style != :plain
    }

    line.heading =
      headings[id].map(it => if may_have_moved { Heading { ..it, place: none } } else { it })
  }
}

data Section { depth: Size, leaves: List<Text> }

// Compares one text with the other, and gives none for a line that has nothing under it.
fn describe(own: [Traits], other: [Traits]) -> List<Heading?> {
  var other_words = Set<Text>(), other_leaves = Set<List<Text>>()
  var other_pairs = Set<(Size, Text, Text)>()
  for id, section in find_sections(other) {
    other_words.add(other[id].words)
    if not section.leaves.is_empty() { other_leaves.add(section.leaves) }
    for leaf in section.leaves { other_pairs.add((section.depth, other[id].words, leaf)) }
  }

  sections = find_sections(own)
  var uses = Map<List<Text>, Int>(), ranks = Map<Size, Int>(), found = List<Heading?>()
  for section in sections { uses.get_or_insert(section.leaves, 0) += 1 }
  for id, line in own {
    Section { depth, leaves } = sections[id]
    edit rank = ranks.get_or_insert(depth, 0)

    // A heading that has these lines in the other text too has only been moved, if anything.
    is_vouched_for = leaves.all(leaf => other_pairs.has((depth, line.words, leaf)))
    heading = Heading {
      leaves: leaves.join("\n"),
      place: if is_vouched_for or uses[leaves] > 1 { none } else { "{line.style} {depth} {rank}" },
      has_own_words: not other_words.has(line.words),
    }

    found.push(if leaves.is_empty() { none } else { heading })
    if other_words.has(line.words) or other_leaves.has(leaves) { rank += 1 }
  }

  found
}

fn find_sections(all: [Traits]) -> List<Section> {
  var sections = List<Section>(), open = List<Size>()
  for id, line in all {
    open.retain(above => all[above].end > id)
    for above in open {
      sections[above].leaves.push(if line.end > id + 1 { "" } else { line.words })
    }

    sections.push(Section { depth: open.size, leaves: [] })
    open.push(id)
  }

  sections
}
