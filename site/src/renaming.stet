// Describes each heading by its place and the lines under it, which outlast a change of its words.
import ./traits { Traits }

// `leaves` has the words under a heading, with blanks for smaller headings, which may have been
// renamed too. `place` has its style, its depth, and how many earlier lines at that depth are in
// both texts. That's none where it says too little to go against the heading's words.
pub data Heading { leaves: Text, place: Text?, has_own_words: Bool }

data Section { depth: Size, leaves: List<Text> }

// Compares one text with the other, and gives none for a line that has nothing under it.
pub fn describe(own: [Traits], other: [Traits]) -> List<Heading?> {
  var other_words = Set<Text>(), other_leaves = Set<List<Text>>()
  var other_pairs = Set<(Size, Text, Text)>()
  for id, section in find_sections(other) {
    other_words.add(other[id].words)
    if not section.leaves.is_empty() { other_leaves.add(section.leaves) }
    for leaf in section.leaves { other_pairs.add((section.depth, other[id].words, leaf)) }
  }

  sections = find_sections(own)
  var uses = Map<List<Text>, Int>(), ranks = Map<Size, Int>(), found = List<Heading?>()
  for section in sections { uses.get_or_insert(section.leaves, 0) += 1 }
  for id, line in own {
    Section { depth, leaves } = sections[id]
    edit rank = ranks.get_or_insert(depth, 0)

    // A heading that has these lines in the other text too has only been moved, if anything.
    is_vouched_for = leaves.all(leaf => other_pairs.has((depth, line.words, leaf)))
    heading = Heading {
      leaves: leaves.join("\n"),
      place: if is_vouched_for or uses[leaves] > 1 { none } else { "{line.style} {depth} {rank}" },
      has_own_words: not other_words.has(line.words),
    }

    found.push(if leaves.is_empty() { none } else { heading })
    if other_words.has(line.words) or other_leaves.has(leaves) { rank += 1 }
  }

  found
}

fn find_sections(all: [Traits]) -> List<Section> {
  var sections = List<Section>(), open = List<Size>()
  for id, line in all {
    open.retain(above => all[above].end > id)
    for above in open {
      sections[above].leaves.push(if line.end > id + 1 { "" } else { line.words })
    }

    sections.push(Section { depth: open.size, leaves: [] })
    open.push(id)
  }

  sections
}
