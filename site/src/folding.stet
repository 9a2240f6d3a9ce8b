// Decides what a fold or the cut hides. An essential section shows through them all, along with the
// headings that lead to it. That's worked out afresh from the lines, so no edit can get round it.
import ./lines { Line, section_end }

pub const more_word = "더보기"

// Says whether `at` is `head`, or one of the lines under it.
pub spec fn is_in_section(lines: [Line], head: Int, at: Int) -> Bool {
  0 <= head <= at < lines.size
    and (every between in head + 1..=at { lines[between].depth > lines[head].depth })
}

pub spec fn is_essential_at(lines: [Line], at: Int) -> Bool {
  any head in 0..lines.size { lines[head].is_essential and is_in_section(lines, head, at) }
}

// Says whether a line is in an essential section, or is a heading above one.
pub spec fn must_show(lines: [Line], at: Int) -> Bool {
  any starred in 0..lines.size {
    lines[starred].is_essential
      and (is_in_section(lines, starred, at) or is_in_section(lines, at, starred))
  }
}

// Says for each line whether it's in an essential section: it's starred, or under a line that is.
pub fn find_essential(lines: [Line]) -> List<Bool> {
  claim result.size == lines.size
  claim every at in 0..lines.size { result[at] == is_essential_at(lines, at) }

  is_under = find_under(lines, line => line.is_essential)
  List.filled_by(lines.size, at => lines[at].is_essential or is_under[at])
}

// Says for each line whether a shopper sees it without opening anything.
pub fn find_shown(lines: [Line]) -> List<Bool> {
  claim result.size == lines.size

  // All of an essential section is shown, and so is each heading above it.
  claim every head in 0..lines.size {
    every at in 0..lines.size {
      if is_in_section(lines, head, at) and lines[head].is_essential { result[at] }
    }
  }

  claim every head in 0..lines.size {
    every at in 0..lines.size {
      if is_in_section(lines, head, at) and lines[at].is_essential { result[head] }
    }
  }

  // Nothing is hidden unless it's under a folded line.
  claim every at in 0..lines.size {
    result[at] or (any head in 0..at { lines[head].is_folded and is_in_section(lines, head, at) })
  }

  // A fold hides everything else that's under it.
  claim every head in 0..lines.size {
    every at in head + 1..lines.size {
      if lines[head].is_folded and is_in_section(lines, head, at) and result[at] {
        must_show(lines, at)
      }
    }
  }

  is_under_fold = find_under(lines, line => line.is_folded)
  is_essential = find_essential(lines)
  List.filled_by(lines.size, at => {
    not is_under_fold[at] or is_essential[at] or holds_essential(lines, at)
  })
}

pub fn holds_essential(lines: [Line], at: Size) -> Bool {
  require at < lines.size
  claim result == (any inside in at..lines.size {
    is_in_section(lines, at, inside) and lines[inside].is_essential
  })

  lines[at..section_end(lines, at)].any(line => line.is_essential)
}

// Says for each line whether it's somewhere under one that passes the test.
fn find_under(lines: [Line], is_head: pure fn(Line) -> Bool) -> List<Bool> {
  claim result.size == lines.size
  claim every at in 0..lines.size {
    result[at] == (any head in 0..at { is_head(lines[head]) and is_in_section(lines, head, at) })
  }

  var under = List<Bool>(), until = 0
  for at, line in lines {
    // `until` is the furthest that any section so far reaches, among those that pass the test.
    invariant every head in 0..at {
      if is_head(lines[head]) { section_end(lines, head) <= until }
    }

    invariant until == 0
      or (any head in 0..at { is_head(lines[head]) and section_end(lines, head) == until })

    under.push(at < until)
    if is_head(line) { until = max(until, section_end(lines, at)) }
  }

  under
}

// A line can be folded if it has children, and isn't part of an essential section.
pub fn find_foldable(lines: [Line]) -> List<Bool> {
  claim result.size == lines.size

  is_essential = find_essential(lines)
  List.filled_by(lines.size, at => { section_end(lines, at) > at + 1 and not is_essential[at] })
}

// Counts the hidden lines that come straight after `at`.
pub fn count_tucked(shown: [Bool], at: Size) -> Size {
  rest = shown[at + 1..]
  rest.find(true) else rest.size
}

// These are the positions of a shown line, and of the hidden ones that come straight after it.
pub data Block { head: Size, tucked: List<Size> }

pub fn find_blocks(lines: [Line]) -> List<Block> {
  // Opening every block gives each line once, in order.
  claim result.flat_map(block => [block.head] + block.tucked) == range_list(0, lines.size)

  // Nothing that's essential is tucked away, and everything that a fold hides is.
  claim every block in result {
    every at in block.tucked { not must_show(lines, at) }
  }

  claim every block in result {
    find_shown(lines)[block.head] and (every at in block.tucked { not find_shown(lines)[at] })
  }

  // Each line that's shown heads a block, and comes before the lines that are tucked under it.
  claim every at in 0..lines.size {
    if find_shown(lines)[at] {
      any block in result { block.head == at }
    }
  }

  claim every block in result {
    block.head < lines.size and (every at in block.tucked { block.head < at })
  }

  shown = find_shown(lines)
  var blocks = List<Block>(), head: Size = 0
  while head < lines.size {
    invariant head == lines.size or shown[head]
    invariant every block in blocks {
      shown[block.head] and (every at in block.tucked { not shown[at] })
    }

    invariant every at in 0..head {
      if shown[at] {
        any block in blocks { block.head == at }
      }
    }

    tucked = List.filled_by(count_tucked(shown, head), offset => Size(head + 1 + offset))
    blocks.push(Block { head, tucked })
    head += 1 + tucked.size
  }

  blocks
}

// This is a run of blocks that are all behind one 더보기, or all outside it.
pub data Part { is_behind_cut: Bool, blocks: List<Block> }

// `cut` is the position of the first line after the cut. No line moves for an essential section
// that comes after it, so what's on each side of that has a 더보기 of its own.
pub fn find_parts(lines: [Line], cut: Size?) -> List<Part> {
  // Opening every part gives just the blocks that there would be with no cut.
  claim result.flat_map(part => part.blocks) == find_blocks(lines)
  claim if cut is none { result.size <= 1 }

  // Nothing that's essential is behind the cut, and nor is anything above the cut.
  claim every part in result {
    every block in part.blocks {
      every at in [block.head] + block.tucked {
        if part.is_behind_cut {
          not must_show(lines, at) and cut is some(start) and start <= at
        }
      }
    }
  }

  // Every other block after the cut is.
  claim every part in result {
    every block in part.blocks {
      if cut is some(start) and start <= block.head and not must_show(lines, block.head) {
        part.is_behind_cut
      }
    }
  }

  // So each line that must be shown heads a block that's outside.
  claim every at in 0..lines.size {
    if must_show(lines, at) {
      any part in result {
        not part.is_behind_cut and (any block in part.blocks { block.head == at })
      }
    }
  }

  // No 더보기 is empty, or comes straight after another.
  claim every index, part in result {
    if part.is_behind_cut {
      not part.blocks.is_empty() and (index == 0 or not result[index - 1].is_behind_cut)
    }
  }

  is_essential = find_essential(lines)
  var parts = List<Part>()
  blocks = find_blocks(lines)
  prove every at in 0..lines.size {
    if must_show(lines, at) {
      any block in blocks { block.head == at }
    }
  }

  for index, block in blocks {
    invariant parts.flat_map(part => part.blocks) == blocks[..index]

    prove must_show(lines, block.head)
      == (is_essential[block.head] or holds_essential(lines, block.head))
    is_behind_cut = cut is some(start)
      and start <= block.head
      and not is_essential[block.head]
      and not holds_essential(lines, block.head)
    if parts.last()?.is_behind_cut == some(is_behind_cut) {
      var last = parts.remove(parts.size - 1)
      last.blocks.push(block)
      parts.push(last)
    } else {
      parts.push(Part { is_behind_cut, blocks: [block] })
    }
  }

  parts
}
