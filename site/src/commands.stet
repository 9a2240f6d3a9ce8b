// What can be done to the selected line. The buttons and the keys both go by this table.
import ./doubts
import ./folding
import ./items
import ./lines
import ./outline { Outline }

pub table Command | label: Str       | keys: Str  | keys_shown: Str | tip: Str {
  outdent         | "Outdent"        | "left"     | "←"             | "One level out"
  indent          | "Indent"         | "right"    | "→"             | "One level in"
  move_up         | "Move up"        | "alt+up"   | "Alt ↑"         | "Move this section up"
  move_down       | "Move down"      | "alt+down" | "Alt ↓"         | "Move this section down"
  fold            | "Fold"           | "space"    | "Space"         | "Tuck away what's under this line"
  cut             | "More from here" | "r"        | "R"             | "Put the rest behind 더보기"
  essential       | "Essential"      | "e"        | "E"             | "Never hide this section"
  pin             | "Fix depth"      | "p"        | "P"             | "Hold this depth, or let it go"
  keep_marker     | "Keep marker"    | "k"        | "K"             | "This marker is part of the text"
  make_item       | "Make item"      | "m"        | "M"             | "This line opens with a marker"
}

pub fn Command.is_possible(self, current: Outline, at: Size) -> Bool {
  match self {
    :outdent => current.lines[at].depth > 0
    :indent => current.can_indent(at)
    :move_up => lines.previous_sibling(current.lines, at) is not none
    :move_down => lines.next_sibling(current.lines, at) is not none
    :fold => folding.find_foldable(current.lines)[at]
    :cut => current.can_cut(at) or current.has_cut(current.lines[at])
    :essential | :pin => true
    :keep_marker => {
      line = current.lines[at]
      current.entry(line).marker is not none
        or line.keeps_marker
        or doubts.find_old_number(current, line, doubts.find_styles(current)) is not none
    }
    :make_item => items.is_possible(current, current.lines[at])
  }
}

// Returns none for a command that isn't a switch.
pub fn Command.is_on(self, current: Outline, at: Size) -> Bool? {
  match self {
    :fold => current.lines[at].is_folded and @is_possible(current, at)
    :cut => current.has_cut(current.lines[at])
    :essential => current.lines[at].is_essential
    :pin => current.lines[at].is_pinned
    :keep_marker => current.lines[at].keeps_marker
    :make_item => current.is_item(current.lines[at])
    else => none
  }
}

pub fn Command.apply(self, edit current: Outline, at: Size) {
  require at < current.lines.size

  spec chosen = old current.lines[at]
  claim current.reading.source == old current.reading.source
  claim identical(current.reading.holds, old current.reading.holds)
  claim if self is not :make_item | :keep_marker { current.reading == old current.reading }

  // A line becomes an item only by Make item on that very line, and Keep marker cancels that.
  claim every id: Size {
    if id != chosen.id {
      current.reading.items.has(id) == (old current).reading.items.has(id)
    }
  }

  claim if self == :make_item {
    current.is_item(chosen) == (not (old current).is_item(chosen) and @is_possible(old current, at))
  }

  claim if self == :keep_marker and current.is_item(chosen) { current == old current }
  claim if self == :make_item and current.is_item(chosen) { not current.lines[at].keeps_marker }

  // Making an item, or taking that back, keeps the order and every other mark.
  claim if self is :make_item | :keep_marker {
    current.lines.size == (old current).lines.size
      and (every other, line in old current.lines {
        now = current.lines[other]
        keeps_marker = if other == at { now.keeps_marker } else { line.keeps_marker }
        now.id == line.id and lines.has_same_marks(now, lines.Line { ..line, keeps_marker })
      })
  }

  // A depth that was set by hand changes only by Indent, Outdent or Fix depth on that very line.
  claim every other, line in old current.lines {
    if line.is_pinned and (other != at or self is not :outdent | :indent | :pin) {
      any now in current.lines {
        now.id == line.id and now.depth == line.depth and now.is_pinned
      }
    }
  }

  // A star comes off only by Essential on that very line.
  claim every other, line in old current.lines {
    if line.is_essential and (other != at or self != :essential) {
      any now in current.lines { now.id == line.id and now.is_essential }
    }
  }

  claim if self == :essential {
    current.lines[at].is_essential != old current.lines[at].is_essential
  }

  // A depth that's corrected is fixed from then on.
  claim if self is :outdent | :indent and @is_possible(old current, at) {
    step = if self == :indent { 1 } else { -1 }
    current.lines[at].is_pinned and current.lines[at].depth == old current.lines[at].depth + step
  }

  // More from here puts the cut on a line at level 1 that isn't first, or takes it off its own
  // line. It changes no line, and no other command changes the cut.
  claim if self == :cut { current.lines == old current.lines }
  claim if self == :cut and old current.cut_id == some(chosen.id) {
    current.cut_id is none
  } else if self == :cut and at > 0 and chosen.depth == 0 {
    current.cut_id == some(chosen.id)
  } else {
    current.cut_id == old current.cut_id
  }

  if not @is_possible(current, at) { return }
  line = copy current.lines[at]
  match self {
    :outdent => current.set_depth(at, line.depth - 1)
    :indent => current.set_depth(at, line.depth + 1)
    :move_up => current.move_section(at, lines.previous_sibling(current.lines, at) else return)
    :move_down => current.move_section(at, lines.next_sibling(current.lines, at) else return)
    :fold => current.set_folded(at, not line.is_folded)
    :cut => current.set_cut(if current.has_cut(line) { none } else { line.id })
    :essential => current.set_essential(at, not line.is_essential)
    :pin => if line.is_pinned { current.unpin(at) } else { current.set_depth(at, line.depth) }
    :keep_marker => {
      if current.is_item(line) { current.set_item(line.id, false) }
      current.set_keeps_marker(at, not line.keeps_marker)
    }
    :make_item => {
      current.set_keeps_marker(at, false)
      current.set_item(line.id, not current.is_item(line))
    }
  }
}
