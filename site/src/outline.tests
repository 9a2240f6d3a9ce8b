import ./checks
import ./helpers { depths, outline_of, words }

test "a corrected line takes its children along" {
  var shape = outline_of("1. a|가. b|★ c|- d|text|2. e")
  expect depths(shape) == "012340"
  shape.set_depth(2, 0)
  expect depths(shape) == "010120"
}

test "a child that was set by hand stays where it is when its parent moves" {
  var shape = outline_of("1. a|가. b|① c|② d|나. e")
  shape.set_depth(2, 2)
  shape.set_depth(1, 0)
  expect depths(shape) == "00211"
  expect lines.find_stranded(shape.lines) == [false, false, true, false, false]
}

test "a correction that's reversed or unpinned leaves no trace on the other lines" {
  var shape = outline_of("1. a|가. b|① c|② d|③ e")
  shape.set_depth(2, 0)
  expect depths(shape) == "01011"
  shape.set_depth(2, 2)
  expect depths(shape) == "01222"
  shape.set_depth(3, 3)
  shape.unpin(3)
  expect depths(shape) == "01222"
}

test "a line can be indented only to just under the one above" {
  shape = outline_of("1. a|가. b|나. c|2. d")
  expect [0, 1, 2, 3].map(at => shape.can_indent(at)) == [false, false, true, true]
}

test "a marker can be kept as text" {
  var shape = outline_of("1. a|2. b")
  shape.set_keeps_marker(1, true)
  expect words(shape) == "a 2. b"
}

test "a section moves with everything under it, and that skips no number" {
  var shape = outline_of("1. a|① b|2. c|3. d|① e|② f")
  shape.move_section(3, 0)
  expect words(shape) == "d e f a b c" and depths(shape) == "011010"
  shape.move_section(0, 5)
  expect words(shape) == "a b c d e f"
  shape.move_section(4, 5)
  expect words(shape) == "a b c d f e"
  expect checks.find(shape) == []
}

test "a section can't move to another parent or another depth" {
  var shape = outline_of("1. a|① b|2. c|① d")
  shape.move_section(1, 3)
  shape.move_section(1, 0)
  expect words(shape) == "a b c d"
  expect lines.next_sibling(shape.lines, 1) is none
  expect lines.previous_sibling(shape.lines, 3) is none
  expect lines.previous_sibling(shape.lines, 2) == some(0)
}

type Position = Int where 0 <= it < 9
type Edit = indent(Position) | outdent(Position) | unpin(Position) | move(Position, Position)

test "after any edits, working the depths out again changes none of them" (edits: List<Edit>) {
  var shape = outline_of("1. a|가. b|① c|② d|나. e|- f|2. g|가. h|text")
  for change in edits {
    match change {
      :indent(at) => if shape.can_indent(at) { shape.set_depth(at, shape.lines[at].depth + 1) }
      :outdent(at) => shape.set_depth(at, max(shape.lines[at].depth - 1, 0))
      :unpin(at) => shape.unpin(at)
      :move(from, to) => shape.move_section(from, to)
    }

    var again = copy shape.lines
    lines.settle(edit again)
    expect again == shape.lines
    for at, is_stranded in lines.find_stranded(again) {
      expect again[at].is_pinned or not is_stranded
    }
  }
}

// Gives the id of each line's heading, in the order of the lines' own ids.
fn heading_ids(shape: Outline) -> List<Size?> {
  var found: List<Size?> = List.filled(shape.lines.size, none)
  for at, line in shape.lines {
    found[line.id] = lines.parent(shape.lines, at).map(above => shape.lines[above].id)
  }

  found
}

test "no move takes a line from its heading, and a reload changes nothing" (edits: List<Edit>) {
  var shape = outline_of("1. a|가. b|① c|② d|나. e|- f|2. j|가. h|text")
  for change in edits {
    before = heading_ids(shape)
    match change {
      :indent(at) => if shape.can_indent(at) { shape.set_depth(at, shape.lines[at].depth + 1) }
      :outdent(at) => shape.set_depth(at, max(shape.lines[at].depth - 1, 0))
      :unpin(at) => shape.unpin(at)
      :move(from, to) => {
        shape.move_section(from, to)
        expect heading_ids(shape) == before
      }
    }
  }

  expect restore(shape.to_saved()) == shape
}

test "saved work that has no labels opens just as it was" (edits: List<Edit>) {
  var shape = outline_of("1. a|가. b|① c|② d|나. e|- f|2. j|Q10 h|text")
  for change in edits {
    match change {
      :indent(at) => if shape.can_indent(at) { shape.set_depth(at, shape.lines[at].depth + 1) }
      :outdent(at) => shape.set_depth(at, max(shape.lines[at].depth - 1, 0))
      :unpin(at) => shape.unpin(at)
      :move(from, to) => shape.move_section(from, to)
    }
  }

  expect restore(Saved { source: shape.reading.source, lines: shape.lines }) == shape
}
