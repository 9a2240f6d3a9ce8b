// These say where each line goes after Edit text.
import ./helpers { depths, outline_of, revised, starred_words, words }

test "the editor's order outlasts a revision, and new lines go beside their neighbors" {
  var shape = outline_of("1. a|① b|② c|3. f|① g")
  shape.move_section(2, 1)
  shape.move_section(3, 0)
  after = revised(shape, "1. a|① b|② c|2. d|① e|3. f|① g|② h")
  expect words(after) == "f g h a c b d e" and depths(after) == "01101101"
}

test "a line that's moved in the text goes there, with its marks" {
  var shape = outline_of("- keep cold|- b|- c|- d")
  shape.set_essential(0, true)
  after = revised(shape, "- b|- c|- d|- keep cold")
  expect words(after) == "b c d keep cold" and starred_words(after) == ["keep cold"]
}

test "a new heading goes above all of its children, in whatever order the editor has them" {
  var shape = outline_of("1. a|- b|- c|- d")
  shape.move_section(3, 2)
  after = revised(shape, "1. a|- b|2. new|- c|- d")
  expect words(after) == "a b new d c"
}

test "a section that was corrected and moved keeps its shape, and a line that's indented in the text goes in" {
  var shape = outline_of("1. a|가. b|① c|② d|③ e")
  shape.set_depth(2, 0)
  shape.move_section(2, 0)
  expect depths(shape) == "01101"
  expect depths(revised(shape, "1. aa|가. b|① c|② d|③ e")) == "01101"
  expect depths(revised(outline_of("- a|- b"), "- a|  - b")) == "01"
}

test "after a move, a heading that's added or deleted in the text has just its own lines" {
  var shape = outline_of("1. a|- b|- c|- d|2. e|- f")
  shape.move_section(3, 1)
  added = revised(shape, "1. a|- b|- c|2. new|- d|3. e|- f")
  expect words(added) == "a b c new d e f" and depths(added) == "0110101"

  shape.move_section(4, 0)
  deleted = revised(shape, "1. a|- b|- c|- d|- f")
  expect words(deleted) == "a d f b c" and depths(deleted) == "01111"
}

test "a section that's moved in the text keeps the order that the editor gave its lines" {
  var shape = outline_of("1. a|- b|- c|2. d|- e|- f|- g")
  shape.move_section(2, 1)
  expect words(revised(shape, "1. d|- e|- f|- g|2. a|- b|- c")) == "d e f g a c b"
}

test "a new item is at its list's depth, after the list was corrected and moved" {
  var shape = outline_of("1. a|가. b|① c|② d")
  shape.set_depth(2, 0)
  shape.move_section(2, 0)
  after = revised(shape, "1. a|가. b|① c|② d|③ e")
  expect words(after) == "c d e a b" and depths(after) == "01101"
}

// Gives each line's words, and those of its heading.
fn headings(shape: Outline) -> Map<Text, Text> {
  var found = Map<Text, Text>()
  for at, line in shape.lines {
    above = lines.parent(shape.lines, at).map(it => Text(shape.words(shape.lines[it])))
    found[shape.words(line)] = above else ""
  }

  found
}

type Position = Int where 0 <= it < 9
type Moves = List<(Position, Position)> where it.size <= 12

type Rewrite =
  | delete(Position)
  | add_heading(Position)
  | add_item(Position)
  | cut_and_paste(Position, Position)

type Rewrites = List<Rewrite> where it.size <= 3

const sections = "★ a|- b|- c|★ d|- e|- f|- g|★ h|- i"

fn rearranged(moves: Moves) -> Outline {
  var shape = outline_of(sections)
  for (from, count) in moves {
    siblings =
      List.filled_by(9, at => Size(at)).filter(at => lines.are_siblings(shape.lines, from, at))
    shape.move_section(from, siblings[count % siblings.size])
  }

  shape
}

test "whatever was moved, each line ends up under the heading that the edited text gives it" (
  moves: Moves,
  rewrites: Rewrites,
) {
  var texts = sections.split('|').list().map(text => Text(text))
  for number, rewrite in rewrites {
    match rewrite {
      :delete(at) => _ = texts.remove(at % texts.size)
      :add_heading(at) => texts.insert(at % texts.size, "★ {number}")
      :add_item(at) => texts.insert(at % texts.size, "- {number}")
      :cut_and_paste(from, to) => {
        text = texts.remove(from % texts.size)
        texts.insert(to % (texts.size + 1), text)
      }
    }
  }

  edited = texts.join("|")
  expect headings(revised(rearranged(moves), edited)) == headings(outline_of(edited))
}

test "whatever was moved, swapping sections in the text leaves the lines in each as they were" (
  moves: Moves,
) {
  shape = rearranged(moves)
  after = revised(shape, each("★ h|- i|★ d|- e|- f|- g|★ a|- b|- c", "[안내]|{sections}"))
  for at, line in shape.lines {
    if line.depth > 0 { continue }
    section = shape.lines[at..lines.section_end(shape.lines, at)]
    expect words(after).contains(section.map(it => Text(shape.words(it))).join(" "))
  }
}

test "a heading that's rewritten beside a new line keeps its place and its star" {
  var shape = outline_of("1. 소개|2. 알레르기|- 밀|- 새우")
  shape.set_essential(1, true)
  shape.move_section(1, 0)
  after = revised(shape, "1. 소개|2. 성분 안내|- 대두|- 밀|- 새우")
  expect words(after) == "성분 안내 대두 밀 새우 소개" and starred_words(after) == ["성분 안내"]
}

test "a line that the editor put under another heading stays there, until the text moves it" {
  var shape = outline_of("★ a|★ b|★ c")
  shape.move_section(2, 1)
  shape.set_depth(1, 1)
  expect headings(revised(shape, "★ a|★ b|★ new|★ c"))["c"] == "a"
  expect words(revised(shape, "★ c|- a|★ b")) == "c a b"

  shape = outline_of("★ a|- b|- c|★ d")
  shape.move_section(2, 1)
  shape.set_depth(1, 0)
  expect headings(revised(shape, "★ a|- b|- c|★ dd"))["b"] == "c"
  expect headings(revised(shape, "★ a|- c|★ d|- b"))["b"] == "d"
}
