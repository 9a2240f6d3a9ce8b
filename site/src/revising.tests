import ./checks
import ./helpers { depths, outline_of, words }
import ./nesting

fn revised(before: Outline, lines: Str) -> Outline { revise(before, lines.replace("|", "\n")) }

fn essentials(shape: Outline) -> List<Text> {
  shape.lines.filter(line => line.is_essential).map(line => Text(shape.words(line)))
}

test "a depth set by hand and a star outlast a fixed typo and a new line above" {
  var shape = outline_of("1. box|① pork|※ sizes varry|2. end")
  shape.set_depth(2, 0)
  shape.set_essential(2, true)
  after = revised(shape, "name|1. box|① pork|② beef|※ sizes vary|2. end")
  expect depths(after) == "001100" and essentials(after) == ["sizes vary"]
}

test "the editor's order outlasts a revision, and new lines go beside their neighbors" {
  var shape = outline_of("1. a|① b|② c|3. f|① g")
  shape.move_section(2, 1)
  shape.move_section(3, 0)
  after = revised(shape, "1. a|① b|② c|2. d|① e|3. f|① g|② h")
  expect words(after) == "f g h a c b d e" and depths(after) == "01101101"
}

test "a line that's moved in the text goes there, with its marks" {
  var shape = outline_of("- keep cold|- b|- c|- d")
  shape.set_essential(0, true)
  after = revised(shape, "- b|- c|- d|- keep cold")
  expect words(after) == "b c d keep cold" and essentials(after) == ["keep cold"]
}

test "a line that's rewritten in its place keeps its star" {
  var shape = outline_of("1. a|no returns|2. b")
  shape.set_essential(1, true)
  expect essentials(revised(shape, "1. a|반품 불가|2. b")) == ["반품 불가"]
}

test "a moved line isn't mistaken for an edit of the one whose place it takes" {
  var shape = outline_of("1. a|1. a|※ fixed")
  shape.set_essential(2, true)
  expect essentials(revised(shape, "※ fixed|1. a|1. a|1. a")) == ["fixed"]

  shape = outline_of("1. a|2. b|1. a|※ fixed")
  shape.set_essential(3, true)
  expect essentials(revised(shape, "※ fixed|2. b|1. a")) == ["fixed"]
}

test "another product's text gets none of the marks" {
  var shape = outline_of("1. frozen dumplings|2. returns")
  shape.set_essential(1, true)
  expect essentials(revised(shape, "1. cotton shirt|2. washing")) == []
}

test "splitting a line closes its gap, and both halves stay essential" {
  var shape = outline_of("1. a||  ① b ② steam for nine minutes|  ③ d")
  shape.set_essential(1, true)
  after = split(shape, 1, "② steam for nine minutes")
  expect after.reading.source == "1. a\n\n  ① b\n  ② steam for nine minutes\n  ③ d"
  expect checks.find(after) == [] and essentials(after) == ["b", "steam for nine minutes"]
}

type Pick = Int where 0 <= it < 7

fn text_of(picks: [Pick]) -> Text {
  pool = ["1. a", "2. b", "① c", "② d", "- e", "text", ""]
  picks[..min(picks.size, 30)].map(pick => Text(pool[pick])).join("\n")
}

test "with no edit nothing changes, and with any edit the fixed line that's left stays fixed" (
  first: List<Pick>,
  second: List<Pick>,
  depth: nesting.Depth,
) {
  var shape = outline.read("{text_of(first)}\n※ fixed")
  shape.set_depth(shape.lines.size - 1, depth)
  expect revise(shape, shape.reading.source) == shape
  after = revise(shape, "※ fixed\n{text_of(second)}")
  expect after.lines.filter(line => line.is_pinned).map(line => (line.id, line.depth))
    == [(0, depth)]
}
