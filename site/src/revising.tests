// These follow stars and fixed depths through edits of any kind. The tests of a rule that has a
// file of its own, such as moving or joining, are beside that file.
import ./commands
import ./deleting
import ./helpers { Pick, depths, outline_of, revised, starred_ids, starred_words, text_of, words }
import ./nesting

test "a depth set by hand and a star outlast a fixed typo and a new line above" {
  var shape = outline_of("1. box|① pork|※ sizes varry|2. end")
  shape.set_depth(2, 0)
  shape.set_essential(2, true)
  after = revised(shape, "name|1. box|① pork|② beef|※ sizes vary|2. end")
  expect depths(after) == "001100" and starred_words(after) == ["sizes vary"]
}

test "a line that's rewritten in its place keeps its star" {
  var shape = outline_of("1. a|no returns|2. b")
  shape.set_essential(1, true)
  expect starred_words(revised(shape, "1. a|반품 불가|2. b")) == ["반품 불가"]
}

test "a moved line isn't mistaken for an edit of the one whose place it takes" {
  var shape = outline_of("1. a|1. a|※ fixed")
  shape.set_essential(2, true)
  expect starred_words(revised(shape, "※ fixed|1. a|1. a|1. a")) == ["fixed"]

  shape = outline_of("1. a|2. b|1. a|※ fixed")
  shape.set_essential(3, true)
  expect starred_words(revised(shape, "※ fixed|2. b|1. a")) == ["fixed"]
}

test "a star and a fixed depth go with their own section when two like ones are swapped" {
  var shape = outline_of("1. 보관|- 냉장|- 냉동|2. 배송|- 냉장|- 냉동")
  shape.set_essential(4, true)
  shape.set_depth(5, 2)
  (first, second) = each(("2. 배송", "1. 보관"), ("1. 배송", "2. 보관"))
  after = revised(shape, "{first}|- 냉장|- 냉동|{second}|- 냉장|- 냉동")
  expect words(after) == "배송 냉장 냉동 보관 냉장 냉동" and depths(after) == "012011"
  expect starred_ids(after) == [1]
  expect after.lines.filter(line => line.is_pinned).map(line => line.id) == [2]
}

test "another product's text gets none of the marks" {
  var shape = outline_of("1. frozen dumplings|2. returns")
  shape.set_essential(1, true)
  expect starred_words(revised(shape, "1. cotton shirt|2. washing")) == []
}

test "with no edit nothing changes, and with any edit the fixed line that's left stays fixed" (
  first: List<Pick>,
  second: List<Pick>,
  depth: nesting.Depth,
) {
  var shape = outline.read("{text_of(first)}\n※ fixed")
  shape.set_depth(shape.lines.size - 1, depth)
  expect revised(shape, shape.reading.source) == shape
  after = revised(shape, "※ fixed\n{text_of(second)}")
  expect after.lines.filter(line => line.is_pinned).map(line => (line.id, line.depth))
    == [(0, depth)]
}

// `rank` is where a line goes among its siblings when the text is edited.
data Fate { is_starred: Bool, is_fixed: Bool, is_deleted: Bool, rank: Pick }
type Fates = List<Fate> where it.size <= 3
data Part { heading: Fate, items: Fates }
type Parts = List<Part> where it.size <= 4

// `name` tells a line from the others, whatever its number.
data Written { text: Text, name: Text, fate: Fate }

// Every section has the same items. The edit renumbers the sections.
fn write_parts(parts: [Part], is_edited: Bool) -> List<Written> {
  var written = List<Written>()
  for number, index in order_of(parts.map(part => part.heading), is_edited) {
    title = ["보관", "배송", "반품", "포장"][index]
    written.push(Written { text: "{number + 1}. {title}", name: title, fate: parts[index].heading })
    for at in order_of(parts[index].items, is_edited) {
      item = ["냉장", "냉동", "상온"][at]
      written.push(Written {
        text: "- {item}",
        name: "{title} {item}",
        fate: parts[index].items[at],
      })
    }
  }

  written
}

fn order_of(fates: [Fate], is_edited: Bool) -> List<Int> {
  all = List.filled_by(fates.size, at => Int(at))
  if is_edited {
    all.filter(at => not fates[at].is_deleted).sorted_by(at => fates[at].rank)
  } else {
    all
  }
}

test "however like lines are shuffled and deleted in the text, each keeps its own marks" (
  parts: Parts,
) {
  before = write_parts(parts, is_edited: false)
  var shape = outline.read(before.map(line => line.text).join("\n"))
  for at, line in before {
    shape.set_essential(at, line.fate.is_starred)
    if line.fate.is_fixed { shape.set_depth(at, line.fate.rank) }
  }

  expected = write_parts(parts, is_edited: true)
  after = revised(shape, expected.map(line => line.text).join("\n"))
  expect after.lines.size == expected.size

  // With fixed depths, deleting other sections can give the very same text, and that comes first.
  kept = deleting.trace(shape, after.reading)?.map(id => before[id].name)
  is_ambiguous = kept is some(names) and names != expected.map(line => line.name)
  if is_ambiguous and before.any(line => line.fate.is_fixed) { return }
  for at, line in after.lines {
    fate = expected[at].fate
    expect line.id == at
      and line.is_essential == fate.is_starred
      and line.is_pinned == fate.is_fixed
    expect not fate.is_fixed or line.depth == fate.rank
  }
}

type Place = Int where 0 <= it < 9
type Steps = List<(commands.Command, Place)> where it.size <= 20

test "whatever was done to the outline, mending a slip in the text changes nothing else" (
  steps: Steps,
  mended: Place,
) {
  var texts: List<Text> = ["1. a", "가. b", "① c", "② d", "나. e", "- f", "2. j", "가. h", "i"]
  var shape = outline.read(texts.join("\n"))
  for (command, at) in steps { command.apply(edit shape, at) }
  texts[mended].add("z")
  after = revised(shape, texts.join("\n"))
  expect after.lines == shape.lines and after.cut_id == shape.cut_id
}

test "a correction can still be let go after a line is indented in the text" {
  var shape = outline_of("1. a|① b|- c|- d")
  shape.set_depth(1, 0)
  var after = revised(shape, "1. a|① b|- c|  - d")
  expect depths(after) == "0012"
  after.unpin(1)
  expect depths(after) == "0123"
}

test "whatever was made an item, mending the end of a line changes nothing else" (
  steps: Steps,
  made: List<Place>,
  mended: Place,
) {
  var texts: List<Text> = [
    "１. a x", "1-1 b x", "- c", "-500ml x", "d", "1-2 e x", "Q1.", "２. f x", "Q2. g",
  ]
  var shape = outline.read(texts.join("\n"))
  for index, (command, at) in steps {
    command.apply(edit shape, at)
    if made.get(index) is some(other) { commands.Command.make_item.apply(edit shape, other) }
  }

  if mended != 6 { texts[mended].add("z") }
  after = revised(shape, texts.join("\n"))
  expect after.lines == shape.lines and after.reading.items == shape.reading.items
}
