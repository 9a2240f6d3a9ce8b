// These follow a line that's cut into pieces, by "Split it out" or in Edit text.
import unicode
import ./checks
import ./commands { Command }
import ./helpers { Pick, depths, outline_of, revised, starred_ids, starred_words, text_of, words }
import ./outline
import ./revising { split }

test "the pieces of a line stay where the editor had moved it" {
  var shape = outline_of("- a|- b c|- d")
  shape.move_section(1, 0)
  expect words(revised(shape, "- a|- b|- c|- d")) == "b c a d"
}

test "a line isn't split where that would leave nothing on one side" {
  shape = outline_of("① a ② b")
  expect split(shape, 0, each("", "① a ② b", "③ c")) == shape
}

test "splitting a line closes its gap, and both halves stay essential" {
  var shape = outline_of("1. a||  ① b ② steam for nine minutes|  ③ d")
  shape.set_essential(1, true)
  after = split(shape, 1, "② steam for nine minutes")
  expect after.reading.source == "1. a\n\n  ① b\n  ② steam for nine minutes\n  ③ d"
  expect checks.find(after) == [] and starred_words(after) == ["b", "steam for nine minutes"]
}

test "splitting a line at any word loses nothing, and marks no other line" (
  picks: List<Pick>,
  cut: Pick,
) {
  texts = ["1. a", "② b", "1.5kg", "\u{A0}★", "다.", "- 18℃", "① c"]
  tail = texts[cut..].join(" ")
  source = "{text_of(picks)}\r\n\t※ {texts.join(" ")} \n{tail}"
  var shape = outline.read(source)
  id = shape.lines.size - 2
  shape.set_essential(id, true)
  after = split(shape, id, tail)
  expect unicode.words(after.reading.source) == unicode.words(source)
  expect starred_ids(after) == [id, id + 1]
}

test "an item that's split out isn't held by the marks that were set for the line it was in" {
  var shape = outline_of("1. a|① b 2. c|3. d")
  shape.set_depth(1, 1)
  shape.set_keeps_marker(1, true)
  after = split(shape, 1, "2. c")
  expect words(after) == "a ① b c d" and depths(after) == "0100"
}

type Commands = List<Command> where it.size <= 20

test "splitting out a skipped number closes its gap, whatever is set on its line" (
  steps: Commands,
) {
  var shape = outline_of(each("1. a|① b 2. c|3. d", "1. a|① b ② c|③ d", "1. a|b 2. c|3. d"))
  for command in steps {
    if command is :fold | :essential | :pin { command.apply(edit shape, 1) }
  }

  shape.set_keeps_marker(1, each(true, false))
  some(:skipped(_, :inside(id, tail))) =
    checks.find(shape).first().map(it => it.problem) else panic("there's no gap")
  after = split(shape, id, tail)
  expect after.words(after.lines[2]) == "c" and after.lines[2].depth == after.lines[3].depth
}

test "an item that's split out of its own sibling shares that one's fixed depth" {
  var shape = outline_of("1. a|① b ② c|③ d")
  shape.set_depth(1, 0)
  expect depths(split(shape, 1, "② c")) == "0001"
}

test "every piece of a cut line that's in its own style keeps its fixed depth" {
  var shape = outline_of("1. 색상|① 흰색 ② 검정 ③ 회색")
  shape.set_depth(1, 0)
  after = revised(shape, "1. 색상|① 흰색|② 검정|③ 회색")
  expect depths(after) == "0000"
  expect after.lines.map(line => line.is_pinned) == [false, true, true, true]
}
