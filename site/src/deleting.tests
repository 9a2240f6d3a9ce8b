import test_tabs { css }
import ./browsing {
  copied_html, copied_lines, drawn_levels, drawn_stars, edit_text, open_listing, phone_rows,
  shown_warnings,
}
import ./checks
import ./commands { Command }
import ./folding
import ./helpers { copied, depths, outline_of, revised, warnings, words }
import ./lines
import ./outline { Outline }
import ./wording

test "a starred section stays whole when the one before it is deleted, also after a reload"
    with test_tabs {
  set_time_limit(120s)
  tab = open_listing("1. 특징|POINT 1. 행사|- 사은품|POINT 2. 주의사항|- 질식 위험")
  tab.click("Mark line 4 essential")
  tab.click("Fold all")
  edit_text(tab, "1. 특징|POINT 2. 주의사항|- 질식 위험")
  expect shown_warnings(tab) == []
  for _ in 0..2 {
    expect tab.texts(css(".phone-row .label, .phone-row .text")).join(" ").trim()
      == "1. 특징 POINT 1. 주의사항 ① 질식 위험"
    expect drawn_levels(tab) == "123" and not copied_html(tab).contains("<details")
    expect copied_lines(tab) == "1. 특징|POINT 1. 주의사항|① 질식 위험"
    tab.reload()
  }
}

test "an item, its star and the cut outlast a deletion and then a reload" with test_tabs {
  set_time_limit(120s)
  tab = open_listing("POINT 1. 소재|- 면|POINT 2. 용량|-500ml|POINT 3. 세탁|- 손세탁")
  tab.click(css("#line-3"))
  for command in ["Make item", "Essential"] { tab.click(command) }
  tab.click(css("#line-4"))
  tab.click("More from here")
  edit_text(tab, "POINT 2. 용량|-500ml|POINT 3. 세탁|- 손세탁")
  expect shown_warnings(tab) == []
  tab.reload()
  expect drawn_stars(tab) == ["500ml"]
  expect phone_rows(tab) == "POINT 1. 용량|(1) 500ml|더보기 2 lines"
  expect copied_lines(tab) == "POINT 1. 용량|(1) 500ml|POINT 2. 세탁|(1) 손세탁"
}

test "a list that has lost its first items, or its middle, is renumbered" {
  (listing, edited, expected) = each(
    (
      "1. 특징|A. 행사|- 사은품|B. 소재|- 면|C. 주의사항|- 질식 위험",
      "1. 특징|B. 소재|- 면|C. 주의사항|- 질식 위험",
      "1. 특징|(1) 소재|① 면|(2) 주의사항|① 질식 위험",
    ),
    (
      "1. 소개|- 가볍다|2. 소재|- 면|3. 색상|- 검정|4. 세탁|- 손세탁|5. 배송|- 택배|6. 주의사항|- 질식 위험",
      "1. 소개|- 가볍다|6. 주의사항|- 질식 위험",
      "1. 소개|(1) 가볍다|2. 주의사항|(1) 질식 위험",
    ),
  )
  var shape = outline_of(listing)
  shape.set_essential(shape.lines.size - 2, true)
  var after = revised(shape, edited)
  after.fold_at(0)
  expect copied(after) == expected and folding.find_shown(after.lines).last() == some(true)
}

test "the section may be renumbered or reworded too, in the same edit or the next" {
  var shape = outline_of("1. 특징|POINT 1. 행사|- 사은품|POINT 2. 주의사항|- 질식 위험")
  shape.set_essential(3, true)
  if each(false, true) {
    shape = revised(shape, "1. 특징|POINT 2. 주의사항|- 질식 위험")
  }

  (label, title) = each(("POINT 1.", "주의사항"), ("POINT 2.", "안전 경고"), ("POINT 1.", "경고"))
  after = revised(shape, "1. 특징|{label} {title}|- 질식 위험|- 화기 엄금")
  expect copied(after) == "1. 특징|POINT 1. {title}|① 질식 위험|② 화기 엄금"
  expect after.lines[1].is_essential and warnings(shape, after) == []
}

test "a held line that's rewritten as a figure, or no longer as one, is read afresh" {
  shape = revised(outline_of("(1) a|(2) b|(6) c"), "(6) c")
  (edited, expected) = each(("(6) d", "d"), ("(6) 리터", "(6) 리터"), ("(26) c", "(26) c"))
  expect words(revised(shape, edited)) == expected
  amount = revised(outline_of("1) 리터|2) 리터"), "2) 리터")
  expect words(revised(amount, "3) 리터 900원")) == "3) 리터 900원"
  expect words(revised(amount, "2) 배송")) == "배송"
}

test "an edit that deletes no whole section holds nothing" {
  shape = outline_of("POINT 1. a|- x|POINT 2. b")
  expect words(revised(shape, each("a|- x|POINT 2. b", "- x|POINT 2. b"))).ends_with("POINT 2. b")
}

test "a held line isn't an item, so it's still listed as a figure and can keep its marker" {
  var shape = revised(outline_of("1. 용량|2. 5L 생수"), "2. 5L 생수")
  expect words(shape) == "5L 생수" and not shape.is_item(shape.lines[0])
  expect checks.find(shape).any(it => it.problem is :possible_figure(_))
  for _ in 0..2 { Command.make_item.apply(edit shape, 0) }
  expect words(shape) == "5L 생수"
  Command.keep_marker.apply(edit shape, 0)
  expect words(shape) == "2. 5L 생수"
}

test "an edit that could be a deletion of whole sections, or else a move, is the deletion" {
  var shape = outline_of("1. 보관|- 냉장|- 냉동|2. 배송|- 냉장")
  shape.set_depth(4, 0)
  expect depths(revised(shape, "1. 보관|- 냉동|- 냉장")) == "010"
}

test "a level that outlasted a deletion isn't put down to a correction" {
  shape = revised(outline_of("소재|- 면||세탁|- 손세탁"), "세탁|- 손세탁")
  expect depths(shape) == "01"
  expect wording.reason(shape, shape.lines[1]) == "It has kept the level that it had before."
}

// Whether most of these have a marker, and how deep they are, depends on the lines around them.
const passages: List<Text> = [
  "1. a|- x|2. b|- x",
  "4. c|7. d",
  "POINT 1. e|- y|POINT 2. f",
  "Step 01|g|Step 02|g",
  "A. h|B. i|C. j",
  "A. 네",
  "(1) 개 사료|(2) k|(3) 개 간식",
  "1) 리터|2) 리터",
  "(4) n|(5) o",
  "(26) p|(27) p",
  "ㄴ q|ㄴ r",
  "2. 5L|2. s",
  "1-1. t|1-2. u",
  "\n소재|- 면|\n세탁|- x",
  "★ v|① w|★ v",
  "가. 합니|- z|나. z|다. z",
  "-500ml|- x",
  "x",
]

type Passage = Int where 0 <= it < 18
type Passages = List<Passage> where 1 <= it.size <= 4
type Steps = List<(Command, u8)> where it.size <= 8
type Deletions = List<u8> where 1 <= it.size <= 3

// This is all that the editor sees of a line: its words, level, marks, item and cut.
type Seen = (Text, lines.Line, Bool, Bool)

fn seen(shape: Outline, line: lines.Line) -> Seen {
  marks = lines.Line { ..line, id: 0, base: 0 }
  (shape.words(line), marks, shape.is_item(line), shape.has_cut(line))
}

fn all_seen(shape: Outline) -> List<Seen> { shape.lines.map(line => seen(shape, line)) }

// Returns the text without these sections, and what should be left of the outline.
fn delete(shape: Outline, heads: [Size]) -> (Text, List<Seen>) {
  gone = heads.flat_map(at => shape.lines[at..lines.section_end(shape.lines, at)].map(it => it.id))
  numbers = gone.map(id => shape.reading.entries[id].line_number)
  var left = List<Text>()
  for at, text in shape.reading.source.lines() {
    if not numbers.has(at + 1) { left.push(text) }
  }

  (left.join("\n"), shape.lines.filter(it => not gone.has(it.id)).map(it => seen(shape, it)))
}

test "whatever was done, deleting sections leaves every other line as it was, and it stays so" (
  picks: Passages,
  steps: Steps,
  rounds: (Deletions, Deletions),
) {
  // A different ending on each repeated line leaves no doubt which were deleted.
  var texts = List<Text>()
  for text in picks.map(pick => passages[pick]).join("|").split('|') {
    texts.push(if texts.has(text) { "{text} z{texts.size}" } else { text })
  }

  var shape = outline.read(texts.join("\n"))
  for (command, at) in steps { command.apply(edit shape, at % shape.lines.size) }
  for heads in [rounds.0, rounds.1] {
    if shape.lines.is_empty() { return }
    (text, expected) = delete(shape, heads.map(at => Size(at % shape.lines.size)))
    shape = revised(shape, if each(false, true) { text.replace("\n\n", "\n") } else { text })
    expect all_seen(shape) == expected and outline.restore(shape.to_saved()) == shape
    expect all_seen(revised(shape, shape.reading.source + "\n")) == expected
  }
}

type Repeated = Int where 0 <= it < 5
type Repeats = List<Repeated> where 1 <= it.size <= 8

test "among repeated lines, the outline is as some deletion that gives the same text leaves it" (
  picks: Repeats,
  marks: Steps,
  heads: Deletions,
) {
  var shape = outline.read(picks.map(at => Text(["★ a", "★ b", "- x", "- y", "x"][at])).join("\n"))
  for (command, at) in marks {
    if command is not :move_up | :move_down { command.apply(edit shape, at % picks.size) }
  }

  (text, _) = delete(shape, heads.map(at => Size(at % picks.size)))
  positions = List.filled_by(picks.size, at => Size(at))
  possible = List.filled_by(1 << picks.size, bits => {
    delete(shape, positions.filter(at => (bits >> at) & 1 == 1))
  })

  expect possible.has((text, all_seen(revised(shape, text))))
}
