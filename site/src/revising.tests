import unicode
import ./checks
import ./commands
import ./folding
import ./helpers {
  depths, made, outline_of, revised, starred_ids, starred_words, warnings, words, words_where,
}
import ./nesting

fn origins_of(before: Outline, after: Outline) -> List<Size?> {
  find_origins(before, outline.read(after.reading.source))
}

fn unstarred(before: Outline, after: Outline) -> List<Line> {
  find_unstarred(before, after, origins_of(before, after))
}

test "a depth set by hand and a star outlast a fixed typo and a new line above" {
  var shape = outline_of("1. box|① pork|※ sizes varry|2. end")
  shape.set_depth(2, 0)
  shape.set_essential(2, true)
  after = revised(shape, "name|1. box|① pork|② beef|※ sizes vary|2. end")
  expect depths(after) == "001100" and starred_words(after) == ["sizes vary"]
}

test "the editor's order outlasts a revision, and new lines go beside their neighbors" {
  var shape = outline_of("1. a|① b|② c|3. f|① g")
  shape.move_section(2, 1)
  shape.move_section(3, 0)
  after = revised(shape, "1. a|① b|② c|2. d|① e|3. f|① g|② h")
  expect words(after) == "f g h a c b d e" and depths(after) == "01101101"
}

test "a line that's moved in the text goes there, with its marks" {
  var shape = outline_of("- keep cold|- b|- c|- d")
  shape.set_essential(0, true)
  after = revised(shape, "- b|- c|- d|- keep cold")
  expect words(after) == "b c d keep cold" and starred_words(after) == ["keep cold"]
}

test "a line that's rewritten in its place keeps its star" {
  var shape = outline_of("1. a|no returns|2. b")
  shape.set_essential(1, true)
  expect starred_words(revised(shape, "1. a|반품 불가|2. b")) == ["반품 불가"]
}

test "a moved line isn't mistaken for an edit of the one whose place it takes" {
  var shape = outline_of("1. a|1. a|※ fixed")
  shape.set_essential(2, true)
  expect starred_words(revised(shape, "※ fixed|1. a|1. a|1. a")) == ["fixed"]

  shape = outline_of("1. a|2. b|1. a|※ fixed")
  shape.set_essential(3, true)
  expect starred_words(revised(shape, "※ fixed|2. b|1. a")) == ["fixed"]
}

test "a star and a fixed depth go with their own section when two like ones are swapped" {
  var shape = outline_of("1. 보관|- 냉장|- 냉동|2. 배송|- 냉장|- 냉동")
  shape.set_essential(4, true)
  shape.set_depth(5, 2)
  (first, second) = each(("2. 배송", "1. 보관"), ("1. 배송", "2. 보관"))
  after = revised(shape, "{first}|- 냉장|- 냉동|{second}|- 냉장|- 냉동")
  expect words(after) == "배송 냉장 냉동 보관 냉장 냉동" and depths(after) == "012011"
  expect starred_ids(after) == [1]
  expect after.lines.filter(line => line.is_pinned).map(line => line.id) == [2]
}

test "a new heading goes above all of its children, in whatever order the editor has them" {
  var shape = outline_of("1. a|- b|- c|- d")
  shape.move_section(3, 2)
  after = revised(shape, "1. a|- b|2. new|- c|- d")
  expect words(after) == "a b new d c"
}

test "a section that was corrected and moved keeps its shape, and a line that's indented in the text goes in" {
  var shape = outline_of("1. a|가. b|① c|② d|③ e")
  shape.set_depth(2, 0)
  shape.move_section(2, 0)
  expect depths(shape) == "01101"
  expect depths(revised(shape, "1. aa|가. b|① c|② d|③ e")) == "01101"
  expect depths(revised(outline_of("- a|- b"), "- a|  - b")) == "01"
}

test "the pieces of a line stay where the editor had moved it" {
  var shape = outline_of("- a|- b c|- d")
  shape.move_section(1, 0)
  expect words(revised(shape, "- a|- b|- c|- d")) == "b c a d"
}

test "a line isn't split where that would leave nothing on one side" {
  shape = outline_of("① a ② b")
  expect split(shape, 0, each("", "① a ② b", "③ c")) == shape
}

test "another product's text gets none of the marks" {
  var shape = outline_of("1. frozen dumplings|2. returns")
  shape.set_essential(1, true)
  expect starred_words(revised(shape, "1. cotton shirt|2. washing")) == []
}

test "splitting a line closes its gap, and both halves stay essential" {
  var shape = outline_of("1. a||  ① b ② steam for nine minutes|  ③ d")
  shape.set_essential(1, true)
  after = split(shape, 1, "② steam for nine minutes")
  expect after.reading.source == "1. a\n\n  ① b\n  ② steam for nine minutes\n  ③ d"
  expect checks.find(after) == [] and starred_words(after) == ["b", "steam for nine minutes"]
}

type Pick = Int where 0 <= it < 7

fn text_of(picks: [Pick]) -> Text {
  pool = ["1. a", "2. b", "① c", "② d", "- e", "text", ""]
  picks[..min(picks.size, 30)].map(pick => Text(pool[pick])).join("\n")
}

test "with no edit nothing changes, and with any edit the fixed line that's left stays fixed" (
  first: List<Pick>,
  second: List<Pick>,
  depth: nesting.Depth,
) {
  var shape = outline.read("{text_of(first)}\n※ fixed")
  shape.set_depth(shape.lines.size - 1, depth)
  expect revise(shape, shape.reading.source) == shape
  after = revise(shape, "※ fixed\n{text_of(second)}")
  expect after.lines.filter(line => line.is_pinned).map(line => (line.id, line.depth))
    == [(0, depth)]
}

// `rank` is where a line goes among its siblings when the text is edited.
data Fate { is_starred: Bool, is_fixed: Bool, is_deleted: Bool, rank: Pick }
type Fates = List<Fate> where it.size <= 3
data Part { heading: Fate, items: Fates }
type Parts = List<Part> where it.size <= 4

// `name` tells a line from the others, whatever its number.
data Written { text: Text, name: Text, fate: Fate }

// Every section has the same items. The edit renumbers the sections.
fn write_parts(parts: [Part], is_edited: Bool) -> List<Written> {
  var written = List<Written>()
  for number, index in order_of(parts.map(part => part.heading), is_edited) {
    title = ["보관", "배송", "반품", "포장"][index]
    written.push(Written { text: "{number + 1}. {title}", name: title, fate: parts[index].heading })
    for at in order_of(parts[index].items, is_edited) {
      item = ["냉장", "냉동", "상온"][at]
      written.push(Written {
        text: "- {item}",
        name: "{title} {item}",
        fate: parts[index].items[at],
      })
    }
  }

  written
}

fn order_of(fates: [Fate], is_edited: Bool) -> List<Int> {
  all = List.filled_by(fates.size, at => Int(at))
  if is_edited {
    all.filter(at => not fates[at].is_deleted).sorted_by(at => fates[at].rank)
  } else {
    all
  }
}

test "however like lines are shuffled and deleted in the text, each keeps its own marks" (
  parts: Parts,
) {
  before = write_parts(parts, is_edited: false)
  var shape = outline.read(before.map(line => line.text).join("\n"))
  for at, line in before {
    shape.set_essential(at, line.fate.is_starred)
    if line.fate.is_fixed { shape.set_depth(at, line.fate.rank) }
  }

  expected = write_parts(parts, is_edited: true)
  after = revise(shape, expected.map(line => line.text).join("\n"))
  expect after.lines.size == expected.size

  // With fixed depths, deleting other sections can give the very same text, and that comes first.
  kept = deleting.trace(shape, after.reading)?.map(id => before[id].name)
  is_ambiguous = kept is some(names) and names != expected.map(line => line.name)
  if is_ambiguous and before.any(line => line.fate.is_fixed) { return }
  for at, line in after.lines {
    fate = expected[at].fate
    expect line.id == at
      and line.is_essential == fate.is_starred
      and line.is_pinned == fate.is_fixed
    expect not fate.is_fixed or line.depth == fate.rank
  }
}

test "splitting a line at any word loses nothing, and marks no other line" (
  picks: List<Pick>,
  cut: Pick,
) {
  texts = ["1. a", "② b", "1.5kg", "\u{A0}★", "다.", "- 18℃", "① c"]
  tail = texts[cut..].join(" ")
  source = "{text_of(picks)}\r\n\t※ {texts.join(" ")} \n{tail}"
  var shape = outline.read(source)
  id = shape.lines.size - 2
  shape.set_essential(id, true)
  after = split(shape, id, tail)
  expect unicode.words(after.reading.source) == unicode.words(source)
  expect after.lines.filter(line => line.is_essential).map(line => Int(line.id)) == [id, id + 1]
}

test "after a move, a heading that's added or deleted in the text has just its own lines" {
  var shape = outline_of("1. a|- b|- c|- d|2. e|- f")
  shape.move_section(3, 1)
  added = revised(shape, "1. a|- b|- c|2. new|- d|3. e|- f")
  expect words(added) == "a b c new d e f" and depths(added) == "0110101"

  shape.move_section(4, 0)
  deleted = revised(shape, "1. a|- b|- c|- d|- f")
  expect words(deleted) == "a d f b c" and depths(deleted) == "01111"
}

test "a section that's moved in the text keeps the order that the editor gave its lines" {
  var shape = outline_of("1. a|- b|- c|2. d|- e|- f|- g")
  shape.move_section(2, 1)
  expect words(revised(shape, "1. d|- e|- f|- g|2. a|- b|- c")) == "d e f g a c b"
}

test "a new item is at its list's depth, after the list was corrected and moved" {
  var shape = outline_of("1. a|가. b|① c|② d")
  shape.set_depth(2, 0)
  shape.move_section(2, 0)
  after = revised(shape, "1. a|가. b|① c|② d|③ e")
  expect words(after) == "c d e a b" and depths(after) == "01101"
}

// Gives each line's words, and those of its heading.
fn headings(shape: Outline) -> Map<Text, Text> {
  var found = Map<Text, Text>()
  for at, line in shape.lines {
    above = lines.parent(shape.lines, at).map(it => Text(shape.words(shape.lines[it])))
    found[shape.words(line)] = above else ""
  }

  found
}

type Place = Int where 0 <= it < 9
type Moves = List<(Place, Place)> where it.size <= 12
type Rewrite = delete(Place) | add_heading(Place) | add_item(Place) | cut_and_paste(Place, Place)
type Rewrites = List<Rewrite> where it.size <= 3

const sections = "★ a|- b|- c|★ d|- e|- f|- g|★ h|- i"

fn rearranged(moves: Moves) -> Outline {
  var shape = outline_of(sections)
  for (from, count) in moves {
    siblings =
      List.filled_by(9, at => Size(at)).filter(at => lines.are_siblings(shape.lines, from, at))
    shape.move_section(from, siblings[count % siblings.size])
  }

  shape
}

test "whatever was moved, each line ends up under the heading that the edited text gives it" (
  moves: Moves,
  rewrites: Rewrites,
) {
  var texts = sections.split('|').list().map(text => Text(text))
  for number, rewrite in rewrites {
    match rewrite {
      :delete(at) => _ = texts.remove(at % texts.size)
      :add_heading(at) => texts.insert(at % texts.size, "★ {number}")
      :add_item(at) => texts.insert(at % texts.size, "- {number}")
      :cut_and_paste(from, to) => {
        text = texts.remove(from % texts.size)
        texts.insert(to % (texts.size + 1), text)
      }
    }
  }

  edited = texts.join("|")
  expect headings(revised(rearranged(moves), edited)) == headings(outline_of(edited))
}

test "whatever was moved, swapping sections in the text leaves the lines in each as they were" (
  moves: Moves,
) {
  shape = rearranged(moves)
  after = revised(shape, each("★ h|- i|★ d|- e|- f|- g|★ a|- b|- c", "[안내]|{sections}"))
  for at, line in shape.lines {
    if line.depth > 0 { continue }
    section = shape.lines[at..lines.section_end(shape.lines, at)]
    expect words(after).contains(section.map(it => Text(shape.words(it))).join(" "))
  }
}

type Steps = List<(commands.Command, Place)> where it.size <= 20

test "whatever was done to the outline, mending a slip in the text changes nothing else" (
  steps: Steps,
  mended: Place,
) {
  var texts: List<Text> = ["1. a", "가. b", "① c", "② d", "나. e", "- f", "2. j", "가. h", "i"]
  var shape = outline.read(texts.join("\n"))
  for (command, at) in steps { command.apply(edit shape, at) }
  texts[mended].add("z")
  after = revise(shape, texts.join("\n"))
  expect after.lines == shape.lines and after.cut_id == shape.cut_id
}

test "a heading that's rewritten beside a new line keeps its place and its star" {
  var shape = outline_of("1. 소개|2. 알레르기|- 밀|- 새우")
  shape.set_essential(1, true)
  shape.move_section(1, 0)
  after = revised(shape, "1. 소개|2. 성분 안내|- 대두|- 밀|- 새우")
  expect words(after) == "성분 안내 대두 밀 새우 소개" and starred_words(after) == ["성분 안내"]
}

test "a line that the editor put under another heading stays there, until the text moves it" {
  var shape = outline_of("★ a|★ b|★ c")
  shape.move_section(2, 1)
  shape.set_depth(1, 1)
  expect headings(revised(shape, "★ a|★ b|★ new|★ c"))["c"] == "a"
  expect words(revised(shape, "★ c|- a|★ b")) == "c a b"

  shape = outline_of("★ a|- b|- c|★ d")
  shape.move_section(2, 1)
  shape.set_depth(1, 0)
  expect headings(revised(shape, "★ a|- b|- c|★ dd"))["b"] == "c"
  expect headings(revised(shape, "★ a|- c|★ d|- b"))["b"] == "d"
}

test "a starred line that's joined onto another is still essential" {
  var shape = outline_of("1. 안내|- 원재료|- 새우 함유|2. 끝")
  shape.set_essential(2, true)
  expect starred_words(revised(shape, "1. 안내|- 원재료: 새우 함유|2. 끝")) == ["원재료: 새우 함유"]
}

test "a reworded line that already had a deleted one's words doesn't get its star" {
  var shape = outline_of("1. 안내|- 새우|2. 성분|- 새우 함유")
  shape.set_essential(1, true)
  expect starred_words(revised(shape, "1. 안내|2. 성분|- 새우 소량 함유")) == []
}

table Glue   | text: Str {
  nothing    | ""
  space      | " "
  line_break | "|"
  bullet     | "|- "
}

type Gluing = List<(Bool, Glue)> where it.size <= 6

test "however lines are joined, starred words show through every fold" (gluing: Gluing) {
  facts = ["새우 함유", "냉동 보관", "반품 불가", "국내산", "배송비 별도", "밀 함유"]
  var shape = outline_of("1. 안내|- 소개" + facts.map(fact => "|- {fact}").join("") + "|2. 끝")
  var edited = "1. 안내|- 소개"
  for at, fact in facts {
    (is_starred, glue) = gluing.get(at) else (false, Glue.bullet)
    shape.set_essential(at + 2, is_starred)
    edited.add(glue.text + fact)
  }

  shape.fold_at(0)
  after = revised(shape, "{edited}|2. 끝")
  shown = folding.find_shown(after.lines)
  for fact in starred_words(shape) {
    at = after.lines.find_where(line => after.words(line).contains(fact)) else panic("it's gone")
    expect shown[at] and after.lines[at].is_essential
  }
}

test "every star and fixed depth is either carried over or reported" (
  first: List<Pick>,
  second: List<Pick>,
  marked: Place,
) {
  var shape = outline.read("{text_of(first)}\n※ note")
  at = marked % shape.lines.size
  if each(true, false) { shape.set_essential(at, true) } else { shape.set_depth(at, 0) }
  after = revise(shape, text_of(second))
  is_carried = after.lines.any(line => line.is_essential or line.is_pinned)
  expect find_dropped(shape, after.reading, origins_of(shape, after))
    == if is_carried { [] } else { [shape.lines[at]] }
}

test "an item that's split out isn't held by the marks that were set for the line it was in" {
  var shape = outline_of("1. a|① b 2. c|3. d")
  shape.set_depth(1, 1)
  shape.set_keeps_marker(1, true)
  after = split(shape, 1, "2. c")
  expect words(after) == "a ① b c d" and depths(after) == "0100"
}

test "splitting out a skipped number closes its gap, whatever is set on its line" (steps: Steps) {
  var shape = outline_of(each("1. a|① b 2. c|3. d", "1. a|① b ② c|③ d", "1. a|b 2. c|3. d"))
  for (command, _) in steps {
    if command is :fold | :essential | :pin { command.apply(edit shape, 1) }
  }

  shape.set_keeps_marker(1, each(true, false))
  some(:skipped(_, :inside(id, tail))) =
    checks.find(shape).first().map(it => it.problem) else panic("there's no gap")
  after = split(shape, id, tail)
  expect after.words(after.lines[2]) == "c" and after.lines[2].depth == after.lines[3].depth
}

test "an item that's split out of its own sibling shares that one's fixed depth" {
  var shape = outline_of("1. a|① b ② c|③ d")
  shape.set_depth(1, 0)
  expect depths(split(shape, 1, "② c")) == "0001"
}

test "a correction can still be let go after a line is indented in the text" {
  var shape = outline_of("1. a|① b|- c|- d")
  shape.set_depth(1, 0)
  var after = revised(shape, "1. a|① b|- c|  - d")
  expect depths(after) == "0012"
  after.unpin(1)
  expect depths(after) == "0123"
}

table Half   | first: Str                 | second: Str {
  as_it_was  | "Contains peanuts"         | "not safe for children"
  longer     | "Contains peanuts and soy" | "It is not safe for children"
  reworded   | "Contains nuts"            | "Never give it to children"
  translated | "땅콩 함유"                | "어린이 금지"
}

test "however a starred line is cut in two and reworded, no half is folded away silently" (
  first: Half,
  second: Half,
  is_swapped: Bool,
  is_moved: Bool,
  keeps_neighbors: (Bool, Bool),
) {
  (above, below) = (each("", "|- Keep cold"), each("", "|- Eat soon", "|2. Delivery"))
  var shape = outline_of("1. Warnings{above}|- Contains peanuts, not safe for children{below}")
  starred = if above.is_empty() { 1 } else { 2 }
  shape.set_essential(starred, true)
  if is_moved { shape.move_section(starred, 1) }
  shape.fold_at(0)

  var halves = [first.first, second.second]
  if is_swapped { halves.reverse() }
  head = if keeps_neighbors.0 { above } else { "" }
  tail = if keeps_neighbors.1 { below } else { "" }
  after = revised(shape, "1. Warnings{head}|- {halves[0]}|- {halves[1]}{tail}")
  said = warnings(shape, after).join(" ")
  shown = folding.find_shown(after.lines)
  for at, line in after.lines {
    if shown[at] or not halves.has(after.words(line)) { continue }
    expect said.contains("“{after.words(line)}”") or said.contains("was lost with “Contains")
  }
}

// The line in the middle has the star.
fn unstarred_after(edited: Str) -> List<Text> {
  var shape = outline_of("1. 안내|① 냉동 보관|② 새우 함유, 어린이 주의|③ 국내산")
  shape.set_essential(2, true)
  after = revised(shape, "1. 안내|{edited}")
  unstarred(shape, after).map(line => Text(after.words(line)))
}

test "just the new lines that touch a reworded starred one are reported" {
  expect unstarred_after("① 냉동 보관|② 밀|③ 새우 함유|④ 아이 금지|⑤ 국내산") == ["밀", "아이 금지"]
  expect unstarred_after("① 냉동 보관|② 새우 함유||③ 아이 금지|④ 밀|⑤ 국내산") == ["아이 금지"]
  expect unstarred_after("① 냉동 보관|② 새우 함유|③ 어린이 주의|④ 밀|⑤ 국내산") == ["밀"]
  expect unstarred_after("① 냉동|② 보관|③ 새우 함유|④ 국내산") == ["보관"]
  expect unstarred_after("① 냉동 보관: 새우 함유, 어린이 주의|② 밀|③ 대두|④ 국내산") == ["밀"]
  expect unstarred_after("① 냉동 보관|② 새우 함유|③ 아이 금지") == ["아이 금지"]
}

test "nothing is reported unless the starred words changed and a line was added beside them" {
  edited = each(
    "① 냉동 보관|② 밀|③ 새우 함유, 어린이 주의|④ 대두|⑤ 국내산",
    "① 냉동 보관|② 새우 함유|③ 국내산",
    "① 냉동 보관|② 새우 함유|③ 국내산 재료",
    "① 냉동 보관|② 새우 함유|③ 어린이 주의|④ 국내산",
    "① 밀|② 냉동 보관|③ 새우 함유|④ 국내산|⑤ 대두",
  )
  expect unstarred_after(edited) == []
}

test "a starred line isn't changed just because a new line makes its number count" {
  var shape = outline_of("1. 안내|6. 새우 함유")
  shape.set_essential(1, true)
  after = revised(shape, "1. 안내|5. 밀|6. 새우 함유")
  expect starred_words(after) == ["새우 함유"] and unstarred(shape, after) == []
}

test "one edit can both lose a star and leave several lines without one" {
  var shape = outline_of("1. a|- shrimp and crab|2. b|- wheat")
  for at in [1, 3] { shape.set_essential(at, true) }
  expect warnings(shape, revised(shape, "1. a|- soy|- shrimp|- lobster|2. b")) == [
    "A star or a fixed depth was lost with “wheat”. Undo brings it back.",
    "These new lines have no star, and are beside a starred line that was changed: “soy”, "
      + "“lobster”. Star any that are essential.",
  ]
}

test "every piece of a cut line that's in its own style keeps its fixed depth" {
  var shape = outline_of("1. 색상|① 흰색 ② 검정 ③ 회색")
  shape.set_depth(1, 0)
  after = revised(shape, "1. 색상|① 흰색|② 검정|③ 회색")
  expect depths(after) == "0000"
  expect after.lines.map(line => line.is_pinned) == [false, true, true, true]
}

test "a label that's alone keeps its star through an edit, even one that renumbers it" {
  var shape = outline_of("Step 01|열기|Step 02|붓기")
  shape.set_essential(2, true)
  (edited, id) = each(
    ("Step 01|열기|Step 02|붓기|끝", 2),
    ("Step 01|씻기|Step 02|열기|Step 03|붓기", 4),
    ("Step 01|붓기|Step 02|열기", 0),
    ("Step 01|열기|Step 02 붓기", 2),
    ("Step 01|열기|Step 02 물|붓기", 2),
  )
  after = revised(shape, edited)
  expect starred_ids(after) == [id] and warnings(shape, after) == []
}

test "a starred label that's deleted is named in the warning, and no other line gets its star" {
  var shape = outline_of("Step 01|열기|Step 02|붓기|Step 03|닫기")
  shape.set_essential(2, true)
  after = revised(shape, "Step 01|열기|Step 02|닫기")
  expect starred_ids(after) == []
  expect warnings(shape, after)
    == ["A star or a fixed depth was lost with “Step 02”. Undo brings it back."]
}

test "a label that's alone isn't taken for a new line beside a reworded starred one" {
  var shape = outline_of("Step 01|뚜껑 열기|Step 02|붓기")
  shape.set_essential(1, true)
  expect unstarred(shape, revised(shape, "Step 01|뚜껑 살짝 열기|Step 02|붓기")) == []
}

test "an item lasts while its marker and the word or figure after it are unchanged" {
  (text, edited, is_kept) = each(
    ("-500ml 물통", "-500ml 물병", true),
    ("-500ml 물통", "- 500ml, 아주 튼튼한 병", true),
    ("-500ml 물통", "-5℃ 보냉 물병", false),
    ("-500ml 물통", "-500 물통", false),
    ("-500ml 물통", "–500ml 물통", false),
    ("-500 물통", "-500 물병", true),
    ("-5 kg 물통", "-5 kg 물병", true),
    ("-5 kg 물통", "-5 ℃ 물통", false),
    ("-5 ~ 10 cm", "-5 ~ 10 ℃", false),
    ("1-1 소재", "1-1 소재: 원목", true),
    ("1-1 소재", "1-2 소재", false),
    ("1-1 소재", "1-1 리터", false),
    ("TIP 1", "TIP 1", true),
    ("2. 5L 생수", "2. 5L 물", true),
  )
  after = revised(made("1. 구성|-본체|{text}", [2]), "1. 구성|-새 줄|-본체|{edited}")
  expect after.reading.items.size == Int(is_kept) and after.reading.items.has(3) == is_kept
  expect after.lines == outline.read(after.reading.source, after.reading.items).lines
}

test "an item outlasts an edit that changes whether the page would read it" {
  shape = revised(made("1. 용량|2. 5L 생수", [1]), "용량|2. 5L 생수")
  expect words(shape) == "용량 5L 생수"
  longer = revised(made("ㄴ 본체", [0]), "ㄴ 본체|ㄴ 뚜껑")
  expect words(revised(longer, "ㄴ 본체")) == "본체"
}

test "items that are rewritten side by side are known by how they open" {
  shape = made("1. 구성|-500ml 투명한 물통|-2m 전원선|-3개 여분의 빨대", [1, 2])
  after = revised(shape, "1. 구성|-500ml 스테인리스 보온병|-2m 긴 케이블 포함|-3개 덤으로 드려요")
  expect after.reading.items == Set.of([1, 2])
}

test "a copy of an item, or a piece of one, isn't an item" {
  shape = made("1. a|-5kg 쌀 -5kg 감량|2. b", [1])
  expect revised(shape, "1. a|-5kg 쌀 -5kg 감량|2. b|-5kg 쌀 -5kg 감량").reading.items
    == Set.of([1])
  expect revised(shape, "1. a|-5kg 쌀|-5kg 감량|2. b").reading.items == Set.of([1])
  expect split(shape, 1, "-5kg 감량").reading.items == Set.of([1])
  expect split(made("① a ② b|-5kg", [1]), 0, "② b").reading.items == Set.of([2])
}

test "a made item's star goes with its words when its list is renumbered" {
  var shape = made("1. a|1-1 소재|- 원목|1-2 크기|- 넓음", [1, 3])
  shape.set_essential(1, true)
  after = revised(shape, "1. a|1-1 크기|- 넓음|1-2 소재|- 원목")
  expect starred_words(after) == ["1-2 소재"]

  // With a new marker it's no longer an item, so nothing is under it.
  expect warnings(shape, after)
    == ["“원목” is no longer in an essential section. Star it, or choose Undo."]
}

test "whatever was made an item, mending the end of a line changes nothing else" (
  steps: Steps,
  made: List<Place>,
  mended: Place,
) {
  var texts: List<Text> = [
    "１. a x", "1-1 b x", "- c", "-500ml x", "d", "1-2 e x", "Q1.", "２. f x", "Q2. g",
  ]
  var shape = outline.read(texts.join("\n"))
  for index, (command, at) in steps {
    command.apply(edit shape, at)
    if made.get(index) is some(other) { commands.Command.make_item.apply(edit shape, other) }
  }

  if mended != 6 { texts[mended].add("z") }
  after = revise(shape, texts.join("\n"))
  expect after.lines == shape.lines and after.reading.items == shape.reading.items
}

fn cut_words(shape: Outline) -> List<Text> { words_where(shape, line => shape.has_cut(line)) }

test "the cut goes wherever its line's fold does" {
  (edited, expected) = each(
    ("이름|1. 소개|- 가볍다|2. 소재|- 면|3. 세탁|- 손세탁", "소재"),
    ("1. 소개|- 가볍다|2. 소재 안내|- 면|3. 세탁|- 손세탁", "소재 안내"),
    ("1. 소재|- 면|2. 소개|- 가볍다|3. 세탁|- 손세탁", "소재"),
    ("1. 소개|- 가볍다|① 소재|- 면|2. 세탁|- 손세탁", "소재"),
    ("1. 소개|- 가볍다|3. 세탁|- 손세탁", ""),
    ("1. 소개|- 가볍다|2. 세탁|- 손세탁", ""),
  )
  var shape = outline_of("1. 소개|- 가볍다|2. 소재|- 면|3. 세탁|- 손세탁")
  shape.set_cut(2)
  shape.set_folded(2, true)
  after = revised(shape, edited)
  expect cut_words(after).join("|") == expected
  expect after.lines.all(line => line.is_folded == after.has_cut(line))
}

test "a new line doesn't get a cut when there was none" {
  expect revised(outline_of("1. a|2. b"), "1. a|2. b|3. c").cut_id is none
}

test "the cut stays above the first piece of a split line, and with a line below one" {
  var shape = outline_of("1. 소개|2. 소재 3. 세탁|4. 배송")
  (id, expected) = each((1, "소재"), (2, "배송"))
  shape.set_cut(Size(id))
  expect cut_words(split(shape, 1, "3. 세탁")) == [expected]
  expect cut_words(revised(shape, "1. 소개|2. 소재|3. 세탁|4. 배송")) == [expected]
}
